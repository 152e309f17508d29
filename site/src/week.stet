// The calendar of meetings to choose from, with the best result in each.
import ./bests
import ./late_presses { WayOut }
import ./meeting { Meeting }
import ./play
import ./stars { StarRow }

fn choose(day: Meeting) {
  play.enter(day)
  Window.focus("start")
}

pub view Week() {
  <nav class="week" aria-label="The week's meetings">
    for day in Meeting.all {
      <WayOut id={day.name} aria-current={day == play.current.meeting} on.leave={choose(day)}>
        {day.day}
        <StarRow earned={bests.so_far.best(day).stars}/>
      </WayOut>
    }
  </nav>
}
