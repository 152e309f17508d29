// The calendar of meetings to choose from, with the best result in each.
import ./meeting { Meeting }
import ./play
import ./stars { StarRow }

fn choose(day: Meeting, click: PointerEvent) {
  if play.was_meant_for_round(click) { return }
  play.enter(day)
  Window.focus("start")
}

pub view Week() {
  <nav class="week" aria-label="The week's meetings">
    for day in Meeting.all {
      <button
        id={day.name}
        aria-current={day == play.current.meeting}
        on.click={choose(day, event)}
        on.keydown={if event.key == "Enter" and play.is_result_fresh { event.prevent_default() }}
      >
        {day.day}
        <StarRow earned={play.bests.best(day).stars}/>
      </button>
    }
  </nav>
}
