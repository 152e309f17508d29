// The words and figures beside the room.
import ./bests
import ./controls { Controls }
import ./meeting { Stars, stars_for_corner, steps_per_second }
import ./play
import ./stars { StarRow }

pub view Panel() {
  <section class="panel" aria-label="The meeting">
    match play.current.phase {
      :lobby => <Briefing/>
      :running => <Forecast/>
      :cornered => <Triumph/>
      :adjourned => <Letdown/>
    }
    <BestSoFar/>
    <dl class="figures">
      <div>
        <dt>"Steps left"</dt><dd id="steps-left">{play.current.steps_left().with_commas()}</dd>
      </div>
      <div><dt>"Watching"</dt><dd id="watching">{play.current.watchers()}</dd></div>
      <div><dt>"Adjustments"</dt><dd id="adjustments">{play.current.adjustments_left}</dd></div>
    </dl>
    <Controls/>
    <p class="sr-only" role="status">{announcement() else ""}</p>
  </section>
}

fn announcement() -> Text? {
  match try play.current.recent_call() {
    :wrap_up => "Wrapping up"
    :overrun => "Running over by {in_steps(play.current.meeting.extra)}"
  }
}

view BestSoFar() {
  live points = bests.so_far.best(play.current.meeting).points

  if @points > 0 {
    <p class="best">"Your best here: {@points.with_commas()} points"</p>
  }
}

view Briefing() {
  <div class="report">
    <h2>
      "{play.current.meeting.title} · {play.current.meeting.booked / steps_per_second} seconds"
    </h2>
    <p class="headline">"At this width, it will never hit a corner."</p>
    <p>
      <b>"Hold"</b> " the button or Space to narrow the window. " <b>"Release"</b>
      " when the map shows a " <b class="gold">"gold corner"</b>
      " just before the meeting ends."
    </p>
  </div>
}

fn in_steps(count: Int) -> Text {
  if count == 1 { "1 step" } else { "{count.with_commas()} steps" }
}

view Forecast() {
  live steps_left = play.current.steps_left()

  <div class="report">
    // A call borrows the heading's place, so that the forecast is neither covered nor moved.
    <div class="topline">
      if announcement() is some(words) {
        <h2 class="call">{words}</h2>
      } else {
        <h2>"Forecast"</h2>
      }
      if not play.current.is_end_final() { <span class="overtime">"May run over"</span> }
    </div>
    if play.current.is_held() {
      <p class="headline teal">"Width {play.current.shape.window_width()}"</p>
      <p>
        if play.current.is_narrowest() {
          "That's as narrow as it goes."
        } else {
          "Watch the map. The further right the gold corner, the better."
        }
      </p>
    } else {
      match play.forecast {
        :in_time(steps) => {
          <p class="headline gold">"Corner in {in_steps(steps)}"</p>
          <StarRow earned={stars_for_corner(play.current.step + steps, play.current.length())}/>
          <p>"It lands with {in_steps(@steps_left - steps)} to spare."</p>
          <p>
            "That pays "
            <b>"{play.ahead.ending.payoff().with_commas()} points"</b>
            ", with {play.ahead.ending.watchers()} watching."
          </p>
        }
        :too_late(steps) => {
          <p class="headline">"Corner in {in_steps(steps)}"</p>
          <p>
            <b class="pink">"Too late."</b>
            " That's {in_steps(steps - @steps_left)} after everyone leaves."
          </p>
        }
        :no_corner => {
          <p class="headline">"Never"</p>
          <p>"At this width the path repeats for ever, and misses every corner."</p>
        }
      }
    }
  </div>
}

table verdict(stars: Stars) -> Str {
  3    => "At the buzzer!"
  2    => "Worth the wait!"
  else => "Corner! A bit early."
}

view Triumph() {
  live game = play.current

  <div class="report">
    <ResultHeading words={verdict(@game.stars())}/>
    <p class="headline gold">"{@game.payoff().with_commas()} points"</p>
    <StarRow earned={@game.stars()}/>
    <p>
      "{@game.watchers().with_noun("watcher")} × {in_steps(@game.step)} of waiting, "
      "with {in_steps(@game.steps_left())} to spare."
    </p>
  </div>
}

view Letdown() {
  <div class="report">
    <ResultHeading words="Meeting adjourned"/>
    <p class="headline">"No corner, no points"</p>
    <p>
      if play.forecast is :too_late(steps) {
        "It hit {in_steps(steps)} later, in an empty room."
      } else {
        "At that width it was never going to happen. This could have been an email."
      }
    </p>
  </div>
}

view ResultHeading(words: Str) {
  <div class="topline">
    <h2>{words}</h2>
    if play.current.overruns > 0 {
      <span class="overtime">"Ran {in_steps(play.current.steps_over())} over"</span>
    }
  </div>
}
