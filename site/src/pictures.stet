// The page's canvases, and their captions.
import browser
import ./clock
import ./draw/close_up { draw_close_up }
import ./draw/map { draw_map }
import ./draw/pen { keep_painting }
import ./draw/room { draw_room }
import ./play

pub view Room() {
  live shape = play.current.shape

  <div class="picture room">
    <canvas
      id="room"
      role="img"
      aria-label="A shape bounces in a window that's {@shape.window_width()} by {@shape.window_height()}."
      on.mount={await keep_painting(element, pen => draw_room(pen, clock.this_frame()))}
    ></canvas>
    if play.is_paused { <p class="paused" role="status">"Paused"</p> }
  </div>
}

fn map_in_words() -> Text {
  ending = play.ahead.ending
  if play.ahead.too_late is some(step) {
    return "The line meets no corner before the meeting ends. It meets one too late, on step {step}."
  }

  if ending.phase != :cornered { return "The line meets no corner before the meeting ends." }
  "The line meets a corner on step {ending.step} of {ending.length()}."
}

pub view UnfoldedMap() {
  <figure class="map">
    <figcaption>
      <h2>"Unfolded map"</h2>
      <span><b class="gold">"◆"</b> " corner"</span>
      <span><b class="gray">"◆"</b> " too late"</span>
      <span>
        <b class="pink">"●"</b>
        " near miss"
        <span class="wide-only">", and the watchers it draws"</span>
      </span>
      <span><b>"○"</b> " corner at that width"</span>
    </figcaption>
    <div class="picture">
      <canvas
        id="map"
        role="img"
        aria-label={map_in_words()}
        on.mount={
          await keep_painting(element, pen => draw_map(pen, clock.this_frame(), play.ahead))
        }
      ></canvas>
    </div>
    // The forecast counts down too fast to be read aloud, but this changes only with the width.
    <p class="sr-only" role="status">{map_in_words()}</p>
  </figure>
}

pub view CloseUp() {
  <figure class="close-up">
    <figcaption><h2>"Up close"</h2><span>"Mirrors straighten the path"</span></figcaption>
    <div class="picture">
      <canvas
        id="close-up"
        role="img"
        aria-label="The shape's bouncing path, and the same path going straight on through mirror images of the window."
        on.mount={await keep_painting(element, pen => draw_close_up(pen, clock.this_frame()))}
      ></canvas>
    </div>
  </figure>
}
