import browser
import ./draw/pen { keep_painting }
import ./draw/room { draw_room }
import ./controls
import ./panel { Panel }
import ./play

view Page() {
  <main
    class="game dark"
    on.keydown={controls.hear_key_down(event)}
    on.keyup={controls.hear_key_up(event)}
  >
    <header><h1>"Waiting for the " <em>"Corner"</em></h1></header>
    <Room/>
    <Panel/>
  </main>
}

view Room() {
  live shape = play.current.shape

  <div class="picture room">
    <canvas
      id="room"
      role="img"
      aria-label="A shape bounces in a window that's {@shape.window_width()} by {@shape.window_height()}."
      on.mount={await keep_painting(element, pen => draw_room(pen, play.this_frame()))}
    ></canvas>
  </div>
}
