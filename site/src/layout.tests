// What has to be on the screen, at every size that the game is meant for.
import test_tabs { BrowserTab, css }
import ./player { start_monday, tap_with_left, wait_until_left }

with test_tabs

fn is_on_screen(tab: BrowserTab, selector: Str, width: Int, height: Int) -> Bool {
  boxes = tab.bounding_boxes(css(selector))
  not boxes.is_empty()
    and boxes.all(
      box => box.x >= 0.0
        and box.y >= 0.0
        and box.x + box.width <= F64(width)
        and box.y + box.height <= F64(height)
    )
}

test "a short screen shows the room, the map, the forecast and the buttons at once" {
  set_time_limit(120s)
  (width, height) = each((667, 375), (375, 553), (844, 390))
  tab = start_monday()
  tab.resize(width, height)
  tap_with_left(tab, 696)
  wait_until_left(tab, 695)
  expect is_on_screen(tab, "#room, #map, .headline, #adjustments, .controls button", width, height)
}
