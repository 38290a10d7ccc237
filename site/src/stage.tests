import test_tabs { BrowserTab, css, wait }
import ./helpers { open_small, start_day }

with test_tabs

// Looks near the top of a tick's lane, and gives "c" for a ginger coat or "d" for a white one.
fn animal_drawn(tab: BrowserTab, tick: Int) -> Text {
  box = tab.bounding_box(css("canvas"))
  zoom = box.height / 600.0
  x = 54.0 * zoom + (F64(tick) * 0.618034).floor_mod(1.0) * (box.width - 108.0 * zoom)
  colors =
    List.filled_by(12, step => tab.color_at(css("canvas"), x, (42.0 + 4.0 * F64(step)) * zoom))
  if colors.any(color => color.r > 240 and color.b < 90) { return "c" }
  if colors.any(color => color.r > 230 and color.b > 245) { "d" } else { "?" }
}

test "each animal is on the canvas by the time it's counted, and looks like what it's counted as" {
  set_time_limit(120s)
  tab = start_day(address: "/?rain=downpour&storm=1")
  var counted = "", drawn = ""
  for tick in 0..30 {
    before = tab.texts(css(".tally"))
    wait(100ms)
    after = tab.texts(css(".tally"))
    if after[0] != before[0] { counted.add("d") }
    if after[1] != before[1] { counted.add("c") }
    if after != before { drawn.add(animal_drawn(tab, tick)) }
  }

  expect counted == "dccccdccccd" and drawn == counted
}

test "the window and its controls fit the screen with no scrolling" {
  tab = start_day()
  for (width, height) in [(320, 568), (844, 390), (1280, 800)] {
    tab.resize(width, height)
    controls = tab.bounding_box(css(".controls"))
    expect controls.y + controls.height <= F64(height)
    expect not tab.overflows_horizontally(css("html"))
  }
}

test "random clicks and keys break nothing" {
  set_time_limit(180s)
  open_small("/").run_random_steps(40)
}
