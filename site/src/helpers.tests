// Steps that the page tests share.
import test_tabs { BoundingBox, BrowserTab, open_blank_tab, wait }
import ./dealer { Dealer }
import ./rules/storm { Seed }
import ./rules/units { Species }

// Deals these storms, in order.
pub shared data StackedDeck { seeds: List<Seed> }

pub StackedDeck is Dealer {
  fn deal(edit self) -> Seed { @seeds.remove(0) }
}

// At ten frames a second each frame is one tick. A small window is much quicker to paint.
pub fn open_small(address: Str) -> BrowserTab {
  tab = open_blank_tab()
  tab.resize(360, 480)
  tab.set_frame_rate(10)
  tab.visit(address)
  tab
}

pub fn start_day(address: Str = "/") -> BrowserTab {
  tab = open_small(address)
  tab.click("Start the day")
  tab
}

// Plays a day through to its report. Each move is a tick and where the needle goes then.
pub fn finish_day(address: Str, moves: [(Int, Int)] = []) -> BrowserTab {
  tab = start_day(address: address)
  play_out(tab, moves: moves)
  tab
}

// Does the same for a day that has just been started.
pub fn play_out(tab: BrowserTab, moves: [(Int, Int)] = []) {
  var now = 0
  for (tick, percent) in moves {
    wait(100ms * (tick - now))
    tab.type("Your forecast, in percent cats", "{percent}")
    now = tick
  }

  wait(75s - 100ms * now)
}

// Plays one known day through to its report. The true mix is 75% from tick 0, then 15% from 112,
// 80% from 300, 20% from 442, 90% from 533 and 25% from 616. The player chases three dogs at tick
// 96, is late for the first change, sleeps through the second, and follows the last two.
//
// The figures that the tests expect of this day were worked out apart from the page's code.
pub fn finish_known_day() -> BrowserTab {
  moves = [(0, 75), (96, 45), (104, 75), (160, 15), (536, 90), (630, 25)]
  finish_day("/?rain=downpour&storm=1", moves: moves)
}

// Plays a day of drizzle in which four dogs fall at tick 246, just before a more surprising run of
// cats. The mix holds at 50%, but the player swings to 20% and stays there.
pub fn finish_day_chasing_dogs() -> BrowserTab {
  finish_day("/?rain=drizzle&storm=1596369", moves: [(260, 20)])
}

// Looks for a coat around where a tick's animal should be, this many ticks into its fall. It tries
// several points, since the animal spins, a bar may cross it, and the canvas may be a frame behind.
pub fn species_seen(
  tab: BrowserTab,
  canvas: Str,
  box: BoundingBox,
  tick: Int,
  ticks_fallen: Int,
) -> Species? {
  zoom = box.height / 600.0
  margin = zoom * if box.width < 700.0 * zoom { 54.0 } else { 124.0 }
  x = margin + (F64(tick) * 0.618034).floor_mod(1.0) * (box.width - 2.0 * margin)
  y = (44.0 + 20.0 * F64(ticks_fallen)) * zoom
  for across in [0.0, -5.0, 5.0, -10.0, 10.0, -15.0, 15.0] {
    for down in [0.0, -5.0, 5.0, -10.0, 10.0, -15.0, 15.0] {
      color = tab.color_at(canvas, x + across * zoom, y + down * zoom)
      if color.r > 240 and color.b < 90 { return :cat }
      if color.r > 230 and color.b > color.r + 8 { return :dog }
    }
  }

  none
}
