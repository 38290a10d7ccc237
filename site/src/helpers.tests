// The steps, readings and sentences that the page tests share.
import test_tabs { BoundingBox, BrowserTab, css, open_blank_tab, wait }
import ./dealer { Dealer }
import ./rules/helpers as rule_helpers { known_moves }
import ./rules/paused_day { PausedDay }
import ./rules/storm { Seed }
import ./rules/units { Species }

// These are the tests' own copies, so that a slip in the page's is noticed.
pub const paused_day_key = "paused-day"
pub const link_notice = "A storm from a link doesn’t count toward your best."

pub const lost_day_notice =
  "This browser wouldn’t save the day, so it couldn’t be kept in your almanac."

// Deals these storms, in order.
pub shared data StackedDeck { seeds: List<Seed> }

pub StackedDeck is Dealer {
  fn deal(edit self) -> Seed { @seeds.remove(0) }
}

// At ten frames a second each frame is one tick. A small window is much quicker to paint.
pub fn open_small(address: Str) -> BrowserTab {
  tab = open_blank_tab()
  tab.resize(360, 480)
  tab.set_frame_rate(10)
  tab.visit(address)
  tab
}

pub fn start_day(address: Str = "/") -> BrowserTab {
  tab = open_small(address)
  tab.click("Start the day")
  tab
}

// Plays a day through to its report. Each move is a tick and where the needle goes then.
pub fn finish_day(address: Str, moves: [(Int, Int)] = []) -> BrowserTab {
  tab = start_day(address: address)
  play_out(tab, moves: moves)
  tab
}

// Does the same for a day that has just been started.
pub fn play_out(tab: BrowserTab, moves: [(Int, Int)] = []) {
  var now = 0
  for (tick, percent) in moves {
    wait(100ms * (tick - now))
    tab.type("Your forecast, in percent cats", "{percent}")
    now = tick
  }

  wait(75s - 100ms * now)
}

// The figures that the tests expect of this day were worked out apart from the page's code.
pub fn finish_known_day() -> BrowserTab {
  finish_day("/?rain=downpour&storm=1", moves: known_moves)
}

// Plays a day of drizzle in which four dogs fall at tick 246, just before a more surprising run of
// cats. The mix holds at 50%, but the player swings to 20% and stays there.
pub fn finish_day_chasing_dogs() -> BrowserTab {
  finish_day("/?rain=drizzle&storm=1596369", moves: [(260, 20)])
}

// Plays a dealt downpour with an idle needle, and leaves it paused.
pub fn pause_after(time: Duration) -> BrowserTab {
  tab = start_day()
  wait(time)
  tab.click("Pause")
  tab
}

pub fn carry_on(tab: BrowserTab, time: Duration) {
  tab.click("Carry on")
  wait(time)
}

// Gives up a day that's paused, and says yes to the question.
pub fn give_up(tab: BrowserTab) {
  tab.click("Give up this day")
  tab.click("Give it up")
}

pub fn saved_pause(tab: BrowserTab) -> PausedDay {
  text = tab.stored(:unsent, paused_day_key) else panic("nothing was kept")
  PausedDay.read(text) else panic("what was kept can't be read")
}

// The paused day that the welcome offers, if there is one.
pub fn offers(tab: BrowserTab) -> List<Text> { tab.texts(css(".offer small")) }

// The figures under the window.
pub fn readings(tab: BrowserTab) -> List<Text> {
  tab.texts(css(".tally, .reading, .clock, .time-left"))
}

// Whether an open question names this day, with the focus on its no.
pub fn asks_about(tab: BrowserTab, day: Str) -> Bool {
  tab.texts(css("dialog.confirm")).any(text => text.contains(day)) and tab.is_focused("Keep it")
}

// The rain that's chosen on the welcome.
pub fn chosen_rain(tab: BrowserTab) -> List<Text> { tab.texts(css(".welcome [aria-pressed=true]")) }

// A paper's two errors: the player's, and then the forecaster's.
pub fn errors(tab: BrowserTab) -> List<Text> {
  tab.texts(css(".figures dt + .player, .figures dt + .forecaster"))
}

// Whatever a paper says under its headline and its rank.
pub fn notices(tab: BrowserTab) -> List<Text> { tab.texts(css("hgroup p + p")) }

// Looks for a coat around where a tick's animal should be, this many ticks into its fall. It tries
// several points, since the animal spins, a bar may cross it, and the canvas may be a frame behind.
pub fn species_seen(
  tab: BrowserTab,
  canvas: Str,
  box: BoundingBox,
  tick: Int,
  ticks_fallen: Int,
) -> Species? {
  zoom = box.height / 600.0
  margin = zoom * if box.width < 700.0 * zoom { 54.0 } else { 124.0 }
  x = margin + (F64(tick) * 0.618034).floor_mod(1.0) * (box.width - 2.0 * margin)
  y = (44.0 + 20.0 * F64(ticks_fallen)) * zoom
  for across in [0.0, -5.0, 5.0, -10.0, 10.0, -15.0, 15.0] {
    for down in [0.0, -5.0, 5.0, -10.0, 10.0, -15.0, 15.0] {
      color = tab.color_at(canvas, x + across * zoom, y + down * zoom)
      if color.r > 240 and color.b < 90 { return :cat }
      if color.r > 230 and color.b > color.r + 8 { return :dog }
    }
  }

  none
}
