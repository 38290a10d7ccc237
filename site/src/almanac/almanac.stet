// What the almanac is open at. It lies over the game, which stays as it was left.
import ../game
import ../report/replay
import ../rules/storm { Rain }
import ./archive { Day }

pub var is_open = false
pub var rain = Rain.downpour
pub var days = List<Day>()

// It's never open during a day.
tested claim if @is_open { game.phase is :welcome | :finished }

pub fn open() {
  replay.stop()
  turn_to(game.rain)
  @is_open = true
}

pub fn close() {
  @is_open = false
  Window.focus("open-almanac")
}

pub fn turn_to(rain: Rain) {
  @rain = rain
  refresh()
}

pub fn refresh() { @days = archive.days_in(@rain) }
