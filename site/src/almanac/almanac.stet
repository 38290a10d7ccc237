// What the almanac is open at. It lies over the game, which stays as it was left.
import widgets/dialog
import ../game
import ../report/replay
import ../rules/review { Review }
import ../rules/storm { Rain, Seed }
import ./archive { Day }

pub data OldPaper { number: Int, seed: Seed, review: Review }

pub var is_open = false
pub var rain = Rain.downpour
pub var days = List<Day>()
pub var can_clear = false
pub var old_paper: OldPaper? = none

// Where tonight's replay was left, since an old paper's takes its place.
var replay_time = 0.0

// It's never open during a day.
tested claim if @is_open { game.phase is :welcome | :finished }

pub fn open() {
  replay.stop()
  @replay_time = replay.time
  turn_to(game.rain)
  @is_open = true
}

pub fn close() {
  replay.seek(@replay_time)
  @is_open = false
  Window.focus("open-almanac")
}

pub fn turn_to(rain: Rain) {
  @rain = rain
  refresh()
}

pub fn refresh() {
  @days = archive.days_in(@rain)
  @can_clear = archive.has_entries(@rain)
}

pub action ask_to_clear() {
  skip if running

  asked_about = @rain
  is_sure = await dialog.confirm(
    "Clear your {asked_about.name} almanac?",
    detail: "Its days and their papers will be gone for good. Your best stays, and so do the other rains.",
    accept: "Clear it",
    is_destructive: true,
  )

  if not is_sure { return }
  archive.clear(asked_about)
  refresh()
  Window.focus("almanac-title")
}

pub fn open_paper(day: Day) {
  review = day.entry.review(@rain)
  replay.rewind(review)
  @old_paper = OldPaper { number: day.place.number, seed: day.entry.seed, review }
}

pub fn close_paper() {
  replay.stop()
  if @old_paper is some(paper) { Window.focus("day-{paper.number}") }
  @old_paper = none
}
