// Starting or giving up a day may drop the paused one, so each asks first.
import widgets/dialog
import ./game
import ./needle
import ./paused
import ./rules/paused_day { PausedDay }
import ./wording { paused_at }

// No day runs while a question is open.
tested claim if ask_to_start.running or ask_to_give_up.running { game.phase != :playing }

pub action ask_to_start() {
  skip if running

  if paused.day() is some(day) {
    if not await is_sure("Start a new day?", day, "Start anyway") { return }

    paused.drop(day)
  }

  game.start()
}

// Another tab may have paused a different day since, and that one stays.
pub action ask_to_give_up() {
  skip if running

  found = paused.day()
  going = if found?.id == game.day_id { found } else { none }
  if not await is_sure("Give up this day?", going, "Give it up") { return }
  if going is some(day) { paused.drop(day) }
  game.leave()
}

// `going` is the kept day that a yes would drop, if there is one.
fn is_sure(question: Str, going: read PausedDay?, accept: Str) -> Bool {
  needle.let_go()  // A key that's let go while the question is open is never reported.
  name = if going is some(day) { "{paused_at(day)}," } else { "This day" }
  await dialog.confirm(
    question,
    detail: "{name} will be gone for good.",
    accept: accept,
    decline: "Keep it",
    is_destructive: true,
  )
}
