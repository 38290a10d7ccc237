import ./helpers { Frames }

// The frames repeat until evening.
test "a saved day gives the review that it had, however its frames fell" (
  rain: Rain,
  seed: Seed,
  frames: Frames,
) {
  set_time_limit(120s)
  var round = Round(Storm(rain, seed))
  while not round.is_over() {
    for (ms, needle) in frames { round.advance(Int(ms) + 1, needle) }
  }

  text = Entry { seed, needles: round.needles }.write()
  expect Entry.read(text)?.review(rain) == Review(round)
}

fn saved_text(seed: Str, first: Str, count: Int) -> Text {
  "\{\"seed\":{seed},\"needles\":[{first}{",50".repeat(count - 1)}]}"
}

test "a day is read only if it has a storm and a whole day's trace" {
  whole = saved_text("1381063", "100", 720)
  expect Entry.read(whole)?.seed == 1381063
  damaged = each(
    "",
    "raining",
    "null",
    "\{}",
    whole.first_bytes(900),
    saved_text("1381063", "50", 719),
    saved_text("1381063", "50", 721),
    saved_text("1381063", "101", 720),
    saved_text("1381063", "-1", 720),
    saved_text("2000000", "50", 720),
  )

  expect Entry.read(damaged) is none
}
