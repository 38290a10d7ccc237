import ./helpers { Frames }
import ./review { Review }

type BeforeDusk = Int where 0 <= it < day_ms - ms_per_tick

// The frames repeat until `ms`.
fn play_until(edit round: Round, frames: Frames, ms: Int) {
  loop {
    for (length, needle) in frames {
      if round.elapsed_ms >= ms { return }
      round.advance(Int(length) + 1, needle)
    }
  }
}

test "a day comes back as it was paused, and gets the same review, however its frames fell" (
  rain: Rain,
  seed: Seed,
  is_dealt: Bool,
  frames: Frames,
  pause_ms: BeforeDusk,
  needle: u16,
) {
  set_time_limit(120s)
  var round = Round(Storm(rain, seed))
  play_until(edit round, frames, pause_ms)
  day = PausedDay {
    id: "a day",
    rain,
    seed,
    is_dealt,
    elapsed_ms: round.elapsed_ms,
    needles: round.needles,
    needle: F64(needle) / 65535.0 * 100.0,
  }

  kept = PausedDay.read(day.write()) else panic("it can't be read")
  var picked_up = kept.round()
  expect kept == day and picked_up == round

  play_until(edit round, frames, day_ms)
  play_until(edit picked_up, frames, day_ms)
  expect Review(picked_up) == Review(round)
}

const saved_text = `{"id":"x","rain":"drizzle","seed":42,"is_dealt":false,"elapsed_ms":250,"needles":[50,7],"needle":7.5}`

test "a day is read only if all of it is there and makes sense" {
  expect PausedDay.read(saved_text)?.write() == saved_text
  (part, damage) = each(
    (saved_text, ""),
    (saved_text, "null"),
    (saved_text, "\{}"),
    ("7.5}", "7"),
    ("drizzle", "hail"),
    ("42", "2000000"),
    (`"is_dealt":false,`, ""),
    ("250", "199"),
    ("250", "300"),
    (`250,"needles":[50,7]`, `-1,"needles":[]`),
    ("[50,7]", "[50,101]"),
    ("7.5", "100.5"),
    ("7.5", "-1"),
  )

  expect PausedDay.read(saved_text.replace(part, damage)) is none
}

test "a day can be kept until its last millisecond, but not once it's over" {
  last_tick = saved_text.replace("250", "71999").replace("[50,7]", "[7{",7".repeat(718)}]")
  expect PausedDay.read(last_tick)?.round().elapsed_ms == 71_999
  expect PausedDay.read(last_tick.replace("71999", "72000").replace("[7", "[7,7")) is none
}
