// What the browser keeps of a paused day. The tallies and the forecaster follow from the storm and
// the player's trace, so they're made again from those, and can't disagree with them.
import json { Json }
import ./round { Round, day_ms, is_fixed_by_trace }
import ./storm { Rain, Seed, Storm }
import ./units { Percent, ms_per_tick }

// `id` tells this day from any other, even one with the same storm. `needle` is where the needle
// stood, which may be between two points, and may have moved since the last entry in `needles`.
pub data PausedDay {
  id: Text,
  rain: Rain,
  seed: Seed,
  is_dealt: Bool,
  elapsed_ms: Int,
  needles: List<Percent>,
  needle: F64,
}
  where 0 <= elapsed_ms < day_ms
    and needles.size == elapsed_ms / ms_per_tick
    and 0.0 <= needle <= 100.0

pub PausedDay is Json { is_saved = true }

pub fn PausedDay.write(self) -> Text {
  claim PausedDay.read(result) == self

  json.encode(self)
}

pub fn PausedDay.read(text: Str) -> PausedDay? { json.try_decode<PausedDay>(text) }

pub fn PausedDay.round(self) -> Round { Round.replay(Storm(@rain, @seed), @needles, @elapsed_ms) }

// The round that's made again is the very one that was paused. So the same frames and needles take
// both to the same review.
pub proof fn comes_back_alike(day: PausedDay, paused: Round) {
  require identical(paused.storm, Storm(day.rain, day.seed))
  require day.elapsed_ms == paused.elapsed_ms and day.needles == paused.needles
  claim if day.round() returns again { identical(again, paused) }

  if day.round() returns again { is_fixed_by_trace(again, paused) }
}
