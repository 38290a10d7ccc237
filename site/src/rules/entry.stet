// What the almanac saves of a day. The storm's number and the player's trace are all that went into
// its review, so that's made again from them, and a day's row can't disagree with its paper.
import json { Json }
import ./review { Review }
import ./round { Round, day_ms, is_fixed_by_trace }
import ./storm { Rain, Seed, Storm }
import ./units { Percent, day_ticks }

pub data Entry { seed: Seed, needles: List<Percent> } where needles.size == day_ticks
pub Entry is Json { is_saved = true }

pub fn Entry.write(self) -> Text {
  claim Entry.read(result) == self

  json.encode(self)
}

pub fn Entry.read(text: Str) -> Entry? { json.try_decode<Entry>(text) }

pub fn Entry.review(self, rain: Rain) -> Review {
  Review(Round.replay(Storm(rain, @seed), @needles, day_ms))
}

// A finished day that's saved and read back gets the very review that it had that evening.
pub proof fn reviews_alike(rain: Rain, seed: Seed, round: Round) {
  require round.is_over() and identical(round.storm, Storm(rain, seed))
  claim if Entry { seed, needles: round.needles }.review(rain) returns later {
    if Review.new(round) returns evening { identical(later, evening) }
  }

  if Round.replay(Storm(rain, seed), round.needles, day_ms) returns again {
    is_fixed_by_trace(again, round)
  }
}
