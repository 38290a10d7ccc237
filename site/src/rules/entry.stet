// What the almanac saves of a day. The storm's number and the player's trace are all that went into
// its review, so that's made again from them, and a day's row can't disagree with its paper.
import json { Json }
import ./review { Review }
import ./round { Round }
import ./storm { Rain, Seed, Storm }
import ./units { Percent, day_ticks }

pub data Entry { seed: Seed, needles: List<Percent> } where needles.size == day_ticks
pub Entry is Json { is_saved = true }

pub fn Entry.write(self) -> Text { json.encode(self) }

pub fn Entry.read(text: Str) -> Entry? { json.try_decode<Entry>(text) }

pub fn Entry.review(self, rain: Rain) -> Review {
  Review(Round.replay(Storm(rain, @seed), @needles))
}
