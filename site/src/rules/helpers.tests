// Days that are made by hand, for the tests of the rules.
import ./round { Round }
import ./storm { Spell, Storm }
import ./units { Percent, Species, day_ticks, ms_per_tick }

// The player's moves on one known day, which is downpour storm 1. The true mix is 75% from tick 0,
// then 15% from 112, 80% from 300, 20% from 442, 90% from 533 and 25% from 616. The player chases
// three dogs at tick 96, is late for the first change, sleeps through the second, and follows the
// last two.
pub const known_moves: List<(Int, Int)> = [
  (0, 75), (96, 45), (104, 75), (160, 15), (536, 90), (630, 25),
]

// Each frame has its length in milliseconds, less one, and the needle.
pub type Frames = List<(u8, Percent)> where 1 <= it.size <= 40

// A whole day's trace from its moves, each of which is a tick and where the needle goes then.
pub fn stepped(moves: [(Int, Int)]) -> List<Percent> {
  List.filled_by(day_ticks, tick => {
    move = moves.last_where(move => move.0 <= tick) else panic("the first move is at tick 0")
    Percent(move.1)
  })
}

// `mixes` has each spell's first tick and its mix. `letters` has one for each tick: "c" for a cat,
// "d" for a dog and "." for neither. Nothing falls after they run out.
pub fn storm_of(mixes: [(Int, Int)], letters: Str) -> Storm {
  spells = List.filled_by(mixes.size, i => {
    Spell { start: mixes[i].0, end: mixes.get(i + 1)?.0 else day_ticks, mix: mixes[i].1 }
  })

  Storm.from_parts(spells, letters.pad_end(day_ticks).bytes.map(animal_for))
}

table animal_for(letter: u8) -> Species? {
  'c'  => some(:cat)
  'd'  => some(:dog)
  else => none
}

pub fn played(storm: Storm, needles: [Percent]) -> Round {
  var round = Round(storm)
  for needle in needles { round.advance(ms_per_tick, needle) }
  round
}
