// Days that are made by hand, for the tests of the rules.
import ./round { Round }
import ./storm { Spell, Storm }
import ./units { Percent, Species, day_ticks, ms_per_tick }

// A whole day's trace from its moves, each of which is a tick and where the needle goes then.
pub fn stepped(moves: [(Int, Int)]) -> List<Percent> {
  List.filled_by(day_ticks, tick => {
    move = moves.last_where(move => move.0 <= tick) else panic("the first move is at tick 0")
    Percent(move.1)
  })
}

// `mixes` has each spell's first tick and its mix. `letters` has one for each tick: "c" for a cat,
// "d" for a dog and "." for neither. Nothing falls after they run out.
pub fn storm_of(mixes: [(Int, Int)], letters: Str) -> Storm {
  spells = List.filled_by(mixes.size, i => {
    Spell { start: mixes[i].0, end: mixes.get(i + 1)?.0 else day_ticks, mix: mixes[i].1 }
  })

  Storm.from_parts(spells, letters.pad_end(day_ticks).bytes.map(animal_for))
}

table animal_for(letter: u8) -> Species? {
  'c'  => some(:cat)
  'd'  => some(:dog)
  else => none
}

pub fn played(storm: Storm, needles: [Percent]) -> Round {
  var round = Round(storm)
  for needle in needles { round.advance(ms_per_tick, needle) }
  round
}
