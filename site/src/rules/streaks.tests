import ./helpers { stepped, storm_of }
import ./storm { Rain, Seed }

// The animals take turns, but for six cats in a row from tick 100.
const six_cats = "cd".repeat(50) + "cccccc" + "ddc" + "dc".repeat(50)

fn chase_by(moves: [(Int, Int)]) -> Chase? {
  find_streaks(storm_of([(0, 50)], six_cats))[0].chase_in(stepped(moves))
}

test "six cats in a row are a streak in an even mix" {
  storm = storm_of([(0, 50)], six_cats)
  expect find_streaks(storm)
    == [Streak { spell: storm.spells()[0], start: 100, end: 106, species: :cat, alike: 6, size: 6 }]
}

test "six cats in a row are no streak if the mix really was mostly cats" {
  expect find_streaks(storm_of([(0, 50), (100, 90), (106, 50)], six_cats)).is_empty()
}

test "a dry day has no streaks" { expect find_streaks(storm_of([(0, 50)], "")).is_empty() }

test "a swing toward the streak is a chase" {
  expect chase_by([(0, 50), (104, 70), (110, 85), (115, 50)]) == Chase { tick: 110, needle: 85 }
  expect chase_by([(0, 50), (125, 65)]) == Chase { tick: 125, needle: 65 }
}

test "a swing on the streak's very first tick is a chase" {
  expect chase_by([(0, 50), (100, 85)]) == Chase { tick: 100, needle: 85 }
}

test "a swing that's small, late or the other way isn't a chase" {
  expect chase_by([(0, 50), (110, 64)]) is none
  expect chase_by([(0, 50), (126, 90)]) is none
  expect chase_by([(0, 50), (110, 10)]) is none
}

test "a needle that was wrong all along, or was catching up, hasn't chased a streak" {
  expect chase_by([(0, 90)]) is none
  expect chase_by([(0, 10), (110, 70)]) is none
}

test "a swing after a real change isn't a chase" {
  streak = find_streaks(storm_of([(0, 50), (110, 90)], six_cats))[0]
  expect streak.chase_in(stepped([(0, 50), (109, 90)])) is not none
  expect streak.chase_in(stepped([(0, 50), (110, 90)])) is none
}

test "a streak of dogs can be chased" {
  streak = find_streaks(storm_of([(0, 80)], "ccccd.d.dcccc"))[0]
  expect (streak.species, streak.alike, streak.size, streak.true_share()) == (:dog, 3, 3, 20)
  expect streak.chase_in(stepped([(0, 80), (9, 40)])) == Chase { tick: 9, needle: 40 }
}

test "close streaks of the two species are both kept, in order, and each is judged by itself" {
  streaks = find_streaks(storm_of([(0, 50)], ".dddd.cccccc"))
  expect streaks.map(streak => (streak.species, streak.start, streak.size))
    == [(:dog, 1, 4), (:cat, 6, 6)]

  swings: List<List<(Int, Int)>> = [
    [(0, 50), (4, 35)],
    [(0, 50), (10, 80)],
    [(0, 50), (4, 35), (10, 80)],
  ]
  expect swings.map(moves => streaks.map(streak => streak.chase_in(stepped(moves)) is not none))
    == [[true, false], [false, true], [true, true]]
}

test "a streak's figures are those of the animals that fell" (rain: Rain, seed: Seed) {
  storm = Storm(rain, seed)
  streaks = find_streaks(storm)
  for i, streak in streaks {
    run = storm.animals[streak.start..streak.end]
    expect streak.size == run.count(animal => animal is not none)
    expect streak.alike == run.count(animal => animal == some(streak.species))
    for earlier in streaks[..i] {
      expect streak.start > earlier.start
      if earlier.species == streak.species { expect streak.start >= earlier.reach() }
    }
  }
}

// Every run that README.md's definition allows, worked out in whole numbers. Each comes with the
// square of its distance from the mix, in standard deviations.
fn slow_streaks(storm: Storm) -> List<(Streak, F64)> {
  var found = List<(Streak, F64)>()
  for spell in storm.spells() {
    ticks = List
      .filled_by(spell.end - spell.start, i => spell.start + i)
      .filter(tick => storm.animals[tick] is not none)
    for (species, share) in [(Species.cat, Int(spell.mix)), (Species.dog, 100 - spell.mix)] {
      for size in 1..=12 {
        for first in 0..=ticks.size - size {
          run = ticks[first..first + size]
          (start, last) = (run[0], run[size - 1])
          if storm.animals[start] != species or storm.animals[last] != species { continue }
          alike = run.count(tick => storm.animals[tick] == species)
          (excess, variance) = (100 * alike - size * share, size * share * (100 - share))
          if alike < 3 or excess < 20 * size or 100 * excess * excess < 289 * variance { continue }
          streak = Streak { spell, start, end: last + 1, species, alike, size }
          found.push((streak, F64(excess * excess) / F64(variance)))
        }
      }
    }
  }

  found
}

fn are_rivals(one: Streak, other: Streak) -> Bool {
  is_close = one.spell == other.spell and one.start < other.end + 20 and other.start < one.end + 20
  is_close and one.species == other.species
}

test "the streaks agree with a slow model, and a run gives way only to one of its own species" (
  rain: Rain,
  seed: Seed,
) {
  storm = Storm(rain, seed)
  possible = slow_streaks(storm)
  expect Set.of(storm.spells().flat_map(spell => lopsided_runs(storm, spell)))
    == Set.of(possible.map(run => run.0))

  streaks = find_streaks(storm)
  kept = possible.filter(run => streaks.has(run.0))
  expect kept.size == streaks.size
  expect streaks.all(streak => streaks.count(other => are_rivals(streak, other)) == 1)
  for (run, surprise) in possible {
    expect kept.any(rival => are_rivals(run, rival.0) and rival.1 >= surprise)
  }
}
