test "a seed always gives the same storm, and the next seed another" (rain: Rain) {
  expect Storm(rain, 7) == Storm(rain, 7)
  expect Storm(rain, 7) != Storm(rain, 8)
}

test "a link goes on naming the storm that it was shared for" {
  (seed, starts, cats) = each(
    (999_999, "0 118 183 252 371 423 562 649", 229),
    (1_000_000, "0 65 160 232 291 353 473 599 680", 302),
  )

  storm = Storm(:cloudburst, seed)
  expect storm.spells.map(spell => "{spell.start}").join(" ") == starts
  expect storm.animals.count(animal => animal == Species.cat) == cats
}

test "the mix holds for a while, and then shifts by enough to see" (rain: Rain, seed: Seed) {
  spells = Storm(rain, seed).spells
  expect spells.size >= 3
  for i, spell in spells {
    // The last spell runs on through a change that had no room.
    overrun = if spell.end == day_ticks and seed >= first_dealt_seed {
      rain.spell.least - 1
    } else {
      0
    }

    expect rain.spell.least <= spell.end - spell.start <= rain.spell.most + overrun
    if i > 0 {
      expect (spell.mix - spells[i - 1].mix).abs() >= rain.least_shift
    }
  }
}

test "it rains all day" (rain: Rain, seed: Seed) {
  animals = Storm(rain, seed).animals
  for tick in first_animal_tick..=day_ticks - rain.gap.most {
    expect animals[tick..tick + rain.gap.most].any(animal => animal is not none)
  }
}

test "a new mix begins on its spell's first tick" (rain: Rain, seed: Seed) {
  storm = Storm(rain, seed)
  for spell in storm.spells {
    expect storm.mix_at(spell.start) == spell.mix and storm.mix_at(spell.end - 1) == spell.mix
  }
}

test "over many storms, cats fall as often as the mix says" {
  var fallen = Map<Int, List<Species>>()
  for seed in 0..200 {
    storm = Storm(:cloudburst, seed)
    for tick, animal in storm.animals {
      if animal is some(species) { fallen.get_or_insert(storm.mix_at(tick), []).push(species) }
    }
  }

  expect fallen.size == mixes.size
  for mix, animals in fallen {
    expect (animals.count(species => species == :cat) * 100 / animals.size - mix).abs() <= 2
  }
}

test "the rain keeps its rhythm through a change, and each animal is of its own tick's mix" (
  rain: Rain,
  seed: Seed,
  change: Tick,
) {
  if change == 0 or change == day_ticks { return }
  var rng = random.new(seed), twin = random.new(seed)
  steady = pick_animals(edit rng, rain, [Spell { start: 0, end: day_ticks, mix: 50 }])
  turning = pick_animals(edit twin, rain, [
    Spell { start: 0, end: change, mix: 100 },
    Spell { start: change, end: day_ticks, mix: 0 },
  ])

  for tick, animal in steady {
    expect turning[tick] == animal.map(_ => if tick < change { Species.cat } else { Species.dog })
  }
}

fn dealt_storms(rain: Rain, count: Int) -> List<Storm> {
  List.filled_by(count, i => Storm(rain, first_dealt_seed + i))
}

test "a cloudburst doesn't always change with 4 to 8 seconds left" {
  storms = dealt_storms(:cloudburst, 200)
  expect storms.count(storm => storm.spells.any(spell => 640 < spell.start <= 680)) < 120
}

test "the clock doesn't say when a change will come" {
  set_time_limit(120s)
  rain = each(Rain.drizzle, Rain.downpour, Rain.cloudburst)
  changes = dealt_storms(rain, 1000).flat_map(storm => storm.spells[1..].map(spell => spell.start))

  // At one change for each spell of average length, this many would fall in any one second.
  even_share = 1000 * 10 * 2 / (rain.spell.least + rain.spell.most)
  for second in 0..72 {
    expect changes.count(tick => tick / 10 == second) < 2 * even_share
  }
}
