test "a seed always gives the same storm, and the next seed another" (rain: Rain) {
  expect Storm(rain, 7) == Storm(rain, 7)
  expect Storm(rain, 7) != Storm(rain, 8)
}

test "the mix holds for a while, and then shifts by enough to see" (rain: Rain, seed: Seed) {
  spells = Storm(rain, seed).spells
  expect spells.size >= 3
  for i, spell in spells {
    expect rain.spell.least <= spell.end - spell.start <= rain.spell.most
    if i > 0 {
      expect (spell.mix - spells[i - 1].mix).abs() >= rain.least_shift
    }
  }
}

test "it rains all day" (rain: Rain, seed: Seed) {
  animals = Storm(rain, seed).animals
  for tick in first_animal_tick..=day_ticks - rain.gap.most {
    expect animals[tick..tick + rain.gap.most].any(animal => animal is not none)
  }
}

test "a new mix begins on its spell's first tick" (rain: Rain, seed: Seed) {
  storm = Storm(rain, seed)
  for spell in storm.spells {
    expect storm.mix_at(spell.start) == spell.mix and storm.mix_at(spell.end - 1) == spell.mix
  }
}

test "over many storms, cats fall as often as the mix says" {
  var fallen = Map<Int, List<Species>>()
  for seed in 0..200 {
    storm = Storm(:cloudburst, seed)
    for tick, animal in storm.animals {
      if animal is some(species) { fallen.get_or_insert(storm.mix_at(tick), []).push(species) }
    }
  }

  expect fallen.size == mixes.size
  for mix, animals in fallen {
    expect (animals.count(species => species == :cat) * 100 / animals.size - mix).abs() <= 2
  }
}
