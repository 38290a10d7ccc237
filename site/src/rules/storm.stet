// Makes a day's weather from a seed.
import random { Rng }
import ./units { Percent, Species, Tick, day_ticks }

// The first animal needs time to drop in from above the window.
const first_animal_tick = 5

// The game deals the storms from this number up. Those below it keep an earlier timing, and are
// only there so that the links which name them still get the same storm.
const first_dealt_seed = 1_000_000
const seed_count = 2_000_000

pub type Seed = Int where 0 <= it < seed_count

pub fn deal_seed() -> Seed {
  claim result >= first_dealt_seed

  first_dealt_seed + Random.below(seed_count - first_dealt_seed)
}

// Both ends are included.
pub data Span { least: Tick, most: Tick } where 1 <= least <= most

// How hard it rains. `gap` is the ticks from one animal to the next, `spell` is the ticks that a
// mix holds for, and `least_shift` is the fewest points that it then moves by.
pub table Rain | label: Str   | gap: Span                  | spell: Span                    | least_shift: Percent {
  drizzle      | "Drizzle"    | Span { least: 3, most: 4 } | Span { least: 120, most: 240 } | 40
  downpour     | "Downpour"   | Span { least: 2, most: 3 } | Span { least: 80, most: 200 }  | 30
  cloudburst   | "Cloudburst" | Span { least: 1, most: 2 } | Span { least: 40, most: 140 }  | 20
}

// A stretch of steady weather, from the tick `start` up to but not including `end`.
pub data Spell { start: Tick, end: Tick, mix: Percent } where start < end

// `animals` has an entry for each tick: the animal that is first wholly in view then, if any.
pub type Storm { spells: List<Spell>, pub readonly animals: List<Species?> }
  where animals.size == day_ticks and covers(spells, day_ticks)

// Whether the spells run from the morning to `end` with no gap or overlap, and each brings a new
// mix.
pub fn covers(spells: [Spell], end: Int) -> Bool {
  if spells.is_empty() { return end == 0 }
  spells[0].start == 0 and spells[spells.size - 1].end == end and every i in 1..spells.size {
    spells[i].start == spells[i - 1].end and spells[i].mix != spells[i - 1].mix
  }
}

pub fn Storm.new(rain: Rain, seed: Seed) -> Storm {
  var rng = random.stream(seed, Int(rain))
  spells = pick_spells(edit rng, rain, seed < first_dealt_seed)
  animals = pick_animals(edit rng, rain, spells)
  Storm { spells, animals }
}

// A storm that's made by hand.
pub fn Storm.from_parts(take spells: List<Spell>, take animals: List<Species?>) -> Storm {
  Storm { spells, animals }
}

// The spells are the game's secret. Read them only through this, so that app.stet's claim can say
// who does.
pub fn Storm.spells(self) -> [Spell] { @spells }

// The true share of cats at a tick. The last spell's mix stands once the day is over.
pub fn Storm.mix_at(self, tick: Int) -> Percent {
  claim every spell in @spells {
    if spell.start <= tick < spell.end { result == spell.mix }
  }

  spell = @spells().last_where(spell => spell.start <= tick) else panic("the day hasn't begun")
  spell.mix
}

fn pick_spells(edit rng: Rng, rain: Rain, is_retired: Bool) -> List<Spell> {
  claim covers(result, day_ticks)

  var spells = List<Spell>()
  var start: Tick = 0
  while start < day_ticks {
    length = if is_retired {
      pick_retired_length(edit rng, rain.spell, day_ticks - start)
    } else {
      pick_length(edit rng, rain.spell, day_ticks - start)
    }

    end = start + length
    mix = pick_mix(edit rng, rain, spells.last()?.mix)
    spells.push(Spell { start, end, mix })
    start = end
  }

  spells
}

// A change that would leave no room for a whole spell is dropped. If it were brought forward, the
// countdown would warn of it.
fn pick_length(edit rng: Rng, lengths: Span, ticks_left: Tick) -> Int {
  length = rng.between(lengths.least, lengths.most)
  if ticks_left - length < lengths.least { ticks_left } else { length }
}

fn pick_retired_length(edit rng: Rng, lengths: Span, ticks_left: Tick) -> Int {
  if ticks_left < 2 * lengths.least { return ticks_left }
  rng.between(lengths.least, min(lengths.most, ticks_left - lengths.least))
}

// No mix is all cats or all dogs, so one animal never gives a change away.
const mixes: List<Percent> = [10, 15, 20, 25, 30, 35, 40, 45, 50, 55, 60, 65, 70, 75, 80, 85, 90]

// Every mix has another that's far enough away, so `pick_mix` has one to find.
claim every rain: Rain {
  every mix in mixes { mix - 10 >= rain.least_shift or 90 - mix >= rain.least_shift }
}

fn pick_mix(edit rng: Rng, rain: Rain, previous: Percent?) -> Percent {
  claim previous != some(result)

  loop {
    mix = mixes[rng.below(mixes.size)]
    before = previous else return mix
    if (mix - before).abs() >= rain.least_shift { return mix }
  }
}

fn pick_animals(edit rng: Rng, rain: Rain, spells: [Spell]) -> List<Species?> {
  claim result.size == day_ticks

  var animals: List<Species?> = List.filled(day_ticks, none)
  var tick = first_animal_tick
  for spell in spells {
    while tick < spell.end {
      animals[tick] = if rng.below(100) < spell.mix { Species.cat } else { Species.dog }
      tick += rng.between(rain.gap.least, rain.gap.most)
    }
  }

  animals
}
