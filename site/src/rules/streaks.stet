// Finds the runs of luck in a steady mix, and sees whether the player chased them.
import ./storm { Spell, Storm }
import ./units { Percent, Species, Tick, day_ticks, ticks_per_second }

// A streak is a short run of animals that has at least three of one species.
const fewest_alike = 3
const longest_run = 12

// Its mix is this many points from the true one, and this many standard deviations.
const least_lean = 20
const least_surprise = 1.7

// A swing that comes this soon after a streak's last animal is put down to the streak.
const afterglow_ticks = 2 * ticks_per_second

// A chase takes the needle at least this many points.
const least_swing = 15

// Of the `size` animals from `start` up to `end`, `alike` were of this species. They all fell
// within one spell.
pub data Streak { spell: Spell, start: Tick, end: Tick, species: Species, alike: Int, size: Int }
  where spell.start <= start < end <= spell.end

// The furthest that a streak drew the needle.
pub data Chase { tick: Tick, needle: Percent }

// The day's streaks, in order of their start. Of any of one species that are too close to tell
// apart, the most surprising is kept.
pub fn find_streaks(storm: Storm) -> List<Streak> {
  var candidates = storm.spells().flat_map(spell => lopsided_runs(storm, spell))
  candidates.sort_with((one, other) => one.surprise() > other.surprise())
  without_rivals(candidates).sorted_by(streak => streak.start)
}

// Keeps each run in turn, unless it gives way to one that's been kept already.
fn without_rivals(runs: [Streak]) -> List<Streak> {
  // A streak of one species never hides a streak of the other.
  claim every run in runs {
    any streak in result { stands_for(streak, run) }
  }

  var streaks = List<Streak>()
  for run in runs {
    if not streaks.any(streak => streak.rivals(run)) { streaks.push(run) }
  }

  streaks
}

// Whether a streak is of a run's own species, and within two seconds of it. A run stands for
// itself.
spec fn stands_for(streak: Streak, run: Streak) -> Bool {
  streak.species == run.species and streak.start < run.end + 20 and run.start < streak.end + 20
}

fn lopsided_runs(storm: Storm, spell: Spell) -> List<Streak> {
  var runs = List<Streak>()
  for start in spell.start..spell.end {
    species = storm.animals[start] else continue
    var alike = 0, size = 0
    for tick in start..spell.end {
      animal = storm.animals[tick] else continue
      size += 1
      if size > longest_run { break }
      if animal != species { continue }
      alike += 1
      runs.push(Streak { spell, start, end: tick + 1, species, alike, size })
    }
  }

  runs.filter(run => run.is_lopsided())
}

// The true share of the streak's own species.
pub fn Streak.true_share(self) -> Percent {
  if @species == :cat { @spell.mix } else { 100 - @spell.mix }
}

fn Streak.is_lopsided(self) -> Bool {
  leans = @alike * 100 >= (@true_share() + least_lean) * @size
  @alike >= fewest_alike and leans and @surprise() >= least_surprise
}

fn Streak.surprise(self) -> F64 {
  (size, share) = (F64(@size), F64(@true_share()) / 100.0)
  (F64(@alike) - size * share) / (size * share * (1.0 - share)).sqrt()
}

// The tick at which a streak stops being blamed for the needle's moves.
fn Streak.reach(self) -> Tick { min(@end + afterglow_ticks, @spell.end) }

fn Streak.rivals(self, other: Streak) -> Bool {
  @species == other.species and @start < other.reach() and other.start < @reach()
}

// How far a needle is past the truth, toward the streak's species.
fn Streak.pull_on(self, needle: Percent) -> Int {
  if @species == :cat { needle - @spell.mix } else { @spell.mix - needle }
}

// The share that a needle or a mix gives to the streak's species.
spec fn share_of(streak: Streak, cats: Int) -> Int {
  if streak.species == :cat { cats } else { 100 - cats }
}

// Whether a tick is during a streak or the next two seconds, with the mix still the same.
spec fn is_in_wake(streak: Streak, tick: Int) -> Bool {
  streak.start <= tick < streak.end + 20 and tick < streak.spell.end
}

// A chase, as README.md defines it.
pub spec fn was_chased(streak: Streak, needles: [Percent]) -> Bool {
  require needles.size == day_ticks

  truth = share_of(streak, streak.spell.mix)
  began = share_of(streak, needles[max(streak.start - 1, 0)])
  began >= truth - 15 and any tick in 0..day_ticks {
    is_in_wake(streak, tick) and share_of(streak, needles[tick]) >= max(truth, began) + 15
  }
}

spec fn is_peak(streak: Streak, needles: [Percent], peak: Int) -> Bool {
  require needles.size == day_ticks

  is_in_wake(streak, peak) and every tick in 0..day_ticks {
    if is_in_wake(streak, tick) {
      share_of(streak, needles[tick]) <= share_of(streak, needles[peak])
    }
  }
}

// A streak was chased if the needle swung its way, well past both the truth and where it had been.
pub fn Streak.chase_in(self, needles: [Percent]) -> Chase? {
  require needles.size == day_ticks

  // Nobody is said to have chased luck when the mix had really changed, or when they were right.
  claim if result is some(chase) {
    @spell.start <= chase.tick < @spell.end and (needles[chase.tick] - @spell.mix).abs() >= 15
  }

  // Every chase is noticed, and nothing else is called one.
  claim (result is not none) == was_chased(self, needles)
  claim if result is some(chase) {
    is_peak(self, needles, chase.tick) and chase.needle == needles[chase.tick]
  }

  // A needle that starts well short of the truth is catching up with it, even if it overshoots.
  pull_before = @pull_on(needles[max(@start - 1, 0)])
  if pull_before < -least_swing { return none }

  peak = @peak_in(needles)
  if @pull_on(needles[peak]) < max(pull_before, 0) + least_swing { return none }
  Chase { tick: peak, needle: needles[peak] }
}

// The tick when a needle leaned furthest the streak's way, during it or just after.
pub fn Streak.peak_in(self, needles: [Percent]) -> Tick {
  require needles.size == day_ticks
  claim is_peak(self, needles, result)

  var peak = @start
  for tick in @start..@reach() {
    if @pull_on(needles[tick]) > @pull_on(needles[peak]) { peak = tick }
  }

  peak
}
