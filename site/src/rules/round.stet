// One day of play: the clock, the count of the animals, and a log of both needles.
import ./forecaster { Forecast, Forecaster }
import ./storm { Storm }
import ./units { Percent, Species, day_ticks, ms_per_tick }

pub const day_ms = day_ticks * ms_per_tick

// `needles` and `forecasts` have an entry for each tick that has gone by.
pub type Round {
  pub readonly storm: Storm,
  pub readonly elapsed_ms: Int = 0,
  pub readonly needles: List<Percent> = [],
  pub readonly forecasts: List<Forecast> = [],
  pub readonly cats: Int = 0,
  pub readonly dogs: Int = 0,
  forecaster: Forecaster = Forecaster(),
}
  claim 0 <= @elapsed_ms <= day_ms
  claim @needles.size == @elapsed_ms / ms_per_tick and @forecasts.size == @needles.size
  // Every animal that has been shown is counted once, as a cat or as a dog.
  claim @cats == @storm.animals[..@needles.size].count(animal => animal == some(Species.cat))
  claim @dogs == @storm.animals[..@needles.size].count(animal => animal == some(Species.dog))
  claim @cats + @dogs == @storm.animals[..@needles.size].count(animal => animal is not none)
  // Each forecast comes from the animals that had been shown by its tick, and from nothing else.
  claim identical(@forecaster, having_seen(@storm.animals[..@needles.size]))
  claim every tick in 0..@forecasts.size {
    @forecasts[tick] == having_seen(@storm.animals[..tick + 1]).forecast()
  }

// A new forecaster that has been given just these animals, in order.
spec fn having_seen(shown: [Species?]) -> Forecaster {
  if shown.is_empty() { return Forecaster() }
  earlier = having_seen(shown[..shown.size - 1])
  if shown[shown.size - 1] is some(animal) { earlier.after(animal) } else { earlier }
}

// The forecaster can't peek. Two days that have looked alike so far get the same forecast, whatever
// their true mixes are, whatever is still to fall, and wherever their players put the needle.
pub proof fn cannot_peek(one: Round, other: Round, tick: Int) {
  require 0 <= tick < one.forecasts.size and tick < other.forecasts.size
  require one.storm.animals[..tick + 1] == other.storm.animals[..tick + 1]
  claim one.forecasts[tick] == other.forecasts[tick]
}

pub fn Round.new(take storm: Storm) -> Round { Round { storm } }

// Plays a day over again as far as `elapsed_ms`, from the log of the player's needle.
pub fn Round.replay(take storm: Storm, needles: [Percent], elapsed_ms: Int) -> Round {
  require 0 <= elapsed_ms <= day_ms and needles.size == elapsed_ms / ms_per_tick
  claim identical(result.storm, old storm) and result.needles == needles
  claim result.elapsed_ms == elapsed_ms

  var round = Round(storm)
  for needle in needles { round.advance(ms_per_tick, needle) }
  round.elapsed_ms = elapsed_ms  // It may be partway through a tick.
  round
}

// A day is fixed by its storm, its clock and the player's trace, however its frames fell.
pub proof fn is_fixed_by_trace(one: Round, other: Round) {
  require one.elapsed_ms == other.elapsed_ms
  require identical(one.storm, other.storm) and one.needles == other.needles
  claim identical(one, other)
}

pub fn Round.is_over(self) -> Bool {
  // By the evening, no animal has been left out of the count.
  claim if result {
    @cats + @dogs == @storm.animals.count(animal => animal is not none)
  }

  @elapsed_ms == day_ms
}

// Where the forecaster's needle was at each tick.
pub fn Round.forecast_trace(self) -> List<Percent> {
  claim result.size == @forecasts.size
  claim every tick in 0..result.size { result[tick] == @forecasts[tick].mix }

  @forecasts.map(forecast => forecast.mix)
}

// Plays one frame, which came `ms` after the last, with the player's needle where it is now.
pub fn Round.advance(edit self, ms: Size, needle: Percent) {
  claim identical(@storm, old @storm)

  // A slow frame slows the day down, so that no animal can fall between two frames.
  claim @elapsed_ms == min(old @elapsed_ms + min(ms, ms_per_tick), day_ms)

  // An animal is counted, and given to the forecaster, only if it was due on an earlier frame.
  claim (@needles.size - 1) * ms_per_tick <= old @elapsed_ms

  // The player's trace is never rewritten.
  claim @needles == old @needles or @needles == old @needles + [needle]

  @elapsed_ms = min(@elapsed_ms + min(ms, ms_per_tick), day_ms)
  tick = @needles.size
  if @elapsed_ms < (tick + 1) * ms_per_tick { return }

  if @storm.animals[tick] is some(animal) {
    match animal {
      :cat => @cats += 1
      :dog => @dogs += 1
    }

    @forecaster = @forecaster.after(animal)
  }

  @needles.push(needle)
  @forecasts.push(@forecaster.forecast())
}
