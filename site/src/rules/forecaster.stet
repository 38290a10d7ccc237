// The statistical forecaster, which is a Bayesian filter. It holds a belief in each possible mix,
// and revises them all at each animal. It's never given a storm, only one animal at a time.
import ./units { Percent, Species }

// It considers the mixes 5%, 6% and so on up to 95%.
const lowest_mix = 5
const mix_count = 91

// It expects the mix to be drawn afresh about once in 50 animals, however hard it's raining.
const change_chance = 0.02

// `mix` is its best guess, and it's at least 80% sure that the truth is from `low` to `high`.
pub data Forecast { mix: Percent, low: Percent, high: Percent }

pub type Forecaster { beliefs: List<F64> }

pub fn Forecaster.new() -> Forecaster {
  Forecaster { beliefs: List.filled(mix_count, 1.0 / F64(mix_count)) }
}

// The forecaster as it is once it has seen one more animal.
pub fn Forecaster.after(self, animal: Species) -> Forecaster {
  weights = List.filled_by(mix_count, i => {
    prior = (1.0 - change_chance) * @beliefs[i] + change_chance / F64(mix_count)
    prior * chance_of(animal, lowest_mix + i)
  })

  total = weights.sum()
  Forecaster { beliefs: weights.map(weight => weight / total) }
}

pub fn Forecaster.forecast(self) -> Forecast {
  Forecast { mix: @mean(), low: @quantile(0.1), high: @quantile(0.9) }
}

fn chance_of(animal: Species, mix: Int) -> F64 {
  F64(if animal == :cat { mix } else { 100 - mix }) / 100.0
}

fn Forecaster.mean(self) -> Percent {
  var mean = 0.0
  for i, belief in @beliefs { mean += belief * F64(lowest_mix + i) }
  mean.round().to_int_clamped(0, 100)
}

// The lowest mix that has this share of the belief at or below it.
fn Forecaster.quantile(self, share: F64) -> Percent {
  var total = 0.0
  for i, belief in @beliefs {
    total += belief
    if total >= share { return lowest_mix + i }
  }

  panic("the beliefs don't add up to 1")
}
