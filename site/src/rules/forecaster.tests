import ./storm { Storm }

fn forecast_after(animals: [Species]) -> Forecast {
  var forecaster = Forecaster()
  for animal in animals { forecaster = forecaster.after(animal) }
  forecaster.forecast()
}

// Reads "ccd" as two cats and a dog.
fn spelled(letters: Str) -> List<Species> {
  letters.bytes.map(letter => if letter == 'c' { Species.cat } else { Species.dog })
}

// The same model, worked out from the whole history with no running beliefs. It adds up over each
// place where the latest change might have come, and gives the chance of each mix from 0% to 100%.
fn slow_beliefs(animals: [Species]) -> List<F64> {
  var evidence: List<F64> = [1.0]  // The chance of the first n animals, for each n.
  var beliefs = List.filled_by(101, mix => if 5 <= mix <= 95 { 1.0 / 91.0 } else { 0.0 })
  for end in 1..=animals.size {
    var chances = List.filled(101, 0.0)
    for start in 0..end {
      cats = animals[start..end].count(animal => animal == :cat)
      began_here = evidence[start] * (if start == 0 { 1.0 } else { 0.02 })
      for mix in 5..=95 {
        share = F64(mix) / 100.0
        fit = share.powi(cats) * (1.0 - share).powi(end - start - cats)
        chances[mix] += began_here * 0.98.powi(end - start - 1) * fit / 91.0
      }
    }

    total = chances.sum()
    evidence.push(total)
    beliefs = chances.map(chance => chance / total)
  }

  beliefs
}

fn expect_agreement(animals: [Species]) {
  (forecast, beliefs) = (forecast_after(animals), slow_beliefs(animals))
  mean = List.filled_by(101, mix => F64(mix) * beliefs[mix]).sum()
  expect F64(forecast.mix).is_near(mean, 0.5001)

  // The range leaves out as much as it can on each side, up to a tenth. After one cat, exactly a
  // tenth is at 30% or less, so this allows for rounding.
  (under, over) = (0.1 - 1e-12, 0.1 + 1e-12)
  expect beliefs[..forecast.low].sum() < over and beliefs[..forecast.low + 1].sum() > under
  expect beliefs[forecast.high + 1..].sum() < over and beliefs[forecast.high..].sum() > under
}

test "the forecaster starts with an open mind" {
  expect forecast_after([]) == Forecast { mix: 50, low: 14, high: 86 }
}

test "one animal moves the forecaster by Bayes' rule" {
  // The mixes have a variance of 690, and 50 + 690 / 50 is 63.8.
  expect forecast_after([:cat]).mix == 64
  expect forecast_after([:dog]).mix == 36
}

test "the forecaster settles on a steady mix, and grows surer" {
  forecast = forecast_after(spelled("ccdc".repeat(15)))
  expect 70 <= forecast.mix <= 78
  expect forecast.low < 75 < forecast.high and forecast.high - forecast.low < 35
}

test "the forecaster shrugs off one odd animal, but follows a real change" {
  morning = "cdccc".repeat(12)
  expect forecast_after(spelled(morning + "d")).mix > 65
  expect forecast_after(spelled(morning + "ddcdd".repeat(3))).mix < 35
}

test "a very long run of cats doesn't close the forecaster's mind" {
  expect forecast_after(spelled("c".repeat(720) + "d".repeat(6))).mix < 25
}

test "the forecaster agrees with a slow model" (animals: List<Species>) {
  expect_agreement(animals)
}

test "the forecaster agrees with a slow model after a whole day of the heaviest rain" {
  set_time_limit(120s)
  expect_agreement(Storm(:cloudburst, 4).animals.filter_map(animal => animal))
}
