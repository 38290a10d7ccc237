fn forecast_after(animals: [Species]) -> Forecast {
  var forecaster = Forecaster()
  for animal in animals { forecaster = forecaster.after(animal) }
  forecaster.forecast()
}

// Reads "ccd" as two cats and a dog.
fn spelled(letters: Str) -> List<Species> {
  letters.bytes.map(letter => if letter == 'c' { Species.cat } else { Species.dog })
}

// The same model, worked out from the whole history with no running beliefs. It adds up over each
// place where the latest change might have come.
fn slow_mean(animals: [Species]) -> F64 {
  var evidence: List<F64> = [1.0]  // The chance of the first n animals, for each n.
  var mean = 50.0
  for end in 1..=animals.size {
    var total = 0.0, weighted = 0.0
    for start in 0..end {
      cats = animals[start..end].count(animal => animal == :cat)
      began_here = evidence[start] * (if start == 0 { 1.0 } else { 0.02 })
      for mix in 5..=95 {
        share = F64(mix) / 100.0
        fit = share.powi(cats) * (1.0 - share).powi(end - start - cats)
        chance = began_here * 0.98.powi(end - start - 1) * fit / 91.0
        total += chance
        weighted += chance * F64(mix)
      }
    }

    evidence.push(total)
    mean = weighted / total
  }

  mean
}

test "it starts with an open mind" {
  expect forecast_after([]) == Forecast { mix: 50, low: 14, high: 86 }
}

test "one animal moves it by Bayes' rule" {
  // The mixes have a variance of 690, and 50 + 690 / 50 is 63.8.
  expect forecast_after([:cat]).mix == 64
  expect forecast_after([:dog]).mix == 36
}

test "it settles on a steady mix, and grows surer" {
  forecast = forecast_after(spelled("ccdc".repeat(15)))
  expect 70 <= forecast.mix <= 78
  expect forecast.low < 75 < forecast.high and forecast.high - forecast.low < 35
}

test "it shrugs off one odd animal, but follows a real change" {
  morning = "cdccc".repeat(12)
  expect forecast_after(spelled(morning + "d")).mix > 65
  expect forecast_after(spelled(morning + "ddcdd".repeat(3))).mix < 35
}

test "a very long run of cats doesn't close its mind" {
  expect forecast_after(spelled("c".repeat(720) + "d".repeat(6))).mix < 25
}

test "it agrees with a slow model" (animals: List<Species>) {
  expect F64(forecast_after(animals).mix).is_near(slow_mean(animals), 0.5001)
}
