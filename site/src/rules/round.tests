import ./helpers { played, stepped, storm_of }
import ./storm { Rain, Seed }

test "an animal is counted when its tick ends, and only then" {
  var round = Round(storm_of([(0, 50)], "cd.c"))
  round.advance(99, 10)
  expect (round.cats, round.dogs, round.needles.size) == (0, 0, 0)
  round.advance(1, 20)
  round.advance(0, 30)
  expect (round.cats, round.dogs) == (1, 0)
  for _ in 0..3 { round.advance(100, 40) }
  expect (round.cats, round.dogs) == (2, 1)
  expect round.needles == [20, 40, 40, 40]
  expect round.forecasts[..3].map(forecast => forecast.mix) == [64, 50, 50]
}

test "a frame that comes a minute late skips no animal" {
  var round = Round(storm_of([(0, 50)], "cccc"))
  round.advance(60_000, 50)
  expect (round.elapsed_ms, round.cats) == (100, 1)
}

test "nothing changes once the day is over" {
  var round = played(storm_of([(0, 50)], "cdd".repeat(240)), stepped([(0, 50)]))
  round.advance(100, 0)
  expect round.is_over()
  expect (round.cats, round.dogs, round.needles.size) == (240, 480, 720)
}

test "the frame rate makes no difference to the count or the forecasts" {
  storm = Storm(:cloudburst, 3)
  frame_ms = each(7, 16, 33, 250)
  var round = Round(storm)
  while not round.is_over() { round.advance(frame_ms, 50) }
  expect round == played(storm, stepped([(0, 50)]))
}

test "two days get the same forecasts until their animals differ" {
  one = played(storm_of([(0, 90)], "ccdc.dccc"), stepped([(0, 100)]))
  other = played(storm_of([(0, 10), (3, 60)], "ccdc.dddd"), stepped([(0, 0)]))
  expect one.forecasts[..6] == other.forecasts[..6]
  expect one.forecasts[6].mix > other.forecasts[6].mix
}
