import ./changes { Verdict }
import ./helpers { played, stepped, storm_of }
import ./storm { Rain }

// Cats until noon, dogs until 4, and then cats by the mix, though only dogs happen to fall.
fn review_of(moves: [(Int, Int)]) -> Review {
  storm = storm_of([(0, 90), (240, 20), (480, 90)], "c.".repeat(120) + "d.".repeat(240))
  Review(played(storm, stepped(moves)))
}

fn verdicts(review: Review) -> List<Verdict> { review.changes.map(change => change.verdict) }

test "a change that the animals showed can be missed" {
  expect verdicts(review_of([(0, 90)])) == [:missed, :in_place]
}

test "a change that the animals never showed can't be missed" {
  expect verdicts(review_of([(0, 90), (300, 20)])) == [:slow, :excused]
}

test "the error is the average distance from the truth" {
  errors = review_of([(0, 90), (300, 20)]).errors
  expect errors.player == 292             // It's 70 points out for 300 of the 720 ticks.
  expect errors.idle == 367               // It's 40, 30 and 40 points out.
  expect 330 <= errors.forecaster <= 345  // Near 93% and then 7%, it's about 3, 13 and 83 out.
  expect review_of([(0, 90), (240, 20), (480, 90)]).errors.player == 0
}

test "ranks run from the idle needle to the forecaster" {
  ranks = [99, 100, 160, 161, 220, 221, 299, 300].map(player => {
    Errors { player, forecaster: 100, idle: 300 }.rank()
  })

  expect ranks
    == [:chief, :barometer, :barometer, :watcher, :watcher, :weathercock, :weathercock, :seaweed]
}

test "the forecaster is a worthy rival in every kind of rain" {
  set_time_limit(120s)
  rain = each(Rain.drizzle, Rain.downpour, Rain.cloudburst)
  reviews = List.filled_by(30, seed => idle_review(rain, seed))
  changes = reviews.flat_map(review => review.changes)
  detected = changes.count(change => change.forecaster is :followed(_, _))
  expect detected * 4 >= changes.size * 3
  expect reviews.sum(review => review.errors.forecaster) * 5
    <= reviews.sum(review => review.errors.idle) * 3
}

fn idle_review(rain: Rain, seed: Int) -> Review {
  Review(played(Storm(rain, seed), stepped([(0, 50)])))
}

fn idle_change_at(rain: Rain, seed: Int, tick: Int) -> Change {
  review = idle_review(rain, seed)
  review.changes.first_where(change => change.shift.start == tick) else panic("there's one then")
}

test "the first animal of a new mix is part of the forecaster's reaction to it" {
  // From 65% to 90%. The forecaster was at 78%, and a dog took it to 73%. It later held 80% for a
  // second, but never 85%, so it made no clear move.
  change = idle_change_at(:cloudburst, 296, 237)
  expect change.forecaster == :drifted_over and change.verdict == :excused

  // From 10% to 35%. The forecaster was at 17%, and a cat took it to 27%.
  expect idle_change_at(:cloudburst, 2, 633).forecaster == :followed(633, 633)
}

test "a change that left 2.4 s after the forecaster's time is excused" {
  review = idle_review(:cloudburst, 1990126)
  change = review.changes[2]
  expect (change.shift.start, change.shift.end) == (309, 309 + 28 + 24)  // It's at 1:09 pm.
  expect change.forecaster is :followed(337, _) and change.verdict == :excused
  expect [0, 4, 6].all(i => review.changes[i].verdict == :missed)
}

test "a change that left exactly 2.5 s after the forecaster's time is missed" {
  review = idle_review(:cloudburst, 1206139)
  change = review.changes[1]
  expect (change.shift.start, change.shift.end) == (223, 223 + 19 + 25)  // It's at 11:43 am.
  expect change.forecaster is :followed(242, _) and change.verdict == :missed
  expect verdicts(review).sorted_by(verdict => Int(verdict))
    == [:missed, :missed, :missed, :missed, :in_place, :in_place, :in_place]
}

test "copying the forecaster half a second late is excused if the next change cuts it short" {
  // The forecaster needs 3.3 s for the change at 2:39 pm, and the next comes 1.3 s after that.
  storm = Storm(:cloudburst, 1305033)
  forecasts = played(storm, stepped([(0, 50)])).forecast_trace()
  late = List.filled_by(day_ticks, tick => forecasts[max(tick - 5, 0)])
  change = Review(played(storm, late)).changes[3]
  expect (change.shift.start, change.shift.end) == (399, 445)
  expect change.forecaster is :followed(432, _) and change.player == :stayed_behind
  expect change.verdict == :excused
}

test "a player who copies the forecaster up to 1.5 s late is never slow or missed" {
  set_time_limit(120s)
  for seed in 0..40 {
    round = played(Storm(:cloudburst, seed), stepped([(0, 50)]))
    (spells, forecasts) = (round.storm.spells(), round.forecast_trace())
    for delay in 0..=15 {
      late = List.filled_by(day_ticks, tick => forecasts[max(tick - delay, 0)])
      for i in 1..spells.size {
        expect Change(spells[i - 1], spells[i], late, forecasts).verdict is not (:slow | :missed)
      }
    }
  }
}

test "the forecaster's chases are counted apart from the player's" {
  review = idle_review(:downpour, 1381063)
  expect (review.player_chases(), review.forecaster_chases(), review.temptations.size) == (0, 7, 12)

  // A player who copies its needle has chased just what it did.
  copied = Review(played(review.round.storm, review.round.forecast_trace()))
  expect (copied.player_chases(), copied.forecaster_chases()) == (7, 7)
}
