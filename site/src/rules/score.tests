import ./helpers { known_moves, played, stepped }
import ./storm { Storm }

test "an idle day's score has its gap, its late changes and both counts of chases" {
  score = Score(Review(played(Storm(:downpour, 1381063), stepped([(0, 50)]))))
  expect (score.error, score.forecaster_error, score.gap()) == (262, 95, 167)
  expect (score.late, score.changes) == (3, 4)
  expect (score.chases, score.forecaster_chases, score.streaks) == (0, 7, 12)
}

test "a slow change is late as well as a missed one, and no other is" {
  // The verdicts are Slow, Missed, In place, Ahead and Caught.
  score = Score(Review(played(Storm(:downpour, 1), stepped(known_moves))))
  expect (score.late, score.changes, score.chases) == (2, 5, 1)
}

test "beating the forecaster gives a negative gap" {
  storm = Storm(:downpour, 1381063)
  truth = stepped(storm.spells().map(spell => (Int(spell.start), Int(spell.mix))))
  expect Score(Review(played(storm, truth))).gap() == -95
}
