import ./helpers { stepped }

// The mix falls from 80% to 20% at tick 100, and changes again at tick 200.
fn judged(player: [(Int, Int)], forecaster: [(Int, Int)]) -> Change {
  before = Spell { start: 0, end: 100, mix: 80 }
  after = Spell { start: 100, end: 200, mix: 20 }
  Change(before, after, stepped(player), stepped(forecaster))
}

fn verdict_if_moved_at(player: Int, forecaster: Int) -> Verdict {
  judged([(0, 80), (player, 20)], [(0, 80), (forecaster, 20)]).verdict
}

test "a reaction is timed against the forecaster's" {
  expect verdict_if_moved_at(119, 120) == :ahead
  expect verdict_if_moved_at(120, 120) == :caught
  expect verdict_if_moved_at(135, 120) == :caught
  expect verdict_if_moved_at(136, 120) == :slow
  expect verdict_if_moved_at(190, 120) == :slow
  expect verdict_if_moved_at(191, 120) == :missed
}

test "a jump from the old mix to the new is timed from whichever tick it's made on" {
  tick = each(100..191)
  change = judged([(0, 80), (tick, 20)], [(0, 80), (tick, 20)])
  expect change.player == :followed(tick, tick) and change.forecaster == :followed(tick, tick)
}

test "a change isn't missed unless the forecaster had it before the next one began" {
  expect verdict_if_moved_at(700, 191) == :excused
  expect verdict_if_moved_at(700, 200) == :excused
  expect verdict_if_moved_at(150, 200) == :ahead
}

test "a change isn't missed unless the forecaster's time left the player 2.5 s" {
  expect verdict_if_moved_at(700, 175) == :missed
  expect verdict_if_moved_at(700, 176) == :excused
  expect verdict_if_moved_at(700, 190) == :excused
  expect verdict_if_moved_at(190, 176) == :caught
}

test "the end of the day cuts a chance short as a change does" {
  (before, after) = (Spell { start: 0, end: 600, mix: 80 }, Spell { start: 600, end: 720, mix: 20 })
  verdicts = [695, 696].map(tick => {
    Change(before, after, stepped([(0, 80)]), stepped([(0, 80), (tick, 20)])).verdict
  })

  expect verdicts == [:missed, :excused]
}

test "a forecaster that was already there has detected nothing" {
  expect judged([(0, 80)], [(0, 20)]).verdict == :excused
  expect judged([(0, 80), (180, 20)], [(0, 20)]).verdict == :caught
}

test "a forecaster that was sitting on the fence has detected nothing until it really moves" {
  expect judged([(0, 80)], [(0, 51), (105, 37)]).verdict == :excused
  change = judged([(0, 80)], [(0, 51), (105, 49), (150, 36)])
  expect change.verdict == :missed and change.forecaster == :followed(150, 105)
}

test "a player who was already there is neither praised nor blamed" {
  expect judged([(0, 45)], [(0, 80), (120, 20)]).verdict == :in_place
  expect judged([(0, 52), (130, 45)], [(0, 80), (120, 20)]).verdict == :in_place
}

test "a wobble isn't a reaction" {
  change = judged([(0, 80), (110, 20), (119, 80), (150, 49)], [(0, 80), (110, 20), (119, 80)])
  expect change.player == :followed(150, 150) and change.forecaster == :stayed_behind
}

test "a needle that's exactly halfway isn't on the new side" {
  expect judged([(0, 80), (110, 50)], [(0, 80), (120, 49)]).verdict == :missed
}

test "each kind of reaction meets each kind of the forecaster's as README.md's table says" {
  traces: List<List<(Int, Int)>> = [
    [(0, 80), (150, 20)],
    [(0, 20)],
    [(0, 52), (105, 45)],
    [(0, 80)],
  ]
  expect traces.map(trace => judged(trace, trace).player)
    == [:followed(150, 150), :already_there, :drifted_over, :stayed_behind]

  // Each row is for one of the player's traces, and each column for one of the forecaster's.
  expect traces.map(player => traces.map(forecaster => judged(player, forecaster).verdict.label))
    == [
      ["Caught", "Caught", "Caught", "Ahead"],
      ["In place", "In place", "In place", "In place"],
      ["In place", "In place", "In place", "In place"],
      ["Missed", "Excused", "Excused", "Excused"],
    ]
}

test "a needle that leaves the new side within the first second wasn't already there" {
  expect judged([(0, 45), (110, 80)], [(0, 80)]).player == :already_there
  expect judged([(0, 45), (109, 80)], [(0, 80)]).player == :stayed_behind
  expect judged([(0, 45), (109, 80), (150, 30)], [(0, 80)]).player == :followed(150, 150)
}

test "a player who was over first doesn't become slow by moving nearer still" {
  forecaster: List<(Int, Int)> = [(0, 80), (110, 45)]
  expect judged([(0, 52), (103, 40)], forecaster).verdict == :in_place
  expect judged([(0, 52), (103, 40), (150, 20)], forecaster).verdict == :in_place
}

test "a player who drifts over more than 1.5 s after the forecaster, and follows later, is slow" {
  forecaster: List<(Int, Int)> = [(0, 80), (110, 45)]
  expect judged([(0, 52), (125, 40), (150, 20)], forecaster).verdict == :in_place
  expect judged([(0, 52), (126, 40), (150, 20)], forecaster).verdict == :slow
}
