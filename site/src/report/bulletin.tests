import ../rules/helpers { storm_of }

fn headline_for(morning: Int, evening: Int) -> Text {
  headline(storm_of([(0, morning), (200, 5), (500, evening)], ""))
}

test "the headline goes by the first mix and the last" {
  expect headline_for(65, 35) == "Cats at first, turning to dogs by evening"
  expect headline_for(40, 90) == "Mixed at first, turning to cats by evening"
  expect headline_for(10, 60) == "Dogs at first, turning mixed by evening"
  expect headline_for(10, 35) == "Dogs at first, and dogs again by evening"
}

test "the smaller error wins" {
  said = [95, 100, 212].map(player => outcome(Errors { player, forecaster: 100, idle: 250 }))
  expect said == [
    "You beat the forecaster by 0.5 points.",
    "You tied with the forecaster.",
    "The forecaster beat you by 11.2 points.",
  ]
}
