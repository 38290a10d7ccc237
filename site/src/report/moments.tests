import test_tabs { css }
import ../helpers { errors, finish_day, finish_day_chasing_dogs, finish_known_day }
import ../rules/helpers as rule_helpers { stepped }
import ../rules/storm { Spell }

test "each change and each chase is listed with its figures" with test_tabs {
  set_time_limit(180s)
  tab = finish_known_day()
  tab.resize(1280, 800)
  expect tab.texts(css(".changes tbody tr")) == [
    "1 9:52 am 75% → 15% 4.8 s 1.1 s Slow",
    "2 1:00 pm 15% → 80% Not in time 0.5 s Missed",
    "3 3:22 pm 80% → 20% Already there 1.2 s In place",
    "4 4:53 pm 20% → 90% 0.3 s 1.4 s Ahead",
    "5 6:16 pm 90% → 25% 1.4 s 0.7 s Caught",
  ]
  expect tab.texts(css(".chases p")) == [
    "3 dogs in a row, at 9:33 am. The mix held at 75% cats, but you swung to 45%. "
      + "The forecaster got as far as 52%.",
  ]
}

test "a chase of dogs is reported, though a streak of cats came right after" with test_tabs {
  set_time_limit(180s)
  tab = finish_day_chasing_dogs()
  expect errors(tab)[0] == "20.3 points"
  expect tab.texts(css(".figures div"))[3]
    == "Lucky streaks chased 1 of 6 The forecaster chased 2 Runs that only looked like a change"
  [chase] = tab.texts(css(".chases p")) else panic("there's one chase, and no praise")
  expect chase.starts_with(
    "4 dogs in a row, at 12:06 pm. The mix held at 50% cats, but you swung to 20%."
  )
}

test "a needle that's never touched isn't praised for a steady hand" with test_tabs {
  set_time_limit(180s)
  tab = finish_day("/?rain=cloudburst&storm=1305033")
  expect tab.texts(css(".chases p")) == ["You didn’t chase a single lucky streak."]
}

test "a player who followed a change and chased nothing has a steady hand" with test_tabs {
  set_time_limit(180s)
  tab = finish_day("/?rain=downpour&storm=1", moves: [(0, 75), (160, 15)])
  expect tab.texts(css(".chases p")) == ["A steady hand. You didn’t chase a single lucky streak."]
}

test "a change that left too little time is excused, and the note says why" with test_tabs {
  set_time_limit(180s)
  tab = finish_day("/?rain=cloudburst&storm=1305033")
  tab.resize(1280, 800)
  expect tab.texts(css(".changes tbody tr"))[3] == "4 2:39 pm 40% → 10% Not in time 3.3 s Excused"
  expect errors(tab)[0] == "28.0 points"
  expect tab.texts(css(".figures div"))[2]
    == "Changes followed 0 of 7 3 missed, 3 in place, 1 excused"
  expect tab.texts(css(".figures div"))[3]
    == "Lucky streaks chased 0 of 19 The forecaster chased 5 Runs that only looked like a change"
  expect tab.has_text(
    css(".footnote"),
    "at least 2.5 s before the next change or the end of the day",
  )
}

test "a broken run isn't said to be in a row" {
  spell = Spell { start: 0, end: 100, mix: 15 }
  expect run_text(Streak { spell, start: 0, end: 20, species: :cat, alike: 4, size: 7 })
    == "4 cats out of 7"
}

test "a needle that only drifted over is given no time" {
  expect response_text(:drifted_over, Shift { start: 100, end: 200, from: 80, to: 20 })
    == "Drifted over"
}

test "a needle that drifted over in time, and went further later, is said to have done both" {
  (before, after) = (Spell { start: 0, end: 100, mix: 80 }, Spell { start: 100, end: 200, mix: 20 })
  player = stepped([(0, 52), (103, 40), (150, 20)])
  row = row_for(Change(before, after, player, stepped([(0, 80), (110, 45)])), 0)
  expect (row.you, row.forecaster, row.verdict) == ("Drifted over, then 5.0 s", "1.0 s", :in_place)
}
