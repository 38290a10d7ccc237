type Gap = Int where -1000 <= it <= 1000

test "the scale holds zero and every gap, with no more than nine lines" (gaps: List<Gap>) {
  scale = Scale(gaps.map(gap => DayGap { number: 1, gap }))
  expect scale.low < 0 < scale.high and gaps.all(gap => scale.low <= gap <= scale.high)
  expect (scale.high - scale.low) / scale.step <= 8
}
