test "a slow frame counts as a tenth of a second" {
  (quick, slow) = (Frame { last: 10.0, now: 26.5 }, Frame { last: 10.0, now: 510.0 })
  expect (quick.ms(), quick.whole_ms()) == (16.5, 16)
  expect (slow.ms(), slow.whole_ms()) == (100.0, 100)
}

test "a second's frames add up to a whole second, at any frame rate" {
  rate = each(30, 60, 144)
  frames = List.filled_by(rate, i => {
    Frame { last: F64(i * 1000) / F64(rate), now: F64((i + 1) * 1000) / F64(rate) }
  })

  expect frames.sum(frame => Int(frame.whole_ms())) == 1000
}
