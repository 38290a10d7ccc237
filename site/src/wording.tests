test "the clock runs from 8 to 8" {
  expect [0, 239, 240, 305, 720].map(tick => time_of_day(tick))
    == ["8:00 am", "11:59 am", "12:00 pm", "1:05 pm", "8:00 pm"]
}

test "a negative figure has a minus sign, and zero has none" {
  expect [-167, -5, 0, 5].map(count => tenths(count)) == ["−16.7", "−0.5", "0.0", "0.5"]
}
