test "the clock runs from 8 to 8" {
  expect [0, 239, 240, 305, 720].map(tick => time_of_day(tick))
    == ["8:00 am", "11:59 am", "12:00 pm", "1:05 pm", "8:00 pm"]
}
