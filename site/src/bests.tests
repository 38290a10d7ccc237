import test_tabs { css, wait }
import ./helpers { finish_day, finish_known_day, open_small, start_day }

with test_tabs

test "a better day replaces the best for its own rain, and a worse one doesn't" {
  set_time_limit(180s)
  (before, after, is_better) = each((195, "19.4", true), (120, "12.0", false))
  earlier = open_small("/")
  earlier.store(:local, "bests", "\{\"errors\":\{\"downpour\":{before}}}")
  earlier.close()

  tab = finish_known_day()
  expect tab.is_visible("New best") == is_better
  tab.visit("/")
  expect tab.texts(css(".best")) == ["Your best: {after} points out"]
  tab.click("Drizzle")
  expect tab.count(css(".best")) == 0
}

test "the first day is kept, even over something that can't be read" {
  set_time_limit(180s)
  earlier = open_small("/")
  earlier.store(:local, "bests", "raining")
  earlier.close()

  tab = finish_known_day()
  expect not tab.is_visible("New best")
  tab.reload()
  expect tab.texts(css(".best")) == ["Your best: 19.4 points out"]
}

test "a day of drizzle is kept as the best in drizzle, and leaves the downpour's alone" {
  set_time_limit(180s)
  earlier = open_small("/")
  earlier.store(:local, "bests", `{"errors":{"downpour":900}}`)
  earlier.close()

  tab = start_day(address: "/?rain=drizzle&storm=1")
  wait(75s)
  error = tab.texts(css(".figures .player"))[0]
  tab.click("Change the rain")
  expect tab.texts(css(".best")) == ["Your best: {error} out"]
  tab.click("Downpour")
  expect tab.texts(css(".best")) == ["Your best: 90.0 points out"]
}

test "a day is kept as soon as it's over, while the sky is still clearing" {
  set_time_limit(180s)
  tab = start_day(address: "/?rain=downpour&storm=1")
  wait(72s)
  expect tab.texts(css(".time-left")) == ["0 s left"]
  tab.reload()
  expect tab.texts(css(".best")) == ["Your best: 31.0 points out"]
}

// Left at 50%, the needle is 16.6 points out in this storm.
const link = "/?rain=cloudburst&storm=1206139"

test "a storm from a link doesn't lower a best, or create one" {
  set_time_limit(180s)
  has_best = each(true, false)
  earlier = open_small("/")
  if has_best {
    earlier.store(:local, "bests", `{"errors":{"cloudburst":200}}`)
  }

  earlier.close()

  tab = finish_day(link)
  expect tab.texts(css(".figures .player")) == ["16.6 points"]
  expect not tab.is_visible("New best")
  tab.reload()
  expect tab.texts(css(".best")) == if has_best { ["Your best: 20.0 points out"] } else { [] }
}
