import test_tabs { css, wait }
import ./helpers { open_small, start_day }

with test_tabs

test "the welcome isn't cut off on a narrow phone" {
  tab = open_small("/")
  tab.resize(320, 568)
  expect not tab.overflows_horizontally(css(".welcome"))
}

test "a link's notice and a best leave room for the start button on a small phone" {
  tab = open_small("/?rain=cloudburst&storm=1999999")
  tab.store(:local, "bests", `{"errors":{"cloudburst":200}}`)
  (width, height) = each((320, 568), (844, 390))
  tab.resize(width, height)
  tab.reload()
  expect tab.is_visible("Your best: 20.0 points out")
  card = tab.bounding_box(css(".welcome"))
  (title, button) = (tab.bounding_box(css(".welcome h2")), tab.bounding_box("Start the day"))
  expect card.y <= title.y and button.y + button.height <= card.y + card.height
}

test "at every width, the cards hold their words and each rain's button is inside its card" {
  set_time_limit(120s)
  tab = open_small("/?rain=cloudburst&storm=1999999")
  widths = [280, 300, 320, 340, 360, 390, 480, 640, 844, 1280]
  for width in widths {
    tab.resize(width, 568)
    expect (width, tab.overflows_horizontally(css(".welcome"))) == (width, false)
    card = tab.bounding_box(css(".welcome"))
    for label in ["Drizzle", "Downpour", "Cloudburst"] {
      button = tab.bounding_box(label)
      expect card.x <= button.x and button.x + button.width <= card.x + card.width
    }
  }

  tab.click("Start the day")
  tab.click("Pause")
  for width in widths {
    tab.resize(width, 568)
    expect (width, tab.overflows_horizontally(css("dialog"))) == (width, false)
  }
}

test "a day to pick up fits a phone too, beside a link's notice and a best" {
  set_time_limit(120s)
  tab = start_day(address: "/?rain=cloudburst&storm=1999999")
  tab.store(:local, "bests", `{"errors":{"cloudburst":200}}`)
  wait(12s)
  tab.click("Pause")
  for (width, height) in [(280, 568), (320, 568), (375, 553), (360, 680), (667, 375), (844, 390)] {
    tab.resize(width, height)
    tab.reload()
    expect tab.is_visible("Cloudburst, paused at 10:00 am") and tab.count(css(".best")) == 1
    expect (width, tab.overflows_horizontally(css(".welcome"))) == (width, false)
    card = tab.bounding_box(css(".welcome"))
    for box in tab.bounding_boxes(css(".welcome h2, .welcome button, .offer small")) {
      expect (width, card.y <= box.y and box.y + box.height <= card.y + card.height)
        == (width, true)
      expect (width, card.x <= box.x and box.x + box.width <= card.x + card.width) == (width, true)
    }
  }
}
