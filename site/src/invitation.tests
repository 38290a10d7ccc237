import test_tabs { css, wait }
import ./helpers { link_notice, open_small }
import ./rules/storm { Storm }

const greeting = "You’ve been sent storm no. 42. {link_notice}"

test "a link that's cut short or mistyped is ignored" {
  expect Invitation.read("drizzle", "42") == Invitation { rain: :drizzle, seed: 42 }
  expect Invitation.read("drizzle", none) is none and Invitation.read(none, "42") is none
  expect Invitation.read("hail", "42") is none
  expect Invitation.read("drizzle", each("", "-1", "2000000", "4x")) is none
}

test "a link plays its own storm, and the tallies count that storm's animals" with test_tabs {
  tab = open_small("/?rain=cloudburst&storm=42")
  expect tab.texts(css(".outlook")) == [greeting]
  tab.click("Start the day")
  wait(8s)
  shown = Storm(:cloudburst, 42).animals[..80].filter_map(animal => animal)
  cats = shown.count(animal => animal == :cat)
  expect cats * 2 != shown.size
  expect tab.texts(css(".tally")) == ["{shown.size - cats} dogs", "{cats} cats"]
}

test "choosing other weather sets the link aside" with test_tabs {
  tab = open_small("/?rain=cloudburst&storm=42")
  tab.click("Drizzle")
  expect tab.texts(css(".outlook")) == ["Long spells, and big changes."]
  tab.click("Cloudburst")
  expect tab.texts(css(".outlook")) == [greeting]
}
