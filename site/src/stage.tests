import test_tabs { BrowserTab, css, wait }
import ./helpers { carry_on, give_up, open_small, pause_after, species_seen, start_day }
import ./rules/storm { Storm }
import ./rules/units { Species, day_ticks }

with test_tabs

test "each animal is on the canvas by the time it's counted, and looks like what it's counted as" {
  set_time_limit(120s)
  tab = start_day(address: "/?rain=downpour&storm=1")
  box = tab.bounding_box(css("canvas"))
  var counted = List<Species?>(), drawn = List<Species?>()
  for tick in 0..30 {
    before = tab.texts(css(".tally"))
    wait(100ms)
    after = tab.texts(css(".tally"))
    if after[0] != before[0] { counted.push(:dog) }
    if after[1] != before[1] { counted.push(:cat) }
    if after != before { drawn.push(species_seen(tab, css("canvas"), box, tick, 1)) }
  }

  expect counted == [:dog, :cat, :cat, :cat, :cat, :dog, :cat, :cat, :cat, :cat, :dog]
  expect drawn == counted
}

// Plays these ticks. Each animal has to be on the canvas as it's counted. Reading pixels is slow,
// so only those of every tenth tick are looked for again, a second into their fall.
fn watch(tab: BrowserTab, animals: [Species?], from: Int, to: Int) {
  box = tab.bounding_box(css("canvas"))
  for now in from + 1..=to {
    wait(100ms)
    fallen = animals[..min(now, day_ticks)]
    expect tab.texts(css(".tally strong"))
      == [Species.dog, :cat].map(species => "{fallen.count(animal => animal == species)}")

    ticks: List<Int> = if now % 10 == 0 { [now - 1, now - 10] } else { [now - 1] }
    for tick in ticks {
      if tick < day_ticks and animals[tick] is not none {
        expect (tick, species_seen(tab, css("canvas"), box, tick, now - tick))
          == (tick, animals[tick])
      }
    }
  }
}

test "all day long, and after a pause, every animal that's counted is seen" {
  set_time_limit(400s)
  animals = Storm(:cloudburst, 4).animals
  expect animals[day_ticks - 1] is not none  // This one is still falling once the day is over.

  tab = start_day(address: "/?rain=cloudburst&storm=4")
  watch(tab, animals, 0, 300)
  tab.click("Pause")
  wait(2s)
  tab.click("Carry on")
  watch(tab, animals, 300, day_ticks + 10)
}

test "the animals are seen on a wide, sharp screen with reduced motion, after a day was given up" {
  set_time_limit(180s)
  tab = open_small("/")
  tab.set_reduced_motion(true)
  tab.visit("/?rain=cloudburst&storm=2")
  for button in ["Drizzle", "Start the day", "Pause"] {
    tab.click(button)
    wait(200ms)
  }

  give_up(tab)
  wait(200ms)
  tab.click("Cloudburst")
  wait(200ms)
  tab.resize(900, 500, pixel_ratio: 2.0)
  tab.click("Start the day")
  watch(tab, Storm(:cloudburst, 2).animals, 0, 50)
}

test "the window and its controls fit the screen with no scrolling" {
  tab = start_day()
  for (width, height) in [(320, 568), (844, 390), (1280, 800)] {
    tab.resize(width, height)
    controls = tab.bounding_box(css(".controls"))
    expect controls.y + controls.height <= F64(height)
    expect not tab.overflows_horizontally(css("html"))
  }
}

test "random clicks and keys break nothing" {
  set_time_limit(180s)
  open_small("/").run_random_steps(40)
}

test "a day that's picked up has its own animals in the window, even before it carries on" {
  set_time_limit(180s)
  animals = Storm(:cloudburst, 4).animals
  tab = start_day(address: "/?rain=cloudburst&storm=4")
  wait(5s)
  tab.click("Pause")
  tab.visit("/")
  wait(200ms)
  tab.click("Pick up your day")
  wait(200ms)
  box = tab.bounding_box(css("canvas"))
  for tick in 40..50 {
    if animals[tick] is not none {
      expect (tick, species_seen(tab, css("canvas"), box, tick, 50 - tick)) == (tick, animals[tick])
    }
  }

  tab.click("Carry on")
  watch(tab, animals, 50, 70)
}

test "a paused window isn't drawn again for a new size until the day carries on" {
  tab = pause_after(1s)
  wait(200ms)
  narrow = tab.attribute(css("canvas"), "width")
  tab.resize(600, 480)
  wait(200ms)
  expect tab.attribute(css("canvas"), "width") == narrow
  carry_on(tab, 200ms)
  expect tab.attribute(css("canvas"), "width") != narrow
}
