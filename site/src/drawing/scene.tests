import test_tabs { BrowserTab, TestColor, css, wait }
import ../helpers { start_day }
import ../rules/storm { Seed, Storm }
import ./street { scatter }

// An animal's splash reaches a little further than it does.
const clearance = 65.0

data Glance { text: Text, colors: List<TestColor> }

// The canvas may be a frame behind the clock, so this has each animal's place on both frames.
fn poses_around(street: Street, storm: Storm, now: Int) -> List<Pose> {
  var poses = List<Pose>()
  for tick, animal in storm.animals {
    if animal is none { continue }
    poses += [now - 1, now].filter_map(time => pose_at(street, tick, F64(time - tick) / 10.0))
  }

  poses
}

// The page's text without its tallies, and some points of the canvas where no storm has an animal.
fn glance_past_animals(tab: BrowserTab, storms: [Storm], now: Int) -> Glance {
  box = tab.bounding_box(css("canvas"))
  zoom = box.height / scene_height
  street = Street { width: box.width / zoom }
  poses = storms.flat_map(storm => poses_around(street, storm, now))
  colors = List
    .filled_by(30, i => (scatter(now, i) * street.width, scatter(i, now) * scene_height))
    .filter(((x, y)) => poses.all(pose => (pose.x - x).hypot(pose.y - y) > clearance))
    .map(((x, y)) => tab.color_at(css("canvas"), x * zoom, y * zoom))

  var text = tab.texts(css("body"))[0]
  for tally in tab.texts(css(".tally")) { text = text.replace(tally, "") }
  Glance { text, colors }
}

fn glances_through_day(seed: Seed, storms: [Storm]) -> List<Glance> {
  tab = start_day(address: "/?rain=drizzle&storm={seed}")
  var glances = List<Glance>()
  for now in 20..=day_ticks by 20 {
    wait(2s)
    glances.push(glance_past_animals(tab, storms, now))
  }

  tab.close()
  glances
}

// app.stet's claim hides the mix. This also catches a hint taken from the animals still to fall.
test "two days look just alike, but for their animals and their tallies" with test_tabs {
  set_time_limit(300s)
  storms = [Storm(:drizzle, 1), Storm(:drizzle, 2)]
  (one, other) = (glances_through_day(1, storms), glances_through_day(2, storms))
  for i, glance in one { expect glance == other[i] }

  // Two blank canvases would look alike too.
  expect Set.of(one.flat_map(glance => glance.colors)).size > 100
}
