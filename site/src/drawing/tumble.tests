import ../rules/units { day_ticks }

fn each_street() -> Street {
  Street { width: each(280.0, 400.0, 699.0, 700.0, 1100.0, 2400.0) }
}

test "every animal is wholly in view from its tick until a second later" {
  street = each_street()
  margin = max(street.curtain_width(), frame_width)
  for tick in 0..day_ticks {
    for age in [0.0, 1.0] {
      pose = pose_at(street, tick, age) else panic("it's out of sight")
      expect pose.motion == :falling and pose.y - animal_radius >= frame_width
      expect margin <= pose.x - animal_radius and pose.x + animal_radius <= street.width - margin
    }
  }
}

test "no animal falls hidden behind another" {
  street = each_street()
  for tick in 0..day_ticks {
    for ticks_later in 1..=4 {
      one = pose_at(street, tick, 0.5) else panic("it's out of sight")
      age = 0.5 - F64(ticks_later) / 10.0
      other = pose_at(street, tick + ticks_later, age) else panic("it's out of sight")
      expect (one.x - other.x).hypot(one.y - other.y) > animal_radius
    }
  }
}

test "every animal slides into the gutter and floats away, with no jump" {
  street = each_street()
  for tick in 0..40 {
    var last = pose_at(street, tick, 0.0) else panic("it's out of sight")
    var age = 0.0
    while pose_at(street, tick, age) is some(pose) {
      expect (pose.x - last.x).hypot(pose.y - last.y) < 6.0 and pose.y <= gutter_y and age < 15.0
      last = pose
      age += 0.02
    }

    expect last.motion is :floating(_)
  }
}
