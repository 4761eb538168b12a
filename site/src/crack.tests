import ./gelatin { Layer }

fn filled(drops: Size) -> Crack {
  var crack = Crack.at_needle(200.0)
  crack.cargo = Cargo.mixed(drops)
  crack
}

fn grow_until_stuck(edit crack: Crack, gelatin: Gelatin) {
  while crack.grow(:head, gelatin) is :grew(_) and not crack.has_elbow() {}
}

test "a crack grows until its syrup is spread too thin, so more syrup goes further" {
  var small = filled(10), large = filled(80)
  grow_until_stuck(edit small, Gelatin {})
  grow_until_stuck(edit large, Gelatin {})

  // An upright head gets 16 of the 100 that it needs for free. At 20 mm, the small crack's pressure
  // of 67 and lift of 13 fall short. At 110 mm, the large one's pressure and lift are 41.6 each.
  expect small.length() == 20.0
  expect large.length() == 110.0
  expect large.point(:head).x.is_near(200.0, 5.0)
}

test "pinching the tail of a stuck crack lets its head go on" {
  var crack = filled(80)
  grow_until_stuck(edit crack, Gelatin {})
  expect crack.drive(:tail) == 0.0
  expect crack.pinch(:tail)?.point == xy(200.0, needle_height)
  expect crack.grow(:head, Gelatin {}) is :grew(_)
}

test "a crack that meets a stiff layer turns an elbow, which splits off and still touches it" {
  var crack = filled(40)
  grow_until_stuck(edit crack, Gelatin { layers: [Layer { left: 0.0, right: 400.0, y: 60.0 }] })
  expect crack.has_elbow() and crack.point(:head).y.is_near(51.5, 0.5)
  sheet = crack.split_off_head()
  expect crack.touches(sheet) and not crack.touches(Crack.at_needle(205.0))
}

test "an end touches any part of another crack from 2.4 mm away, but not from 2.6" {
  var long = filled(80)
  grow_until_stuck(edit long, Gelatin {})
  beside = long.path[each(0, 55, 110)]
  gap = each(-2.6, -2.4, 2.4, 2.6)
  far_end = beside + xy(gap + 1.0.copysign(gap), 0.0)
  path: List<Vector> = [beside + xy(gap, 0.0), far_end]
  short = Crack { path: if each(true, false) { path } else { path.reversed() } }
  expect short.touches(long) == (gap.abs() < 2.5)
}

// The drives at the tail and the head of a straight crack that's 36 mm long, to the nearest unit.
fn drives(drops: Size, heading: Vector) -> List<Int> {
  path = List.filled_by(37, i => xy(200.0, 100.0) + heading * F64(i))
  crack = Crack { path, cargo: Cargo.mixed(drops) }
  End.all.map(end => crack.drive(end).round().to_int_clamped())
}

// The pressure is 100 for 36 drops, and 260 at most. Standing upright moves up to 34 of it upward.
test drives {
  36, xy(1.0, 0.0)  => [100, 100]
  36, up            => [66, 134]
  36, xy(0.0, -1.0) => [134, 66]
  9, up             => [0, 50]
  0, up             => [0, 0]
  360, xy(1.0, 0.0) => [260, 260]
}

// A crack that runs from `start` by whole millimeters, along each of `legs` in turn.
pub fn crack_along(start: Vector, legs: [(Vector, Int)], drops: Size) -> Crack {
  var path: List<Vector> = [start]
  for (heading, steps) in legs {
    for _ in 0..steps { path.push(path[path.size - 1] + heading) }
  }

  Crack { path, cargo: Cargo.mixed(drops) }
}
