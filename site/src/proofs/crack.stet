// Lemmas about the lengths along a crack, which allow for rounding.
part of crack

proof fn normalizing_changes_little(step: Vector) {
  require is_unit(step, 1e-9)
  claim step.normalize() is some(heading) and is_unit(heading, 1e-13) and is_close(heading, step)
}

proof fn openings_are_steps(tip: Tip, spot: Spot) {
  require is_clear_of_walls(tip.point), tip.point.y <= 240.0, is_unit(tip.heading, 1e-13)
  claim every turn in -sharpest_turn..sharpest_turn + 1 {
    if opening(tip, spot, turn) is some(other) {
      is_unit(other.to - tip.point, 1e-10) and (other.to - tip.point).dot(tip.heading) >= -1e-9
    }
  } by {
    steps_a_millimeter_forward(tip, turn)
  }
}

proof fn a_step_is_short(from: Vector, to: Vector) {
  require is_clear_of_walls(from), from.y < 240.0, is_clear_of_walls(to), is_unit(to - from, 1e-10)
  claim are_a_step_apart(from, to) and to.y <= 241.1

  prove to.y <= 241.1
  prove (to.x - from.x).abs() <= 1.001 and (to.y - from.y).abs() <= 1.001
}

spec fn is_in_block(point: Vector) -> Bool { 0.0 <= point.x <= 400.0 and 0.0 <= point.y <= 250.0 }

spec fn is_within(from: Vector, to: Vector, reach: F64) -> Bool {
  (to - from).length_squared() <= reach * reach
}

// A point that's near any part of a crack is near its middle, so `passes_near` misses nothing by
// testing that first.
proof fn near_the_path_is_near_the_middle(crack: Crack, at: Int, point: Vector) {
  require 0 <= at < crack.path.size, is_in_block(point), (point - crack.path[at]).length() < 2.5
  claim (point - crack.middle()).length() < crack.length() / 2.0 + 4.0

  spec middle = crack.path.size / 2
  if crack.path.size <= 1000 {
    spec reach = reach_of((at - middle).abs())
    path_stays_within_reach(crack, middle, at)
    short_is_within(crack.path[at], point)
    reaches_add(crack.middle(), crack.path[at], point, reach, 2.6, reach + 2.7)
    within_is_short(crack.middle(), point, reach + 2.7)
  } else {
    prove is_within(crack.middle(), point, 480.0)
    within_is_short(crack.middle(), point, 480.0)
  }
}

// How far apart two points can be, if they're so many steps apart along a path.
spec fn reach_of(steps: Int) -> F64 {
  require 0 <= steps <= 500

  0.5 + 1.0002 * F64(steps)
}

proof fn path_stays_within_reach(crack: Crack, from: Int, to: Int) {
  require 0 <= from < crack.path.size, 0 <= to < crack.path.size, (to - from).abs() <= 500
  decreases (to - from).abs()
  claim is_within(crack.path[from], crack.path[to], reach_of((to - from).abs()))

  if to != from {
    spec nearer = if to > from { to - 1 } else { to + 1 }
    spec steps = (to - from).abs()
    path_stays_within_reach(crack, from, nearer)
    prove is_unit(crack.path[to] - crack.path[nearer], 1e-9)
    reaches_add(
      crack.path[from],
      crack.path[nearer],
      crack.path[to],
      reach_of(steps - 1),
      1.00001,
      reach_of(steps),
    )
  }
}

// The triangle inequality.
proof fn reaches_add(a: Vector, b: Vector, c: Vector, far: F64, near: F64, total: F64) {
  require is_in_block(a), is_in_block(b), is_in_block(c)
  require 0.5 <= far <= 600.0, 1.0 <= near <= 3.0, far + near + 1e-4 <= total <= 700.0
  require is_within(a, b, far), is_within(b, c, near)
  claim is_within(a, c, total)

  dot_is_bounded(b - a, c - b, far, near)
}

// The Cauchy-Schwarz inequality.
proof fn dot_is_bounded(u: Vector, v: Vector, far: F64, near: F64) {
  require u.x.abs() <= 401.0, u.y.abs() <= 401.0, v.x.abs() <= 401.0, v.y.abs() <= 401.0
  require 0.5 <= far <= 600.0, 1.0 <= near <= 3.0
  require u.length_squared() <= far * far, v.length_squared() <= near * near
  claim u.dot(v) <= far * near + 1e-5

  prove v.x.abs() <= 3.1 and v.y.abs() <= 3.1
  prove (u * near - v * far).length_squared() >= 0.0
  prove near * near * u.length_squared() <= near * near * (far * far) + 1e-8
  prove far * far * v.length_squared() <= far * far * (near * near) + 1e-8
  prove 2.0 * far * near * u.dot(v) <= 2.0 * far * near * (far * near) + 1e-6
}

proof fn short_is_within(from: Vector, to: Vector) {
  require is_in_block(from), is_in_block(to), (to - from).length() < 2.5
  claim is_within(from, to, 2.6)
}

proof fn within_is_short(from: Vector, to: Vector, reach: F64) {
  require is_in_block(from), is_in_block(to), 0.5 <= reach <= 700.0, is_within(from, to, reach)
  claim (to - from).length() <= reach + 0.01
}
