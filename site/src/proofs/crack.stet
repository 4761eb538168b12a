// Lemmas that carry a step's length from the path to the tip, and back.
part of crack

proof fn normalizing_changes_little(step: Vector) {
  require is_unit(step, 1e-9)
  claim step.normalize() is some(heading) and is_unit(heading, 1e-13) and is_close(heading, step)
}

proof fn openings_are_steps(tip: Tip, spot: Spot) {
  require is_clear_of_walls(tip.point), tip.point.y <= 240.0, is_unit(tip.heading, 1e-13)
  claim every turn in -sharpest_turn..sharpest_turn + 1 {
    if opening(tip, spot, turn) is some(other) {
      is_unit(other.to - tip.point, 1e-10) and (other.to - tip.point).dot(tip.heading) >= -1e-9
    }
  } by {
    steps_a_millimeter_forward(tip, turn)
  }
}

proof fn a_step_is_short(from: Vector, to: Vector) {
  require is_clear_of_walls(from), from.y < 240.0, is_clear_of_walls(to), is_unit(to - from, 1e-10)
  claim are_a_step_apart(from, to) and to.y <= 241.1

  prove to.y <= 241.1
  prove (to.x - from.x).abs() <= 1.001 and (to.y - from.y).abs() <= 1.001
}
