// Lemmas that say how little rounding does to a step.
part of fracture

proof fn turning_keeps_length(heading: Vector, rotation: Vector) {
  require is_unit(heading, 1e-13), is_unit(rotation, 1e-15), rotation.x >= 0.0
  claim is_unit(heading.rotate(rotation), 1e-12) and heading.rotate(rotation).dot(heading) >= -1e-12
}

proof fn stepping_keeps_length(point: Vector, step: Vector, heading: Vector) {
  require is_clear_of_walls(point), point.y <= 240.0
  require is_unit(step, 1e-12), is_unit(heading, 1e-13), step.dot(heading) >= -1e-12
  claim is_unit(point + step - point, 1e-10) and (point + step - point).dot(heading) >= -1e-9
}
