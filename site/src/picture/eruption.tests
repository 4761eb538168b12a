// Where each fleck that has erupted belongs in the picture.
pub fn places_on_top(shape: Shape, vents: Map<Int, Cargo>, spray: Spray) -> List<Vector> {
  piled = depths(vents)
  List.filled_by(spray.flecks.size, i => fleck_place(shape, piled, spray.flecks[i], i))
}
