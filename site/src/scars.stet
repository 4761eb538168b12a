// The lines where cracks have closed. Until the block is healed, a later crack may follow one.
import ./geometry { Vector, distance }

// A short piece of a scar.
pub data Stitch { point: Vector, heading: Vector }

pub const stitch_length = 2.0

// A crack feels a scar from this far away.
const reach = 5.0

// The stitches are filed by squares that are `reach` wide, so that near ones are quick to find.
pub type Scars { squares: Map<(Int, Int), List<Stitch>> = Map() }

pub fn Scars.new() -> Scars { Scars {} }

fn square_of(point: Vector) -> (Int, Int) {
  (
    (point.x / reach).floor().to_int_clamped(-9, 999),
    (point.y / reach).floor().to_int_clamped(-9, 999),
  )
}

pub fn Scars.is_empty(self) -> Bool {
  claim result == @stitches().is_empty()

  @squares.all((_, stitches) => stitches.is_empty())
}

pub fn Scars.stitches(self) -> List<Stitch> {
  claim result.size == @squares.values().sum(stitches => stitches.size)

  var all = List<Stitch>()
  for _, stitches in @squares { all.extend(stitches) }
  all
}

fn Scars.near(self, point: Vector) -> List<Stitch> {
  (column, row) = square_of(point)
  var found = List<Stitch>()
  for x in column - 1..=column + 1 {
    for y in row - 1..=row + 1 {
      if @squares.get((x, y)) is some(stitches) { found.extend(stitches) }
    }
  }

  found.filter(stitch => distance(stitch.point, point) < reach)
}

// A line that's scarred already is left as it is, so a block can only hold so many stitches.
pub fn Scars.add(edit self, stitch: Stitch) {
  is_repeat = @near(stitch.point).any(other => {
    distance(other.point, stitch.point) < 0.95 * stitch_length
      and other.heading.dot(stitch.heading).abs() > 0.8
  })

  if not is_repeat {
    @squares.get_or_insert(square_of(stitch.point), []).push(stitch)
  }
}

// The way that leads onto a scar and along it. `closeness` is 1 on the scar and 0 out of its reach.
pub data Trail { heading: Vector, closeness: F64 }

// The scar that a crack at `point` is best placed to follow.
pub fn Scars.trail_from(self, point: Vector, heading: Vector) -> Trail? {
  trails = @near(point).filter_map(stitch => trail_along(stitch, point, heading))
  trails.max_by(trail => trail.closeness * trail.heading.dot(heading))
}

fn trail_along(stitch: Stitch, point: Vector, heading: Vector) -> Trail? {
  forward = if stitch.heading.dot(heading) < 0.0 { stitch.heading * -1.0 } else { stitch.heading }
  offset = stitch.point - point
  if offset.dot(forward) < 0.0 { return none }
  sideways = offset - forward * offset.dot(forward)
  Trail {
    heading: (forward * 8.0 + sideways).normalize_or_zero(),
    closeness: 1.0 - sideways.length_squared() / (reach * reach),
  }
}
