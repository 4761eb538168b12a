// Points and directions. Lengths are millimeters from the block's bottom left corner, with y up.
import vectors

pub type Vector = vectors.Vec2<F64>

pub const right_edge = 400
pub const block_width = F64(right_edge)
pub const block_height = 240.0

pub const up = xy(0.0, 1.0)

pub fn xy(x: F64, y: F64) -> Vector { vectors.vec2(x, y) }
pub fn at_angle(radians: F64) -> Vector { xy(radians.cos(), radians.sin()) }
pub fn distance(from: Vector, to: Vector) -> F64 { (to - from).length() }

// The whole millimeter along the block that `x` falls in.
pub fn column_of(x: F64) -> Int { x.to_int_clamped(0, right_edge) }

// A point has no direction to itself, so that's taken to be up.
pub fn direction(from: Vector, to: Vector) -> Vector { (to - from).normalize() else up }

// Whether a vector is a millimeter long, give or take some `slack` for rounding.
pub spec fn is_unit(vector: Vector, slack: F64) -> Bool {
  vector.x.abs() <= 1.01
    and vector.y.abs() <= 1.01
    and (vector.x * vector.x + vector.y * vector.y - 1.0).abs() <= slack
}

expect direction(xy(1.0, 1.0), xy(-3.0, 1.0)) == xy(-1.0, 0.0)
expect direction(up, up) == up
