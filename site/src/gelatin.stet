// How strong the gelatin is, and what stress it's under, at each place in the block.
import ./geometry { Vector, distance, xy }
import ./grip { Grip }
import ./scars { Scars, Trail }
import ./stress { Stress }

// A level layer of stiff gelatin with rounded ends. `y` is the height of its middle.
pub data Layer { left: F64, right: F64, y: F64 }

pub const layer_radius = 8.0

// How far a point is outside the layer. It's negative inside.
pub fn Layer.gap_to(self, point: Vector) -> F64 {
  distance(xy(point.x.clamp(@left, @right), @y), point) - layer_radius
}

// A stiff layer won't slump with the rest, so the gelatin just above its ends is stretched. That's
// what lets a sill turn upward there.
fn Layer.stress_at(self, point: Vector) -> Stress {
  corner_x = if point.x < (@left + @right) / 2.0 { @left - 7.0 } else { @right + 7.0 }
  reach = (point - xy(corner_x, @y + 11.0)).length_squared() / 300.0
  Stress { xx: 68.0 / (1.0 + reach * reach) }
}

// A layer bonds poorly to what it was poured on, which leaves a weak seam under it and up its ends.
pub table Material | strength: F64 {
  soft             | 100.0
  stiff            | 160.0
  seam             | 32.0
}

const seam_width = 3.0

// The share of its strength that gelatin loses along a scar.
const scar_weakness = 0.22

pub data Gelatin { layers: List<Layer> = [], scars: Scars = Scars(), grip: Grip = Grip {} }

pub fn Gelatin.material_at(self, point: Vector) -> Material {
  material_beside(@nearest_layer(point), point)
}

fn Gelatin.nearest_layer(self, point: Vector) -> Layer? {
  @layers.min_by(layer => layer.gap_to(point))
}

fn material_beside(nearest: Layer?, point: Vector) -> Material {
  layer = nearest else return :soft
  gap = layer.gap_to(point)
  if gap < 0.0 { return :stiff }
  if gap < seam_width and point.y < layer.y + 0.6 * layer_radius { :seam } else { :soft }
}

// Gelatin sets unevenly. The slight shear that this leaves makes cracks wander, and tips a squeezed
// one to the left or the right.
pub fn Gelatin.stress_at(self, point: Vector) -> Stress {
  unevenness = (0.071 * point.x + 0.083 * point.y).sin() + (0.047 * point.x - 0.052 * point.y).sin()
  var stress = @grip.stress_at(point) + Stress { xy: 1.2 * unevenness }
  for layer in @layers { stress += layer.stress_at(point) }
  stress
}

// All that a crack's tip feels where it stands. It's looked up once, and then asked about each way
// that the crack could turn.
pub data Spot { stress: Stress, squeeze: F64 = 0.0, layer: Layer? = none, trail: Trail? = none }

pub fn Gelatin.spot_at(self, point: Vector, heading: Vector) -> Spot {
  Spot {
    stress: @stress_at(point),
    squeeze: @grip.squeeze,
    layer: @nearest_layer(point),
    trail: @scars.trail_from(point, heading),
  }
}

// The stress that a step to `point` meets. A stiff layer bears most of a squeeze or a stretch.
pub fn Spot.stress_at(self, point: Vector) -> Stress {
  is_in_layer = material_beside(@layer, point) == :stiff
  if is_in_layer { @stress + Stress { xx: -95.0 * @squeeze } } else { @stress }
}

// What it takes to split the gelatin as far as `point`, going along `heading`.
pub fn Spot.strength(self, point: Vector, heading: Vector) -> F64 {
  whole = material_beside(@layer, point).strength
  trail = @trail else return whole
  alignment = max(trail.heading.dot(heading), 0.0).powi(8)
  whole * (1.0 - scar_weakness * trail.closeness * alignment)
}
