// The parts of a design that can be dragged, and how far a drag gets.
import ./change { Change, new_aim }
import ./design {
  Aim, Design, Slab, highest_layer, keeps_the_limits, lowest_layer, place_step, shortest_layer,
}
import ./gelatin { Layer, layer_radius }
import ./geometry { Vector, block_height, block_width, distance, right_edge, xy }
import ./parts { needle_place }
import ./picture/shape { Shape, origin }

// A place in the block, in whole millimeters.
pub data Place { x: Int, y: Int }

// The nearest place that goes by halves of a centimeter.
pub fn Place.near(point: Vector) -> Place { Place { x: snapped(point.x), y: snapped(point.y) } }

fn snapped(length: F64) -> Int {
  place_step * (length / F64(place_step)).round().to_int_clamped(-999, 999)
}

pub type Handle = layer(Int) | left_end(Int) | right_end(Int) | left_flag | right_flag | needle

// What a pointer can go down on. A drag from a bare spot makes something new.
pub type Hit = handle(Handle) | bare_gelatin | bare_top

// A layer that's dropped here is removed. It's under the stand, and this is in the picture.
pub const bin_place = origin + xy(436.0, 42.0)

pub fn is_at_bin(place: Vector) -> Bool { distance(place, bin_place) < 22.0 }

// `place` is in the picture. The targets are generous, for the sake of fingers.
pub fn hit_at(place: Vector, design: Design) -> Hit? {
  if distance(place, needle_place(design.setup.needle_x)) < 20.0 { return some(:handle(:needle)) }
  point = Shape {}.point_under(place)
  if point.y > block_height - layer_radius { return hit_on_top(point, design.setup.aim) }
  if layer_handle_at(point, design.setup.layers) is some(handle) { return some(:handle(handle)) }
  if point.y >= 0.0 and -10.0 <= point.x <= block_width + 10.0 { :bare_gelatin } else { none }
}

fn hit_on_top(point: Vector, flags: Aim?) -> Hit? {
  aim = flags else return some(:bare_top)
  (left, right) = ((point.x - F64(aim.from)).abs(), (point.x - F64(aim.to)).abs())
  if min(left, right) > 20.0 { return none }
  some(:handle(if left < right { :left_flag } else { :right_flag }))
}

fn layer_handle_at(point: Vector, slabs: [Slab]) -> Handle? {
  layers = slabs.map(it => Layer { left: F64(it.left), right: F64(it.right), y: F64(it.y) })
  at = try List.filled_by(layers.size, at => at).min_by(at => layers[at].gap_to(point))
  layer = layers[at]
  if layer.gap_to(point) > 7.0 { return none }

  // Even the shortest layer has a middle to take hold of.
  end = min((layer.right - layer.left) / 5.0, 12.0)
  if point.x < layer.left + end { return some(:left_end(at)) }
  if point.x > layer.right - end { :right_end(at) } else { :layer(at) }
}

// Where a handle is, unless the design no longer has it. Only a whole layer moves up and down.
pub fn Handle.place_in(self, design: Design) -> Place? {
  setup = design.setup
  match self {
    :layer(at) | :left_end(at) => setup.layers.get(at).map(it => Place { x: it.left, y: it.y })
    :right_end(at) => setup.layers.get(at).map(it => Place { x: it.right, y: it.y })
    :left_flag => setup.aim.map(it => Place { x: it.from, y: 0 })
    :right_flag => setup.aim.map(it => Place { x: it.to, y: 0 })
    :needle => Place { x: setup.needle_x, y: 0 }
  }
}

// The change that puts a handle at a place, if the limits allow it.
fn Handle.move(self, design: Design, to: Place) -> Change? {
  layers = design.setup.layers
  change: Change = match self {
    :layer(at) => {
      slab = try layers.get(at)
      :move_layer(at, Slab { left: to.x, right: to.x + slab.right - slab.left, y: to.y })
    }
    :left_end(at) => :move_layer(at, Slab { ..try layers.get(at), left: to.x })
    :right_end(at) => :move_layer(at, Slab { ..try layers.get(at), right: to.x })
    :left_flag => :aim(Aim { ..try design.setup.aim, from: to.x })
    :right_flag => :aim(Aim { ..try design.setup.aim, to: to.x })
    :needle => :needle(to.x)
  }

  if change.suits(design) { change } else { none }
}

// Takes a handle to where it's wanted, or else slides it that way until a limit stops it.
pub fn Handle.drag(self, design: Design, wanted: Place) -> Change? {
  claim if result is some(change) { keeps_the_limits(change.made_to(design)) }

  if @move(design, wanted) is some(change) { return change }
  var reached = try @place_in(design)
  while steps_toward(reached, wanted).first_where(it => @move(design, it) is not none)
      is some(next) {
    reached = next
  }

  @move(design, reached)
}

fn steps_toward(from: Place, to: Place) -> List<Place> {
  across = Place { ..from, x: from.x + (to.x - from.x).clamp(-place_step, place_step) }
  upward = Place { ..from, y: from.y + (to.y - from.y).clamp(-place_step, place_step) }
  [across, upward].filter(place => place != from)
}

// The two ends of something new, which starts at `x` and runs one way or the other.
fn span_from(x: Int, is_rightward: Bool) -> (Int, Int) {
  left = (if is_rightward { x } else { x - shortest_layer }).clamp(0, right_edge - shortest_layer)
  (left, left + shortest_layer)
}

// What a drag from a bare spot makes, and the handle of it that the drag goes on with.
pub fn draw_layer(design: Design, from: Place, is_rightward: Bool) -> (Change, Handle) {
  (left, right) = span_from(from.x, is_rightward)
  slab = Slab { left, right, y: from.y.clamp(lowest_layer, highest_layer) }
  at = design.setup.layers.size
  (:add_layer(slab), if is_rightward { :right_end(at) } else { :left_end(at) })
}

pub fn plant_flags(design: Design, from: Place, is_rightward: Bool) -> (Change, Handle) {
  (left, right) = span_from(from.x, is_rightward)
  (:aim(new_aim(design, left, right)), if is_rightward { :right_flag } else { :left_flag })
}
