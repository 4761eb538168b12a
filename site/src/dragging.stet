// What a pointer has hold of while designing. One works at a time, since removing a layer
// renumbers the rest.
import ./change { Change }
import ./geometry { Vector }
import ./handles { Handle, Hit, Place, draw_layer, hit_at, is_at_bin, plant_flags }
import ./picture/shape { Shape }
import ./pointer { place_in_picture }
import ./studio

// `from` is where the pointer went down, and `start` is where the handle was then.
data Drag { pointer: Int, hit: Hit, from: Vector, start: Place, is_at_bin: Bool = false }

var drag: Drag? = none
var hovered: Hit? = none

// What's held, or else under the pointer.
pub live in_hand: Hit? = if @drag is some(drag) { drag.hit } else { @hovered }
pub live is_over_bin = @drag is some(Drag { hit: :handle(:layer(_)), is_at_bin: true, .. })

// A drag has to go this far across to make something, so that a tap doesn't.
const least_stroke = 10

fn point_of(event: PointerEvent) -> Vector { Shape {}.point_under(place_in_picture(event)) }

pub fn take_hold(event: PointerEvent) {
  if event.button != 0 or @drag is not none { return }
  hit = hit_at(place_in_picture(event), studio.design) else return
  from = point_of(event)
  start = if hit is :handle(handle) {
    handle.place_in(studio.design) else return
  } else {
    Place.near(from)
  }

  @drag = Drag { pointer: event.id, hit, from, start }
}

pub fn move(event: PointerEvent) {
  held = copy @drag else {
    @hovered = hit_at(place_in_picture(event), studio.design)
    return
  }

  if held.pointer != event.id { return }
  moved = Place.near(point_of(event) - held.from)
  handle = match held.hit {
    :handle(handle) => handle
    _ if moved.x.abs() < least_stroke => return
    :bare_gelatin => make(draw_layer(studio.design, held.start, moved.x > 0)) else return
    :bare_top => make(plant_flags(studio.design, held.start, moved.x > 0)) else return
  }

  @drag = Drag { ..held, hit: :handle(handle), is_at_bin: is_at_bin(place_in_picture(event)) }
  wanted = Place { x: held.start.x + moved.x, y: held.start.y + moved.y }
  if handle.drag(studio.design, wanted) is some(change) { studio.revise(change) }
}

// Returns the new thing's handle, unless it's refused.
fn make(new: (Change, Handle)) -> Handle? {
  studio.revise(new.0)
  if studio.refusal is none { new.1 } else { none }
}

pub fn drop(event: PointerEvent) {
  if @drag?.pointer != event.id { return }
  if @is_over_bin and @in_hand is some(:handle(:layer(at))) { studio.revise(:remove_layer(at)) }
  let_go()
}

pub fn cancel(event: PointerEvent) {
  if @drag?.pointer == event.id { let_go() }
}

pub fn let_go() {
  @drag = none
  @hovered = none
}
