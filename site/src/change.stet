// The ways to change a design. Each makes a draft, which may or may not keep the limits.
import ./cargo { Cargo }
import ./design {
  Aim, Design, Draft, Slab, fault_in, highest_layer, lowest_layer, place_step, shortest_layer,
}
import ./experiment { Tool }
import ./geometry { right_edge }

pub type Change =
  | title(Text)
  | question(Text)
  | add_layer(Slab)
  | move_layer(at: Int, to: Slab)
  | remove_layer(at: Int)
  | drops(Int)
  | needle(x: Int)
  | lock(Tool, is_locked: Bool)
  | aim(Aim?)

// A layer may have gone since the change was asked for, if another window has the design open.
pub fn Change.made_to(self, design: Design) -> Draft {
  claim if self is :title(_) | :question(_) { result.setup == design.setup }

  var draft: Draft = design
  edit setup = draft.setup
  match self {
    :title(title) => draft.title = title
    :question(question) => draft.question = question
    :add_layer(slab) => setup.layers.push(slab)
    :move_layer(at, to) => if 0 <= at < setup.layers.size { setup.layers[at] = to }
    :remove_layer(at) => if 0 <= at < setup.layers.size { _ = setup.layers.remove(at) }
    :drops(drops) => setup.drops = drops
    :needle(x) => setup.needle_x = x
    :lock(:paddles, is_locked) => setup.locks.paddles = is_locked
    :lock(:thumb, is_locked) => setup.locks.thumb = is_locked
    :lock(:needle, is_locked) => setup.locks.needle = is_locked
    :aim(aim) => setup.aim = aim
  }

  draft
}

pub fn Change.suits(self, design: Design) -> Bool { fault_in(@made_to(design)) is none }

// A place for one more layer, if there is one: across the middle, or else in any gap.
pub fn room_for_layer(design: Design) -> Slab? {
  for y in [120, 180, 60, 150, 90, 210, 30] {
    slab = Slab { left: 100, right: 300, y }
    if Change.add_layer(slab).suits(design) { return slab }
  }

  for y in lowest_layer..=highest_layer by place_step {
    for left in 0..=right_edge - shortest_layer by place_step {
      slab = Slab { left, right: left + shortest_layer, y }
      if Change.add_layer(slab).suits(design) { return slab }
    }
  }

  none
}

// A new goal asks for one shot's glitter, or for all that a smaller syringe has.
pub fn new_aim(design: Design, from: Int, to: Int) -> Aim {
  Aim { flecks: min(15, Cargo.mixed(design.setup.drops).glitter), from, to }
}
