// An experiment that someone has designed, and the limits that it keeps. Places are in
// millimeters, and go by fives.
import json { Json }
import ./bench { Bench, leftmost_needle, rightmost_needle }
import ./cargo { Cargo }
import ./experiment { Tool, layer_across }
import ./gelatin { Gelatin }
import ./geometry { right_edge }
import ./goal { Goal, Target }

pub const place_step = 5
pub const shortest_layer = 20
pub const lowest_layer = 30
pub const highest_layer = 220
pub const most_layers = 6
const layer_spacing = 25
const flag_spacing = 10

// A stiff layer, by the centers of its rounded ends.
pub data Slab is Json { left: Int, right: Int, y: Int }

// So many flecks, to be spilled between two flags.
pub data Aim is Json { flecks: Int, from: Int, to: Int }

pub data Locks is Json { paddles: Bool, thumb: Bool, needle: Bool }

// All that decides how an experiment plays.
pub data Setup is Json { layers: List<Slab>, drops: Int, needle_x: Int, locks: Locks, aim: Aim? }

// A draft is whatever someone has asked for. Only one that keeps every limit is a design.
pub data Draft is Json { title: Text, question: Text, setup: Setup }
pub type Design = Draft where fault_in(it) is none

pub const first_design: Design = Draft {
  title: "My block",
  question: "",
  setup: Setup {
    layers: [],
    drops: 300,
    needle_x: 150,
    locks: Locks { paddles: false, thumb: false, needle: false },
    aim: none,
  },
}

pub table Fault   | reason: Str {
  title           | "A title has 1 to 40 characters."
  question        | "A question has up to 200 characters."
  not_by_halves   | "Places go by halves of a centimeter."
  too_many_layers | "A block has up to six layers."
  layer_outside   | "A layer lies within 0 to 40 cm."
  layer_short     | "A layer is at least 2 cm long."
  layer_height    | "A layer is 3 to 22 cm up."
  layers_close    | "Any two layers are at least 2.5 cm apart, in height or end to end."
  drops           | "The syringe holds 10 to 1200 drops."
  needle          | "The needle starts from 2 to 38 cm."
  flag_outside    | "A flag stands within 0 to 40 cm."
  flags_close     | "The right flag is at least 1 cm past the left one."
  no_flecks       | "A goal is at least one fleck."
  too_few_flecks  | "The syringe would hold fewer flecks than the goal. It has one in every two drops."
}

// The first limit that a draft breaks, if it breaks any.
pub fn fault_in(draft: Draft) -> Fault? {
  claim (result is none) == keeps_the_limits(draft)

  setup = draft.setup
  if not (1 <= draft.title.char_count() <= 40) { return some(:title) }
  if draft.question.char_count() > 200 { return some(:question) }
  if not (10 <= setup.drops <= 1200) { return some(:drops) }
  if not (leftmost_needle <= setup.needle_x <= rightmost_needle) { return some(:needle) }
  if not is_on_step(setup.needle_x) { return some(:not_by_halves) }
  if setup.aim is some(aim) and aim.fault(Cargo.mixed(setup.drops)) is some(fault) { return fault }
  if setup.layers.size > most_layers { return some(:too_many_layers) }
  for at, slab in setup.layers {
    if slab.fault() is some(fault) { return fault }
    if setup.layers[..at].any(other => slab.crowds(other)) { return some(:layers_close) }
  }

  none
}

fn is_on_step(place: Int) -> Bool { place % place_step == 0 }
fn is_along_block(x: Int) -> Bool { 0 <= x <= right_edge }

fn Slab.fault(self) -> Fault? {
  if not is_along_block(@left) or not is_along_block(@right) { return some(:layer_outside) }
  if @right - @left < shortest_layer { return some(:layer_short) }
  if not (lowest_layer <= @y <= highest_layer) { return some(:layer_height) }
  if is_on_step(@left) and is_on_step(@right) and is_on_step(@y) { none } else { :not_by_halves }
}

fn Slab.crowds(self, other: Slab) -> Bool {
  end_to_end = max(@left - other.right, other.left - @right)
  (@y - other.y).abs() < layer_spacing and end_to_end < layer_spacing
}

fn Aim.fault(self, supply: Cargo) -> Fault? {
  if not is_along_block(@from) or not is_along_block(@to) { return some(:flag_outside) }
  if @to - @from < flag_spacing { return some(:flags_close) }
  if not is_on_step(@from) or not is_on_step(@to) { return some(:not_by_halves) }
  if @flecks < 1 { return some(:no_flecks) }
  if @flecks > supply.glitter { :too_few_flecks } else { none }
}

// The limits as the claims know them, kept apart from the code's tests so that it can't move them.
pub spec fn keeps_the_limits(draft: Draft) -> Bool {
  setup = draft.setup
  1 <= draft.title.char_count() <= 40
    and draft.question.char_count() <= 200
    and 10 <= setup.drops <= 1200
    and is_a_place(setup.needle_x, 20, 380)
    and setup.layers.size <= 6
    and (every slab in setup.layers { is_a_layer(slab) })
    and (every i, a in setup.layers {
      every j, b in setup.layers { i == j or are_apart(a, b) }
    })
    and if setup.aim is some(aim) {
      is_a_place(aim.from, 0, 400)
        and is_a_place(aim.to, aim.from + 10, 400)
        and 1 <= aim.flecks
        and 2 * aim.flecks <= setup.drops
    }
}

spec fn is_a_place(place: Int, low: Int, high: Int) -> Bool {
  low <= place <= high and place % 5 == 0
}

spec fn is_a_layer(slab: Slab) -> Bool {
  is_a_place(slab.left, 0, 400)
    and is_a_place(slab.right, slab.left + 20, 400)
    and is_a_place(slab.y, 30, 220)
}

spec fn are_apart(a: Slab, b: Slab) -> Bool {
  a.y + 25 <= b.y or b.y + 25 <= a.y or a.right + 25 <= b.left or b.right + 25 <= a.left
}

pub proof fn every_design_keeps_the_limits(design: Design) { claim keeps_the_limits(design) }

// A fresh block, with nothing injected.
pub fn Design.pour(self) -> Bench {
  claim result.syringe.syrup == @setup.drops and result.needle_x == @setup.needle_x
  claim result.block.pockets.is_empty() and result.block.injected.is_empty()
  claim not result.is_pumping()

  // It has just the design's layers, and an end at a side runs on well past it.
  spec poured = result.block.gelatin.layers
  claim poured.size == @setup.layers.size and every at, slab in @setup.layers {
    poured[at].y == F64(slab.y)
      and poured[at].left == (if slab.left == 0 { -60.0 } else { F64(slab.left) })
      and poured[at].right == (if slab.right == 400 { 460.0 } else { F64(slab.right) })
  }

  // No goal is lost before it's begun.
  claim if @setup.aim is some(aim) { aim.flecks <= result.syringe.glitter }

  layers = @setup.layers.map(slab => layer_across(slab.left, slab.right, slab.y))
  Bench(Gelatin { layers }, @setup.drops, @setup.needle_x)
}

pub fn Design.goal(self) -> Goal? {
  @setup.aim.map(aim => Goal.spill(aim.flecks, Target { from: aim.from, to: aim.to }))
}

pub fn Design.allows(self, tool: Tool) -> Bool {
  not match tool {
    :paddles => @setup.locks.paddles
    :thumb => @setup.locks.thumb
    :needle => @setup.locks.needle
  }
}
