// The state of "My block".
import storage
import ./change { Change, room_for_layer }
import ./design { Design, Fault, first_design, most_layers }
import ./own_design { OwnDesign }

// It's saved apart from the solved experiments, so they're kept if it can't be read.
live saved = storage.slot("design", OwnDesign(first_design))

pub live design = @saved.value.design
pub live is_solved = @saved.value.is_solved

pub fn replace_design(design: Design) { @saved.set(OwnDesign(design)) }

pub fn note_solved(played: Design) { @saved.change(it => it.note_solved(played)) }

// The parts of the designer's panel. A refusal is shown in the one that it's about.
pub type Topic = words | layers | tools | goal

table topic_of(change: Change) -> Topic {
  :title(_) or :question(_)              => :words
  :add_layer(_) or :move_layer(_, _) or :remove_layer(_) => :layers
  :drops(_) or :needle(_) or :lock(_, _) => :tools
  :aim(_)                                => :goal
}

pub data Refusal { topic: Topic, reason: Text }

// Why the latest change wasn't made.
pub var refusal: Refusal? = none

pub fn revise(change: Change) {
  fault = @saved.change(it => it.revise(change))
  @refusal = fault.map(it => Refusal { topic: topic_of(change), reason: it.reason })
}

pub fn add_layer() {
  if room_for_layer(@design) is some(slab) { return revise(:add_layer(slab)) }
  reason = if @design.setup.layers.size == most_layers {
    Fault.too_many_layers.reason
  } else {
    "There’s no room for another layer 2.5 cm from the rest."
  }

  @refusal = Refusal { topic: :layers, reason }
}

pub fn forget_refusal() { @refusal = none }
