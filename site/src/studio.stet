// The state of "My block".
import storage
import ./design { Design, first_design }
import ./own_design { OwnDesign }

// It's saved apart from the solved experiments, so they're kept if it can't be read.
live saved = storage.slot("design", OwnDesign(first_design))

pub live design = @saved.value.design
pub live is_solved = @saved.value.is_solved

pub fn note_solved(played: Design) { @saved.change(it => it.note_solved(played)) }
