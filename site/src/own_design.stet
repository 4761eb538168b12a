// The design that the browser keeps, and whether its goal has been reached.
import json { Json }
import ./change { Change }
import ./design { Design, Fault, fault_in, keeps_the_limits }

pub type OwnDesign { pub readonly design: Design, pub readonly is_solved: Bool }
  // A tick is only ever for the setup that earned it, whatever method is added later.
  claim every method except [note_solved] {
    if @is_solved { old @is_solved and @design.setup == old @design.setup }
  }

pub OwnDesign is Json

pub fn OwnDesign.new(design: Design) -> OwnDesign {
  claim result.design == design and not result.is_solved

  OwnDesign { design, is_solved: false }
}

// Makes a change, or else returns the limit that it would break.
pub fn OwnDesign.revise(edit self, change: Change) -> Fault? {
  spec wanted = change.made_to(old @design)
  claim (result is none) == keeps_the_limits(wanted)
  claim if result is none { @design == wanted } else { self == old self }
  claim @is_solved == (old @is_solved and @design.setup == old @design.setup)

  draft = change.made_to(@design)
  if fault_in(draft) is some(fault) { return fault }
  if draft.setup != @design.setup { @is_solved = false }
  @design = draft
  none
}

// The design may have been changed in another window while `played` was on the bench.
pub fn OwnDesign.note_solved(edit self, played: Design) {
  claim @design == old @design
  claim @is_solved == (old @is_solved or played.setup == @design.setup)

  if played.setup == @design.setup { @is_solved = true }
}
