// The design that the browser keeps, and whether its goal has been reached.
import json { Json }
import ./design { Design }

pub type OwnDesign { pub readonly design: Design, pub readonly is_solved: Bool }

pub OwnDesign is Json

pub fn OwnDesign.new(design: Design) -> OwnDesign {
  claim result.design == design and not result.is_solved

  OwnDesign { design, is_solved: false }
}

// The design may have been changed in another window while `played` was on the bench.
pub fn OwnDesign.note_solved(edit self, played: Design) {
  claim @design == old @design
  claim @is_solved == (old @is_solved or played.setup == @design.setup)

  if played.setup == @design.setup { @is_solved = true }
}
