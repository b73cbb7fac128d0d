// Where a model's cells lie along the dike.
import ./units { Position }

pub data Stretch { from: Position, to: Position } where from < to

// The stretch that each of a model's cells covers.
pub type Boundary { pub readonly cells: List<Stretch> }
  claim is_in_order(@cells)

// The cells follow each other along the dike. They may leave gaps, but can't overlap.
pub spec fn is_in_order(cells: [Stretch]) -> Bool {
  every later in 0..cells.size {
    every earlier in 0..later { cells[earlier].to <= cells[later].from }
  }
}

// This cell begins before the previous one ends.
pub data OutOfOrder { cell: Int }

pub fn Boundary.new(take cells: List<Stretch>) -> Boundary {
  claim succeeds == is_in_order(old cells)
  claim if succeeds { result.cells == old cells }

  for cell in 0..cells.size {
    if cell > 0 and cells[cell].from < cells[cell - 1].to { fail OutOfOrder { cell } }
  }

  Boundary { cells }
}
