// Where a model's cells lie along the dike, and which of another's they overlap.
import ./units { Position }

pub data Stretch { from: Position, to: Position } where from < to

// The stretch that each of a model's cells covers.
pub type Boundary { pub readonly cells: List<Stretch> }
  claim is_in_order(@cells)

// The cells follow each other along the dike. They may leave gaps, but can't overlap.
pub spec fn is_in_order(cells: [Stretch]) -> Bool {
  every later in 0..cells.size {
    every earlier in 0..later { cells[earlier].to <= cells[later].from }
  }
}

// This cell begins before the previous one ends.
pub data OutOfOrder { cell: Int }

pub fn Boundary.new(take cells: List<Stretch>) -> Boundary {
  claim succeeds == is_in_order(old cells)
  claim if succeeds { result.cells == old cells }

  for cell in 0..cells.size {
    if cell > 0 and cells[cell].from < cells[cell - 1].to { fail OutOfOrder { cell } }
  }

  Boundary { cells }
}

// ## Overlaps

// The length of dike that two stretches have in common. The claims use this and the code uses
// `shared_length`, so that one slip can't change both.
pub spec fn overlap(a: Stretch, b: Stretch) -> Int { max(min(a.to, b.to) - max(a.from, b.from), 0) }

pub fn shared_length(a: Stretch, b: Stretch) -> Int {
  max(min(a.to, b.to) - max(a.from, b.from), 0)
}

// Finds the range of targets that overlap the source.
pub fn overlapping(source: Stretch, targets: Boundary) -> (Int, Int) {
  claim 0 <= result.0 <= result.1 <= targets.cells.size
  claim every cell, target in targets.cells {
    (overlap(source, target) > 0) == (result.0 <= cell < result.1)
  }

  first = targets.cells.partition_point(target => target.to <= source.from)
  end = targets.cells.partition_point(target => target.from < source.to)
  (first, end)
}
