// Carries water levels across the dike, from one model's cells to the other's.
import ./dike { Boundary, Stretch }
import ./shares { overlapping, shared_length }
import ./units { Height }

pub type Level = dry | wet(Height)

// The level beside each of the targets, or none where no source overlaps it.
pub fn project(levels: [Level], sources: Boundary, targets: Boundary) -> List<Level?> {
  proved require levels.size == sources.cells.size

  targets.cells.map(target => level_beside(target, levels, sources))
}

fn level_beside(target: Stretch, levels: [Level], sources: Boundary) -> Level? {
  proved require levels.size == sources.cells.size

  (first, end) = overlapping(target, sources)
  if first == end { return none }

  // The greatest height times the longest stretch is too much for an Int.
  var area: i128 = 0, length: i128 = 0
  for cell in first..end {
    :wet(height) = levels[cell] else continue
    weight = i128(shared_length(target, sources.cells[cell]))
    area += weight * height
    length += weight
  }

  if length == 0 { return :dry }
  :wet(Height((2 * area + length).floor_div(2 * length)))
}
