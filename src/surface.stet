// Carries water levels across the dike, from one model's cells to the other's.
import ./dike { Boundary, Stretch, overlap, overlapping, shared_length }
import ./units { Height }

pub type Level = dry | wet(Height)

// ## The rule

// Adds up the lengths that the target has in common with wet sources.
spec fn wet_length(target: Stretch, levels: [Level], sources: [Stretch], end: Int) -> Int {
  range_list(0, end).sum(cell => wet_overlap(target, levels, sources, cell))
}

// The same, with each length multiplied by its height.
spec fn wet_area(target: Stretch, levels: [Level], sources: [Stretch], end: Int) -> Int {
  range_list(0, end)
    .sum(cell => wet_overlap(target, levels, sources, cell) * height_of(levels, cell))
}

spec fn wet_overlap(target: Stretch, levels: [Level], sources: [Stretch], cell: Int) -> Int {
  if levels.get(cell) is some(:wet(_)) and sources.get(cell) is some(source) {
    overlap(target, source)
  } else {
    0
  }
}

spec fn height_of(levels: [Level], cell: Int) -> Int {
  if levels.get(cell) is some(:wet(height)) { height } else { 0 }
}

// Whether this is what the target should see. A mean is rounded to the nearest, with halves up.
pub spec fn is_beside(seen: Level?, target: Stretch, levels: [Level], sources: [Stretch]) -> Bool {
  is_alone = every source in sources { overlap(target, source) == 0 }
  length = wet_length(target, levels, sources, sources.size)
  area = wet_area(target, levels, sources, sources.size)
  match seen {
    none => is_alone
    some(:dry) => not is_alone and length == 0
    some(:wet(height)) =>
      not is_alone and (2 * height - 1) * length <= 2 * area < (2 * height + 1) * length
  }
}

pub spec fn is_projection(
  seen: [Level?],
  levels: [Level],
  sources: [Stretch],
  targets: [Stretch],
) -> Bool {
  levels.size == sources.size
    and seen.size == targets.size
    and every cell, target in targets { is_beside(seen[cell], target, levels, sources) }
}

// **Still water stays still.** A height is within any bounds that hold for the wet sources that
// share some of the dike with the target.
pub proof fn height_is_between(
  height: Height,
  target: Stretch,
  levels: [Level],
  sources: [Stretch],
  low: Int,
  high: Int,
) {
  require levels.size == sources.size and is_beside(:wet(height), target, levels, sources)
  require every cell, source in sources {
    if source.from < target.to and target.from < source.to and levels[cell] is :wet(own) {
      low <= own <= high
    }
  }

  claim low <= height <= high

  area_is_between(target, levels, sources, sources.size, low, high)
}

proof fn area_is_between(
  target: Stretch,
  levels: [Level],
  sources: [Stretch],
  end: Int,
  low: Int,
  high: Int,
) {
  require end >= 0 and every cell in 0..end {
    wet_overlap(target, levels, sources, cell) == 0 or low <= height_of(levels, cell) <= high
  }

  spec length = wet_length(target, levels, sources, end)
  claim low * length <= wet_area(target, levels, sources, end) <= high * length

  if end > 0 { area_is_between(target, levels, sources, end - 1, low, high) }
}

// ## Working it out

// The level beside each of the targets, or none where no source overlaps it.
pub fn project(levels: [Level], sources: Boundary, targets: Boundary) -> List<Level?> {
  proved require levels.size == sources.cells.size
  claim is_projection(result, levels, sources.cells, targets.cells)

  targets.cells.map(target => level_beside(target, levels, sources))
}

fn level_beside(target: Stretch, levels: [Level], sources: Boundary) -> Level? {
  proved require levels.size == sources.cells.size
  claim is_beside(result, target, levels, sources.cells)

  (first, end) = overlapping(target, sources)
  if first == end { return none }

  // The greatest height times the longest stretch is too much for an Int.
  var area: i128 = 0, length: i128 = 0
  for cell in first..end {
    invariant length == wet_length(target, levels, sources.cells, cell)
    invariant area == wet_area(target, levels, sources.cells, cell)

    :wet(height) = levels[cell] else continue
    weight = i128(shared_length(target, sources.cells[cell]))
    area += weight * height
    length += weight
  }

  prove length == wet_length(target, levels, sources.cells, sources.cells.size)
  prove area == wet_area(target, levels, sources.cells, sources.cells.size)
  if length == 0 { return :dry }
  :wet(Height((2 * area + length).floor_div(2 * length)))
}
