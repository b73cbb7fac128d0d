// Apportions water in space, from one model's cells to the other's.
//
// Shares are always taken of a cell's total since the run began, and rounded down. So a fraction of
// a liter waits until later water makes it whole, and rounding errors can't add up over the steps.
import ./dike { Boundary, Stretch, overlap, overlapping, shared_length }
import ./units { Liters }

// ## The rule

// How much of a stretch has one of the targets beside it.
pub spec fn covered(source: Stretch, targets: [Stretch]) -> Int {
  targets.sum(target => overlap(source, target))
}

// What one target gets of one source's water: its part of the covered length, rounded down.
pub spec fn share(liters: Int, source: Stretch, target: Stretch, targets: [Stretch]) -> Int {
  whole = covered(source, targets)
  if whole <= 0 { 0 } else { liters * overlap(source, target) / whole }
}

// What one target gets from all the sources.
pub spec fn due(totals: [Liters], sources: [Stretch], target: Stretch, targets: [Stretch]) -> Int {
  range_list(0, min(totals.size, sources.size))
    .sum(cell => share(totals[cell], sources[cell], target, targets))
}

// How many targets have some length of the dike in common with the source.
pub spec fn neighbors(source: Stretch, targets: [Stretch]) -> Int {
  targets.count(target => source.from < target.to and target.from < source.to)
}

pub spec fn overlapping_pairs(sources: [Stretch], targets: [Stretch]) -> Int {
  sources.sum(source => neighbors(source, targets))
}

// The water from the sources that have no neighbor.
pub spec fn with_nowhere_to_go(totals: [Liters], sources: [Stretch], targets: [Stretch]) -> Int {
  range_list(0, min(totals.size, sources.size))
    .sum(cell => if neighbors(sources[cell], targets) == 0 { totals[cell] } else { 0 })
}

// A target is never due less because more was sent. If it's due more, then more was sent from a
// stretch that has a point of the dike in common with it.
pub proof fn due_follows_the_dike(
  earlier: [Liters],
  later: [Liters],
  sources: [Stretch],
  target: Stretch,
  targets: [Stretch],
) {
  require earlier.size == later.size == sources.size
  require every cell in 0..sources.size { earlier[cell] <= later[cell] }

  spec gain = due(later, sources, target, targets) - due(earlier, sources, target, targets)
  claim gain >= 0
  claim gain == 0 or any cell, source in sources {
    later[cell] > earlier[cell] and source.from < target.to and target.from < source.to
  }

  prove every cell, source in sources {
    share(earlier[cell], source, target, targets) <= share(later[cell], source, target, targets)
  }
}

// ## Working it out

// Where the water ends up.
pub data Shares {
  received: List<Liters>,  // for each target
  stranded: Liters,        // from sources that no target overlaps
  rounding: Liters,        // the fractions that were rounded off, added up
}

pub fn apportion(totals: [Liters], sources: Boundary, targets: Boundary) -> Shares {
  proved require totals.size == sources.cells.size

  // No water is created or lost.
  claim result.received.sum() + result.stranded + result.rounding == totals.sum()

  // Each target gets exactly its due.
  claim result.received.size == targets.cells.size
  claim every cell, target in targets.cells {
    result.received[cell] == due(totals, sources.cells, target, targets.cells)
  }

  claim result.stranded == with_nowhere_to_go(totals, sources.cells, targets.cells)
  claim result.rounding == 0 or result.rounding < overlapping_pairs(sources.cells, targets.cells)

  var shares = Shares {
    received: List.filled(targets.cells.size, Liters(0)),
    stranded: 0,
    rounding: 0,
  }

  for cell, source in sources.cells {
    invariant shares.received.sum() + shares.stranded + shares.rounding == totals[..cell].sum()
    invariant every at, target in targets.cells {
      shares.received[at] == range_list(0, cell)
        .sum(each => share(totals[each], sources.cells[each], target, targets.cells))
    }

    invariant shares.stranded
      == range_list(0, cell).sum(each => if neighbors(sources.cells[each], targets.cells) == 0 {
        totals[each]
      } else {
        0
      })

    invariant shares.rounding == 0
      or shares.rounding < overlapping_pairs(sources.cells[..cell], targets.cells)

    shares.pour(totals[cell], source, targets)
  }

  shares
}

// Adds one source's water.
fn Shares.pour(edit self, liters: Liters, source: Stretch, targets: Boundary) {
  proved require @received.size == targets.cells.size
  claim @received.size == targets.cells.size
  claim @received.sum() + @stranded + @rounding
    == old @received.sum() + old @stranded + old @rounding + liters
  claim every cell, target in targets.cells {
    @received[cell] == old @received[cell] + share(liters, source, target, targets.cells)
  }

  // Water is stranded only if it has nowhere to go.
  spec beside = neighbors(source, targets.cells)
  claim @stranded == old @stranded + if beside == 0 { liters } else { 0 }

  // Rounding holds back less than a liter for each cell that the source overlaps.
  claim old @rounding <= @rounding <= old @rounding + max(beside - 1, 0)

  (first, end) = overlapping(source, targets)
  if first == end {
    @stranded += liters
    return
  }

  whole = targets.cells[first..end].sum(target => shared_length(source, target))
  prove whole == covered(source, targets.cells) and whole > 0
  var poured = 0
  for cell in first..end {
    spec done = targets.cells[first..cell].sum(target => overlap(source, target))

    invariant @received.size == targets.cells.size
    invariant @received.sum() == old @received.sum() + poured
    invariant 0 <= liters * done - poured * whole <= (cell - first) * (whole - 1)
    invariant every at, target in targets.cells {
      @received[at]
        == old @received[at]
          + if at < cell { share(liters, source, target, targets.cells) } else { 0 }
    }

    part = liters.mul_div(shared_length(source, targets.cells[cell]), whole, :floor)
      else panic("a part is no more than the whole")
    @received[cell] += part
    poured += part
  }

  prove beside == end - first by {
    prove neighbors(source, targets.cells[..first]) == 0
    prove neighbors(source, targets.cells[first..end]) == end - first
    prove neighbors(source, targets.cells[end..]) == 0
  }

  prove 0 <= (liters - poured) * whole <= (end - first) * (whole - 1)
  prove 0 <= liters - poured < end - first
  @rounding += liters - poured
}
