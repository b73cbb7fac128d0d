// Says what a model is owed, from nothing but what the two models declared and what its partner
// reported. It's for claims, and never runs.
import ./backlog { portion }
import ./dike { Stretch }
import ./model { Model }
import ./shares { share }
import ./units { Liters }

// A sender's reports, by step. Each has a volume for each of its cells.
pub type Reports = List<List<Liters>>

pub spec fn volume(reports: [List<Liters>], step: Int, cell: Int) -> Int {
  if 0 <= step < reports.size { reports[step].get(cell) else 0 } else { 0 }
}

// How much had left one of the sender's cells by `time`.
pub spec fn outflow(reports: [List<Liters>], step_length: Int, cell: Int, time: Int) -> Int {
  range_list(0, reports.size).sum(step => {
    portion(volume(reports, step, cell), step * step_length, (step + 1) * step_length, time)
  })
}

// How much one of the receiver's cells should have had by `time`.
pub spec fn owed(
  reports: [List<Liters>],
  sender: Model,
  target: Stretch,
  targets: [Stretch],
  time: Int,
) -> Int {
  sources = sender.boundary.cells
  range_list(0, sources.size).sum(cell => {
    share(outflow(reports, sender.step_length, cell, time), sources[cell], target, targets)
  })
}

pub proof fn outflow_after_report(reports: [List<Liters>], liters: List<Liters>, step_length: Int) {
  spec from = reports.size * step_length

  claim every cell in 0..liters.size {
    every time: Int {
      outflow(reports + [liters], step_length, cell, time)
        == outflow(reports, step_length, cell, time)
          + portion(liters[cell], from, from + step_length, time)
    }
  }
}

// What's owed for a time that has been reported doesn't depend on the reports that follow.
pub proof fn later_reports_change_nothing(
  early: [List<Liters>],
  late: [List<Liters>],
  sender: Model,
  targets: [Stretch],
  time: Int,
) {
  require early.is_prefix_of(late) and time <= early.size * sender.step_length

  claim every target in targets {
    owed(late, sender, target, targets, time) == owed(early, sender, target, targets, time)
  }

  prove every cell: Int {
    outflow(late, sender.step_length, cell, time) == outflow(early, sender.step_length, cell, time)
  } by {
    outflow_ignores_later_reports(early, late, sender.step_length, cell, time)
  }
}

proof fn outflow_ignores_later_reports(
  early: [List<Liters>],
  late: [List<Liters>],
  step_length: Int,
  cell: Int,
  time: Int,
) {
  require step_length > 0 and early.is_prefix_of(late) and time <= early.size * step_length

  claim outflow(late, step_length, cell, time) == outflow(early, step_length, cell, time)

  prove range_list(early.size, late.size).sum(step => {
    portion(volume(late, step, cell), step * step_length, (step + 1) * step_length, time)
  }) == 0
}

// Some water was reported for this cell in a step that shares a moment with the period.
pub spec fn has_flowed(
  reports: [List<Liters>],
  step_length: Int,
  cell: Int,
  from: Int,
  to: Int,
) -> Bool {
  any step in 0..reports.size {
    volume(reports, step, cell) > 0 and step * step_length < to and from < (step + 1) * step_length
  }
}

pub proof fn outflow_needs_a_report(
  reports: [List<Liters>],
  step_length: Int,
  cell: Int,
  from: Int,
  to: Int,
) {
  require step_length > 0 and from <= to

  claim outflow(reports, step_length, cell, from) == outflow(reports, step_length, cell, to)
    or has_flowed(reports, step_length, cell, from, to)
}
