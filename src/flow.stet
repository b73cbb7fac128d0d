// The water that goes in one direction, from a sender to a receiver. Only this module can change
// it, so its claims hold whatever the connections do.
import ./backlog { Backlog, portion, releases_what_was_reported }
import ./dike { Stretch }
import ./history { History, kept_count }
import ./ledger {
  Reports, has_flowed, later_reports_change_nothing, outflow, outflow_after_report,
  outflow_needs_a_report, owed,
}
import ./model { Model }
import ./receipt { Receipt }
import ./refusal { Refusal, beyond_time_limit }
import ./shares {
  Shares, apportion, due, due_follows_the_dike, neighbors, overlapping_pairs, with_nowhere_to_go,
}
import ./units { Liters, Time, max_liters, max_time }

// These bound the memory that a backlog can take, which is up to two parcels for each step of lead.
const max_lead_steps = 1000
const max_lead_volumes = 5_000_000

pub type Flow {
  pub readonly sender: Model,
  pub readonly receiver: Model,
  pub readonly backlog: Backlog,
  pub readonly shares: Frozen<Shares>,      // where the water that the backlog has released went
  pub readonly is_finished: Bool = false,   // the sender has made its last report
  pub readonly receipts: History<Receipt>,  // for its latest reports
  pub readonly reports: ProofOnly<Reports> = proof_only([]),
}
  claim @backlog.reported.size == @sender.boundary.cells.size
  claim @backlog.reported_until % @sender.step_length == 0
  claim @backlog.released_until % @receiver.step_length == 0
    or (@is_finished and @backlog.released_until == @backlog.reported_until)
  claim @backlog.reported.sum() <= max_liters
  claim @shares.received.sum() + @shares.stranded + @shares.rounding == @backlog.released.sum()
  claim @shares.received.size == @receiver.boundary.cells.size
  // Each cell has received exactly its share of all that has been released.
  claim every cell, target in @receiver.boundary.cells {
    @shares.received[cell]
      == due(@backlog.released.value, @sender.boundary.cells, target, @receiver.boundary.cells)
  }
  claim @shares.stranded
    == with_nowhere_to_go(@backlog.released.value, @sender.boundary.cells, @receiver.boundary.cells)
  claim @shares.rounding == 0
    or @shares.rounding < overlapping_pairs(@sender.boundary.cells, @receiver.boundary.cells)
  // The backlog keeps only totals and merged parcels, but they tell the same story as the reports.
  claim @backlog.reported_until == @reports.size * @sender.step_length
  claim @backlog.reported.sum() == @reports.sum(liters => liters.sum())
  claim every cell, liters in @backlog.released.value {
    liters == outflow(@reports, @sender.step_length, cell, @backlog.released_until)
  }
  claim every cell in 0..@backlog.reported.size {
    every time: Time {
      if time >= @backlog.released_until
          and (time % @receiver.step_length == 0 or time >= @backlog.reported_until) {
        @backlog.sent_by(cell, time) == outflow(@reports, @sender.step_length, cell, time)
      }
    }
  }
  // Each report has its receipt.
  claim @receipts.steps == @reports.size
    and @receipts.limit == kept_count(@sender.boundary.cells.size)
  claim every step, liters in @reports {
    liters.size == @sender.boundary.cells.size and @receipts.all[step] == Receipt(liters)
  }

pub fn Flow.new(take sender: Model, take receiver: Model) -> Flow {
  claim result.sent() == 0 and result.delivered() == 0 and result.backlog.reported_until == 0

  backlog = Backlog(sender.boundary.cells.size)
  shares = apportion(backlog.released.value, sender.boundary.value, receiver.boundary.value)
  receipts = History<Receipt>(sender.boundary.cells.size)
  Flow { sender, receiver, backlog, shares: Frozen.of(shares), receipts }
}

// ## Balances

pub spec fn Flow.sent(self) -> Int { @backlog.reported.sum() }

pub spec fn Flow.delivered(self) -> Int { @shares.received.sum() }

// What's held is `queued`, `rounding` and `stranded`.
pub data Balance { sent: Int, delivered: Int, queued: Int, rounding: Int, stranded: Int }

pub fn Balance.held(self) -> Int { @queued + @rounding + @stranded }

// How much had left one of the sender's cells by the time that the receiver has taken up to.
pub spec fn Flow.released_from(self, cell: Int) -> Int {
  outflow(@reports, @sender.step_length, cell, @backlog.released_until)
}

pub fn Flow.balance(self) -> Balance {
  spec sources = @sender.boundary.cells
  spec targets = @receiver.boundary.cells

  // **Conservation.** Every liter that was sent has been delivered or is held, and no debt is
  // hidden among the amounts that are held.
  claim result.sent == @sent() and result.delivered == @delivered()
  claim result.sent == @reports.sum(liters => liters.sum())
  claim result.sent == result.delivered + result.held()
  claim result.sent == result.delivered + result.queued + result.rounding + result.stranded
  claim result.queued >= 0 and result.rounding >= 0 and result.stranded >= 0
  claim if @backlog.released_until == @backlog.reported_until { result.queued == 0 }

  // **Held for a reason.** Water is queued only until the receiver's steps reach it. After that,
  // it's stranded if no cell overlaps the one that it left, or else it's a fraction of a liter.
  claim result.queued == result.sent - range_list(0, sources.size).sum(cell => @released_from(cell))
  claim result.stranded
    == range_list(0, sources.size)
      .sum(cell => if neighbors(sources[cell], targets) == 0 { @released_from(cell) } else { 0 })
  claim result.rounding == 0 or result.rounding < overlapping_pairs(sources, targets)

  // `queued` can't be negative, since no cell releases more than it has reported.
  proof releases_what_was_reported(@backlog)
  sent = total(@backlog.reported.value)
  Balance {
    sent,
    delivered: total(@shares.received),
    queued: sent - total(@backlog.released.value),
    rounding: @shares.rounding,
    stranded: @shares.stranded,
  }
}

fn total(volumes: [Liters]) -> Int { volumes.sum(liters => Int(liters)) }

// ## Reporting

pub fn Flow.next_report(self) -> Int { @backlog.reported_until / @sender.step_length }

// The sender has to wait while it's this far ahead of the receiver, counting in the longer of their
// steps.
pub fn Flow.is_full(self) -> Bool {
  claim result == @is_too_far_ahead()

  // The limit can't cause a deadlock, since a receiver can always take from a full flow.
  claim if result { not @is_input_pending() and not @has_ended() }

  not @is_finished and not @has_room_at(@backlog.reported_until)
}

// Whether a step that starts at `time` could be reported, if the receiver took no more.
pub fn Flow.has_room_at(self, time: Int) -> Bool {
  steps = (max_lead_volumes / max(@sender.boundary.cells.size, 1)).clamp(1, max_lead_steps)
  time - @backlog.released_until < steps * max(@sender.step_length, @receiver.step_length)
}

// NOTES.md allows a lead of as many steps as are kept. The numbers are README.md's for those, so
// that a slip in the constants is caught.
pub spec fn Flow.is_too_far_ahead(self) -> Bool {
  cells = @sender.boundary.cells.size
  steps = if cells > 5000 { max(5_000_000 / cells, 1) } else { 1000 }
  lead = @reports.size * @sender.step_length - @backlog.released_until
  not @is_finished and lead >= steps * @sender.step_length and lead >= steps * @receiver.step_length
}

pub spec fn Flow.is_valid_report(self, step: Int, liters: [Liters]) -> Bool {
  not @is_finished
    and step == @reports.size
    and liters.size == @sender.boundary.cells.size
    and @sent() + liters.sum() <= max_liters
    and (step + 1) * @sender.step_length <= max_time
}

// Adds the water that left each of the sender's cells during its next step.
pub fn Flow.report(edit self, step: Int, liters: [Liters]) {
  spec from = old @backlog.reported_until
  spec to = from + old @sender.step_length

  claim succeeds
    == (not @is_finished
      and step * @sender.step_length == from
      and liters.size == @sender.boundary.cells.size
      and old @sent() + liters.sum() <= max_liters
      and to <= max_time)
  claim if fails { self == old self }
  claim succeeds or fails Refusal { code: :ended | :out_of_step | :bad_request | :limit, .. }
  claim @shares == old @shares
  claim if succeeds {
    @sent() == old @sent() + liters.sum() and @backlog.reported_until == to
  }

  claim if succeeds { @reports == old @reports + [liters] }
  claim every input: Input {
    if (old self).owes(input) { @owes(input) }
  }

  // The water stays with the cell that it was reported for, spread evenly over the step.
  claim if succeeds {
    every cell in 0..liters.size {
      every time: Time {
        if time % @receiver.step_length == 0 or time >= to {
          @backlog.sent_by(cell, time)
            == (old @backlog).sent_by(cell, time) + portion(liters[cell], from, to, time)
        }
      }
    }
  }

  @check_report(step, liters)
  proof outflow_after_report(@reports, liters, @sender.step_length)
  @backlog.add(liters, @backlog.reported_until + @sender.step_length, @receiver.step_length)
  @receipts.add(Receipt(liters))
  spec earlier = @reports
  @reports = proof_only(@reports + [liters])
  prove every time: Time {
    if time <= from {
      every target in @receiver.boundary.cells {
        @owed_by(target, time) == owed(earlier, @sender, target, @receiver.boundary.cells, time)
      }
    }
  } by {
    later_reports_change_nothing(earlier, @reports, @sender, @receiver.boundary.cells, time)
  }
}

// The sender says how many steps it has reported, so that it can't overlook one that was refused.
pub fn Flow.finish(edit self, steps: Int) {
  claim succeeds == (steps * @sender.step_length == @backlog.reported_until)
  claim @is_finished == (succeeds or old @is_finished)
  claim @backlog == old @backlog and @shares == old @shares

  @check_next_report(steps)
  @is_finished = true
}

fn Flow.check_next_report(self, step: Int) {
  if step != @next_report() {
    fail Refusal(:out_of_step, "the next step to report is {@next_report()}")
  }
}

// The sender can report or gauge only its next step, and none once it has finished.
pub fn Flow.check_open_step(self, step: Int) {
  if @is_finished {
    fail Refusal(:ended, "{@sender.name} has finished reporting")
  }

  @check_next_report(step)
}

pub fn Flow.check_report(self, step: Int, liters: [Liters]) {
  claim succeeds == @is_valid_report(step, liters)

  @check_open_step(step)
  @check_count(liters)

  var room = max_liters - total(@backlog.reported.value)
  for cell, volume in liters {
    invariant room >= 0 and room == max_liters - @sent() - liters[..cell].sum()

    if volume > room {
      fail Refusal(:limit, "a model can send {max_liters} liters in all")
    }

    room -= volume
  }

  if @backlog.reported_until > max_time - @sender.step_length { fail beyond_time_limit() }
}

fn Flow.check_count(self, liters: [Liters]) {
  if liters.size != @sender.boundary.cells.size {
    volumes = @sender.boundary.cells.size.with_noun("volume", "volumes")
    fail Refusal(:bad_request, "a report needs {volumes}, one for each cell")
  }
}

// A replay isn't booked, so to accept other volumes than the first would lose water or create it.
pub fn Flow.check_same_report(self, step: Int, liters: [Liters]) {
  proved require @receipts.oldest() <= step < @reports.size
  claim if liters == @reports[step] { succeeds }
  claim if succeeds { liters.sum() == @reports[step].sum() }
  claim if succeeds { Receipt(liters) == Receipt(@reports[step]) }
  claim succeeds or fails Refusal { code: :bad_request | :exists, .. }

  @check_count(liters)
  receipt = @receipts.at(step)
  if Receipt(liters) != receipt {
    fail Refusal(:exists, "this step was reported with other volumes, whose sum is {receipt.total}")
  }
}

// ## Delivering

// The water that enters each of the receiver's cells during one of its steps.
pub data Input { step: Int, from: Time, to: Time, liters: List<Int> }

pub spec fn Flow.owed_by(self, target: Stretch, time: Int) -> Int {
  owed(@reports, @sender, target, @receiver.boundary.cells, time)
}

// Whether this is the right input for its step, going by the reports alone.
pub spec fn Flow.owes(self, input: Input) -> Bool {
  step_end = (input.step + 1) * @receiver.step_length
  reported_until = @reports.size * @sender.step_length
  input.from == input.step * @receiver.step_length
    and input.from < input.to
    and input.to == min(step_end, reported_until)
    and (input.to == step_end or @is_finished)
    and input.liters.size == @receiver.boundary.cells.size
    and every cell, target in @receiver.boundary.cells {
      input.liters[cell] == @owed_by(target, input.to) - @owed_by(target, input.from)
    }
}

pub fn Flow.next_input(self) -> Int { @backlog.released_until.ceil_div(@receiver.step_length) }

// The sender has to have reported this far before the next input is known.
pub fn Flow.needed_until(self) -> Int { @backlog.released_until + @receiver.step_length }

// The sender is yet to report some of the receiver's next step.
pub spec fn Flow.lacks_reports(self) -> Bool {
  not @is_finished
    and @reports.size * @sender.step_length < @backlog.released_until + @receiver.step_length
}

pub fn Flow.is_input_pending(self) -> Bool {
  claim result == @lacks_reports()

  not @is_finished and @backlog.reported_until < @needed_until()
}

// There will be no more input.
pub fn Flow.has_ended(self) -> Bool {
  @is_finished and @backlog.released_until == @backlog.reported_until
}

// Hands over the input for the receiver's next step, or returns none if that's pending or the flow
// has ended. If the sender finished partway through the step, the input's period stops there.
pub fn Flow.deliver(edit self) -> Input? {
  spec step_end = old @backlog.released_until + old @receiver.step_length

  claim (result is none)
    == if @is_finished {
      @backlog.reported_until == old @backlog.released_until
    } else {
      @backlog.reported_until < step_end
    }

  claim if result is none { self == old self }
  claim @backlog.reported == old @backlog.reported
  claim @backlog.reported_until == old @backlog.reported_until

  claim @reports == old @reports
  claim if result is some(input) { @owes(input) }
  claim if result is some(input) {
    input.step == (old self).next_input() and @next_input() == input.step + 1
  }

  // **Never early.** The sender has reported the whole period. It begins where the last one ended.
  claim if result is some(input) {
    input.to <= @backlog.reported_until
      and input.from == old @backlog.released_until
      and input.from == input.step * @receiver.step_length
      and input.to == min(step_end, @backlog.reported_until)
      and input.to == @backlog.released_until
  }

  // **Conservation.** What counts as delivered is exactly what's handed over.
  claim if result is some(input) {
    @delivered() == old @delivered() + input.liters.sum()
      and input.liters.size == @receiver.boundary.cells.size
      and every cell, liters in input.liters {
        liters >= 0 and @shares.received[cell] == old @shares.received[cell] + liters
      }
  }

  // **On time.** What has been released is what had left each cell by the end of the period.
  claim if result is some(input) {
    every cell, liters in @backlog.released.value {
      liters == (old @backlog).sent_by(cell, input.to)
    }
  }

  claim every cell in 0..@backlog.reported.size {
    every time: Time {
      if time >= @backlog.released_until {
        @backlog.sent_by(cell, time) == (old @backlog).sent_by(cell, time)
      }
    }
  }

  // **Only next door.** A cell gets water only if some left an overlapping cell in the period.
  claim if result is some(input) {
    every cell, target in @receiver.boundary.cells {
      input.liters[cell] == 0 or any other, source in @sender.boundary.cells {
        @backlog.released[other] > old @backlog.released[other]
          and source.from < target.to
          and target.from < source.to
      }
    }
  }

  if @is_input_pending() or @has_ended() { return none }
  step = @next_input()
  from = @backlog.released_until
  to = Time(min(@needed_until(), @backlog.reported_until))

  spec earlier = @backlog.released.value
  @backlog.release(to)
  shares = apportion(@backlog.released.value, @sender.boundary.value, @receiver.boundary.value)
  liters =
    List.filled_by(shares.received.size, cell => shares.received[cell] - @shares.received[cell])
  prove every cell, target in @receiver.boundary.cells {
    liters[cell] == 0
      or liters[cell] > 0 and any other, source in @sender.boundary.cells {
        @backlog.released[other] > earlier[other]
          and source.from < target.to
          and target.from < source.to
      }
  } by {
    due_follows_the_dike(
      earlier, @backlog.released.value, @sender.boundary.cells, target, @receiver.boundary.cells,
    )
  }

  @shares = Frozen.of(shares)
  Input { step, from, to, liters }
}

// ## What follows for every input

// **Either pace.** Two flows between the same models owe the same input for a step, if they got
// the same reports, though one may have got further with them.
pub proof fn same_reports_give_same_input(slow: Flow, fast: Flow, first: Input, second: Input) {
  require slow.sender == fast.sender and slow.receiver == fast.receiver
  require slow.reports.is_prefix_of(fast.reports)
  require if slow.is_finished { slow.reports == fast.reports }
  require slow.owes(first) and fast.owes(second) and first.step == second.step

  claim first == second

  spec targets = slow.receiver.boundary.cells
  later_reports_change_nothing(slow.reports, fast.reports, slow.sender, targets, first.from)
  later_reports_change_nothing(slow.reports, fast.reports, slow.sender, targets, first.to)
}

// **Only next door.** A cell is owed water only if some was reported for an overlapping cell, in a
// step that overlaps the input's period.
pub proof fn water_comes_from_next_door(flow: Flow, input: Input) {
  require flow.owes(input)

  claim every cell, target in flow.receiver.boundary.cells {
    input.liters[cell] == 0 or any other, source in flow.sender.boundary.cells {
      source.from < target.to
        and target.from < source.to
        and has_flowed(flow.reports, flow.sender.step_length, other, input.from, input.to)
    }
  }

  spec step_length = flow.sender.step_length
  prove every other in 0..flow.sender.boundary.cells.size {
    outflow(flow.reports, step_length, other, input.from)
        == outflow(flow.reports, step_length, other, input.to)
      or has_flowed(flow.reports, step_length, other, input.from, input.to)
  } by {
    outflow_needs_a_report(flow.reports, step_length, other, input.from, input.to)
  }
}
