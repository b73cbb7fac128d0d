// One run: two models that exchange water and levels, and what each is waiting for.
import ./circle { Wait, explain_circle }
import ./flow { Flow }
import ./gauges { Gauges }
import ./history { kept_count }
import ./memory { Growth }
import ./model { Model }
import ./move { Move, Outcome, make_move }
import ./refusal { Refusal }
import ./seat { Seat, Side, other }
import ./units { Time, max_time }
import ./waiting {
  has_absent_partner, is_in_order, is_lacking, is_partner_absent, is_waiting, lack_for,
  lacks_levels,
}

pub type Run {
  pub readonly seats: List<Seat> = [],
  pub readonly flows: List<Flow> = [],  // by the side that sends
  pub readonly gauges: List<Frozen<Gauges>> = [],  // likewise
  pub readonly last_circle: Text? = none,  // explains the last circular wait, until a move is made
}
  claim @seats.size <= 2 and @flows.size == if @seats.size == 2 { 2 } else { 0 }
  claim @seats.size < 2 or @seats[0].model.name != @seats[1].model.name
  claim every side, flow in @flows {
    flow.sender == @seats[side].model and flow.receiver == @seats[1 - side].model
  }
  claim @gauges.size == @flows.size
  claim every side, gauges in @gauges {
    gauges.sender == @seats[side].model
      and gauges.receiver == @seats[1 - side].model
      and gauges.oldest <= @seats[1 - side].history.oldest()
  }
  // A model's latest gauge is of its next step, or of one that it has reported.
  claim every side, gauges in @gauges {
    if gauges.latest is some(latest) {
      latest.time == @flows[side].backlog.reported_until
        or latest.time + gauges.sender.step_length <= @flows[side].backlog.reported_until
    }
  }
  // A model's history has an input for each step that it has taken, and each is still the right
  // one.
  claim every side, seat in @seats {
    seat.history.steps == steps_taken(@flows, side)
      and seat.history.limit == kept_count(seat.model.boundary.cells.size)
  }
  claim every side, seat in @seats {
    every step, input in seat.history.all {
      @flows.size == 2 and input.step == step and @flows[1 - side].owes(input.value)
    }
  }
  // A model that has gone back has only kept steps between it and the next new one.
  claim every seat in @seats {
    if seat.next_take is some(next) { seat.history.oldest() <= next <= seat.history.steps }
  }
  // A model can replay only steps that it has reported, and only `resume` lets it.
  claim every side, seat in @seats { seat.replays_before <= steps_reported(@flows, side) }
  claim every method except [resume] {
    every side, seat in @seats {
      seat.replays_before
        == if side < old @seats.size { old @seats[side].replays_before } else { 0 }
    }
  }
  // No later method can get around what `join` and `attempt` claim.
  claim every method except [join, attempt] { @flows == old @flows }
  claim every method except [join, attempt] { @gauges == old @gauges }
  claim every method except [join] {
    @seats.size == old @seats.size
      and every side, seat in @seats { seat.model == old @seats[side].model }
  }
  // Only `resume` hands a model to another connection.
  claim every method except [resume] {
    every side, seat in old @seats {
      side < @seats.size
        and @seats[side].serial == seat.serial
        and (seat.left_at is none or @seats[side].left_at is not none)
    }
  }
  // Only `resume` gives a choice of step, and only `attempt` uses that up or changes what's kept.
  claim every method except [resume] {
    every side, seat in @seats {
      if seat.next_take is none {
        side < old @seats.size and old @seats[side].next_take is none
      }
    }
  }
  claim every method except [attempt] {
    every side, seat in old @seats {
      side < @seats.size
        and @seats[side].history == seat.history
        and (@seats[side].next_take is none or @seats[side].next_take == seat.next_take)
    }
  }
  // A model that has a circular wait to be told of isn't held back.
  claim every seat in @seats { seat.untold_circle is none or seat.need is none }
  // **No deadlock.** The two models are never both held back.
  claim @seats.size < 2
    or not (is_waiting(@seats, @flows, @gauges, 0) and is_waiting(@seats, @flows, @gauges, 1))

pub fn Run.new() -> Run {
  claim result.seats.is_empty()

  Run {}
}

// ## Joining

pub fn Run.join(edit self, take model: Model, serial: Int) -> Side {
  claim succeeds
    == (old @seats.size < 2 and every seat in old @seats { seat.model.name != old model.name })
  claim if fails { self == old self }
  claim if succeeds {
    result == old @seats.size and @seats == old @seats + [Seat(old model, serial)]
  }

  // A run begins with no water, and nothing reported, taken or finished.
  claim if succeeds {
    every flow in @flows {
      flow.sent() == 0
        and flow.delivered() == 0
        and flow.reports.is_empty()
        and flow.backlog.released_until == 0
        and not flow.is_finished
    }
  }

  claim if succeeds {
    every gauges in @gauges { gauges.latest is none }
  }

  if @seats.any(seat => seat.model.name == model.name) {
    fail Refusal(:exists, "{model.name} has already joined this run")
  }

  if @is_paired() { fail Refusal(:exists, "this run already has two models") }
  if @seats.first() is some(first) {
    @flows = [Flow(first.model, model), Flow(model, first.model)]
    @gauges = [Frozen.of(Gauges(first.model, model)), Frozen.of(Gauges(model, first.model))]
  }

  @seats.push(Seat(model, serial))
  @seats.size - 1
}

// Whether both models have joined. Until they have, there are no flows and no gauges.
pub fn Run.is_paired(self) -> Bool { @seats.size == 2 }

// ## Leaving and resuming

pub fn Run.leave(edit self, side: Side, now: MonotonicTime) {
  require side < @seats.size
  claim @flows == old @flows

  // Its wait is over, and its partner's is left alone.
  claim @seats == (old @seats).with_item_at(side, Seat {
    ..old @seats[side],
    need: none,
    untold_circle: none,
    left_at: now,
  })

  @seats[side].need = none
  @seats[side].untold_circle = none
  @seats[side].left_at = now
}

// Where a model that resumes has got to.
pub data Progress { side: Side, next_report: Int, next_input: Int }

// If it's forced, the model may still be connected.
pub fn Run.resume(edit self, name: Str, serial: Int, is_forced: Bool) -> Progress {
  claim @flows == old @flows
  claim fails == every seat in old @seats {
    seat.model.name != name or (seat.left_at is none and not is_forced)
  }

  claim if fails { self == old self }

  // It takes up the model that was named, ends any wait of that one, and gives it a choice of step.
  // Its partner is left alone.
  claim if succeeds {
    result.side < @seats.size
      and @seats[result.side].model.name == name
      and (is_forced or old @seats[result.side].left_at is not none)
      and @seats == (old @seats).with_item_at(result.side, Seat {
        ..old @seats[result.side],
        serial,
        forced_serial: if is_forced { serial } else { old @seats[result.side].forced_serial },
        need: none,
        untold_circle: none,
        left_at: none,
        next_take: none,
        replays_before: result.next_report,
      })
  }

  claim if succeeds {
    result.next_report == steps_reported(@flows, result.side)
      and result.next_input == @seats[result.side].history.all.size
  }

  side = @seats.find_where(seat => seat.model.name == name)
    else fail Refusal(:unknown, "this run has no model named {name}")
  if @seats[side].left_at is none and not is_forced {
    fail Refusal(:in_use, "{name} is still connected")
  }

  next_report = if @is_paired() { @flows[side].next_report() } else { 0 }
  @seats[side].serial = serial
  if is_forced { @seats[side].forced_serial = serial }
  @seats[side].need = none
  @seats[side].untold_circle = none
  @seats[side].left_at = none
  @seats[side].next_take = none
  @seats[side].replays_before = next_report
  Progress { side, next_report, next_input: @seats[side].history.steps }
}

// When the last model left, or none if one is connected.
pub fn Run.empty_since(self) -> MonotonicTime? {
  claim if result is some(since) {
    every seat in @seats { seat.left_at is some(left_at) and left_at <= since }
  }

  if @seats.any(seat => seat.left_at is none) { return none }
  @seats.filter_map(seat => seat.left_at).max()
}

// ## Exchanging water and levels

// Makes the move if it can be made now. If it's held, try it again once `is_due`.
pub fn Run.attempt(edit self, side: Side, move: Move, now: MonotonicTime) -> Outcome {
  require side < @seats.size

  spec untold = old @seats[side].untold_circle
  spec taken = steps_taken(old @flows, side)
  spec oldest = max(taken - kept_count(old @seats[side].model.boundary.cells.size), 0)
  spec replays =
    move is :gauge(step, _) | :report(step, _) and 0 <= step < old @seats[side].replays_before
  spec lack = lack_for(old @seats[side], old @flows, old @gauges, side, move)
  spec closes_circle = untold is none
    and lack is not none
    and old @seats.size == 2
    and is_waiting(old @seats, old @flows, old @gauges, 1 - side)

  // The outcome answers the move that was made.
  claim match result {
    :gauged(step) => move is :gauge(asked, _)
      and step == asked
      and (replays or (step == old @flows[side].reports.size and not old @flows[side].is_finished))
    :levels(reading) => move is :look(step) and reading.step == step
    :reported(step) => move is :report(asked, _)
      and step == asked
      and (replays or (step == old @flows[side].reports.size and not old @flows[side].is_finished))
    :input(input) => move is :take_input(step) and input.step == step
    :finished => move is :finish(steps) and steps == @flows[side].reports.size
    :refused(_) | :held(_) => @flows == old @flows
  }

  // **Only its own word.** A report is booked just as it was made, cell by cell, unless it's a
  // replay. Nothing else adds a report or ends a flow, and a model can do neither for its partner.
  claim if @flows.size == 2 {
    if not replays and result is :reported(_) and move is :report(_, liters) {
      @flows[side].reports == old @flows[side].reports + [liters]
    } else {
      @flows[side].reports == old @flows[side].reports
    }
  }

  claim if @flows.size == 2 {
    @flows[side].is_finished == (old @flows[side].is_finished or result is :finished)
      and @flows[1 - side].reports == old @flows[1 - side].reports
      and @flows[1 - side].is_finished == old @flows[1 - side].is_finished
  }

  // No period is passed over, even a dry one, unless its input is handed to the receiver.
  claim if @flows.size == 2 {
    @flows[side].backlog.released_until == old @flows[side].backlog.released_until
      and (result is :input(_) or @flows[1 - side] == old @flows[1 - side])
  }

  // **On time.** Each cell is handed just what the partner's reports owe it for the step.
  claim if result is :input(input) { @flows[1 - side].owes(input) }

  // **Never twice.** Each input follows the one before, unless the model has resumed since. Any
  // input uses up that choice. Nothing else does, nor any move of the partner.
  claim every each, seat in @seats {
    if each == side and result is :input(input) {
      (old @seats[side]).may_take(input.step) and seat.next_take == input.step + 1
    } else {
      seat.next_take == old @seats[each].next_take and seat.history == old @seats[each].history
    }
  }

  // An input for a step that was already taken is just what it was the first time, and it isn't
  // counted again.
  claim if result is :input(input) {
    if input.step < taken {
      input == old @seats[side].history.all[input.step].value
        and @seats[side].history == old @seats[side].history
        and @flows == old @flows
    } else {
      @seats[side].history.all == old @seats[side].history.all + [Frozen.of(input)]
    }
  }

  // **Nothing lost.** A model that has resumed can have any of its latest inputs again, at once,
  // and then each that follows. It's told if the step that it chose is too old.
  claim if untold is none and move is :take_input(step) and (old @seats[side]).may_take(step) {
    (if oldest <= step < taken { result is :input(_) })
      and (if 0 <= step < oldest { result is :refused(Refusal { code: :limit, .. }) })
  }

  claim if @flows.size == 2 and untold is none and move is :take_input(step) {
    if step > taken or not (old @seats[side]).may_take(step) {
      result is :refused(Refusal { code: :out_of_step, .. })
    }
  }

  // An input comes from the partner, which has reported all of its period.
  claim if result is :input(input) { input.to <= @flows[1 - side].backlog.reported_until }

  // A model's outflow grows by just what it's told was reported, and its inflow's deliveries by
  // just what it's handed, unless that's a replay or a repeat.
  claim if @flows.size == 2 {
    @flows[side].sent()
        == old @flows[side].sent()
          + if not replays and result is :reported(_) and move is :report(_, liters) {
            liters.sum()
          } else {
            0
          }
      and @flows[side].delivered() == old @flows[side].delivered()
      and @flows[1 - side].sent() == old @flows[1 - side].sent()
  }

  claim if result is :input(input) and input.step >= taken {
    input.from == old @flows[1 - side].backlog.released_until
      and input.to == @flows[1 - side].backlog.released_until
      and input.liters.size == @flows[1 - side].shares.received.size
      and every cell, liters in input.liters {
        liters >= 0
          and @flows[1 - side].shares.received[cell]
            == old @flows[1 - side].shares.received[cell] + liters
      }
  }

  claim if @flows.size == 2 and not (result is :input(input) and input.step < taken) {
    @flows[1 - side].delivered()
      == old @flows[1 - side].delivered()
        + if result is :input(input) { input.liters.sum() } else { 0 }
  }

  // A model gets its next input if that has been reported, once it's been told of any circular
  // wait.
  claim if @flows.size == 2
      and old @seats[side].untold_circle is none
      and move is :take_input(step) {
    if step == taken
        and (old @seats[side]).may_take(step)
        and (step + 1) * @seats[side].model.step_length
          <= old @flows[1 - side].backlog.reported_until {
      result is :input(_)
    }
  }

  // **Levels move no water.**
  claim if move is :gauge(_, _) | :look(_) { @flows == old @flows }

  // A gauge is booked just as it was made, at the start of its step, unless it's a replay. Nothing
  // else adds one.
  claim every each, gauges in @gauges {
    if each == side and not replays and result is :gauged(step) and move is :gauge(_, levels) {
      (old @gauges[side]).accepts(step * gauges.sender.step_length, levels)
        and gauges.all
          == (old @gauges[side].all).with_entry(step * gauges.sender.step_length, levels)
    } else {
      gauges.all == old @gauges[each].all
    }
  }

  // **Never from later.** A look shows the partner's latest gauge by the start of the step, or says
  // that there's none, and only once that's settled.
  claim if result is :levels(reading) { @gauges[1 - side].shows(reading) }
  claim if move is :look(step)
      and result is :levels(_) | :refused(Refusal { code: :no_levels, .. }) {
    not lacks_levels(
      @flows[1 - side],
      @gauges[1 - side].value,
      step * @seats[side].model.step_length,
    )
      and (result is :refused(_))
        == @gauges[1 - side].has_none_by(step * @seats[side].model.step_length)
  }

  // **Settled for good.** Once a moment is settled it stays so, and no gauge up to it ever changes.
  claim every each, gauges in @gauges {
    every moment: Time {
      if not lacks_levels(old @flows[each], old @gauges[each].value, moment) {
        not lacks_levels(@flows[each], gauges.value, moment)
          and every time in 0..=moment { gauges.all.get(time) == (old @gauges[each].all).get(time) }
      }
    }
  }

  claim if @flows.size == 2 and untold is none and move is :look(step) {
    (result is :refused(Refusal { code: :limit, .. }))
      == (step < oldest or step * @seats[side].model.step_length > max_time)
  }

  // **A replay leaves no trace.** It books no water and no levels, and it never waits.
  claim if replays {
    @flows == old @flows and @gauges == old @gauges and result is not :held(_)
  }

  claim if replays and untold is none { answers_replay(@flows[side], move, result) }

  // **No water unaccounted for.** Whenever a model is told that a step is reported, just as many
  // liters are booked for that step as it sent.
  claim if result is :reported(step) and move is :report(_, liters) {
    0 <= step < @flows[side].reports.size and @flows[side].reports[step].sum() == liters.sum()
  }

  // A step that's neither a replay nor the next one is a slip.
  claim if @flows.size == 2 and untold is none and move is :gauge(step, _) | :report(step, _) {
    if not replays and step != old @flows[side].reports.size and not @flows[side].is_finished {
      result is :refused(Refusal { code: :out_of_step, .. })
    }
  }

  // No move is refused or held back if it's in order and lacks nothing.
  claim if untold is none
      and lack is none
      and is_in_order(old @seats[side], old @flows, old @gauges, side, move) {
    result is :gauged(_) | :levels(_) | :reported(_) | :input(_) | :finished
      or (move is :look(_) and result is :refused(Refusal { code: :no_levels, .. }))
  }

  // A model is held back only for something that it still lacks.
  claim (result is :held(_)) == @is_held(side)
  claim if result is :held(need) { lack == need and @seats[side].need == need }
  claim (result is :held(_) | :refused(Refusal { code: :absent, .. }))
    == (untold is none and lack is not none and not closes_circle)
  claim if result is :held(_) { not has_absent_partner(@seats, side, now) }
  claim if result is :refused(Refusal { code: :absent, .. }) {
    has_absent_partner(@seats, side, now)
  }

  // **Both are told.** A circular wait is declared just when there is one. The partner is given the
  // same words at its next attempt, and `status` shows them until a move is made.
  claim (result is :refused(Refusal { code: :circular_wait, .. }))
    == (closes_circle or untold is not none)
  claim if untold is some(words) { result is :refused(refusal) and refusal.reason == words }
  claim @seats[side].untold_circle is none and @seats[side].left_at == old @seats[side].left_at
  claim if closes_circle {
    result is :refused(refusal)
      and @last_circle == refusal.reason
      and @seats[1 - side]
        == Seat { ..old @seats[1 - side], need: none, untold_circle: refusal.reason }
  } else {
    (@seats.size < 2 or @seats[1 - side] == old @seats[1 - side])
      and @last_circle == if result is :refused(_) | :held(_) { old @last_circle } else { none }
  }

  // The steps from here on tie the history to the flows, and say which paths lack nothing.
  prove @seats[side].history.steps == taken and @seats[side].history.oldest() == oldest
  @seats[side].need = none
  if @seats[side].untold_circle.take() is some(circle) {
    return :refused(Refusal(:circular_wait, circle))
  }

  if not @is_paired() {
    @seats[side].need = :partner
    return :held(:partner)
  }

  outcome = make_move(edit @flows, edit @gauges, edit @seats[side], side, move) catch refusal {
    prove lack is none
    prove refusal.code is not :absent | :circular_wait
    return :refused(refusal)
  }

  // Only a new input adds a step, and no move changes what was owed for an earlier one.
  prove steps_taken(@flows, 1 - side) == steps_taken(old @flows, 1 - side)
  prove steps_taken(@flows, side)
    == taken + if outcome is :input(input) and input.step == taken { 1 } else { 0 }
  prove if outcome is :input(input) { input.step <= taken and @flows[1 - side].owes(input) }
  prove every each, seat in @seats {
    every step, input in seat.history.all {
      @flows.size == 2 and input.step == step and @flows[1 - each].owes(input.value)
    }
  }

  prove (outcome is :held(_)) == (lack is not none)
  :held(need) = outcome else {
    @last_circle = none
    return outcome
  }

  // This step saves the claims on waiting a long search.
  prove lack == need

  // Both models are told of a circular wait, so what they see doesn't depend on who asked last.
  if @seats[other(side)].need is some(partner_need)
      and is_lacking(@flows, @gauges, other(side), partner_need) {
    circle =
      explain_circle(@flows, [Wait { side, need }, Wait { side: other(side), need: partner_need }])
    @last_circle = circle
    @seats[other(side)].need = none
    @seats[other(side)].untold_circle = circle
    return :refused(Refusal(:circular_wait, circle))
  }

  if is_partner_absent(@seats, side, now) {
    partner = @seats[other(side)].model.name
    return :refused(Refusal(:absent, "this has to wait for {partner}, which has disconnected"))
  }

  @seats[side].need = need
  outcome
}

// How the move's next attempt may add to the run, or none if it needs no room.
pub fn Run.growth(self, side: Side, move: Move) -> Growth? {
  seat = @seats[side]

  // Its wait has ended in a circle or in its partner's absence, and only an attempt tells it so.
  if seat.untold_circle is not none or @is_held(side) { return none }
  match move {
    :gauge(_, _) | :report(_, _) if not seat.is_replay(move) => :booking
    :take_input(step) if step == seat.history.steps => if step < seat.history.limit {
      :another_input
    } else {
      :newer_input
    }
    else => none
  }
}

// How many of a model's steps have had their input, which is also the number of the next new one.
spec fn steps_taken(flows: [Flow], side: Int) -> Int {
  if flows.get(1 - side) is some(inflow) { inflow.next_input() } else { 0 }
}

spec fn steps_reported(flows: [Flow], side: Int) -> Int {
  if flows.get(side) is some(outflow) { outflow.reports.size } else { 0 }
}

// Whether this is the right outcome for a replay by the flow's sender.
spec fn answers_replay(flow: Flow, move: Move, outcome: Outcome) -> Bool {
  cells = flow.sender.boundary.cells.size
  oldest = flow.reports.size - kept_count(cells)
  match move {
    :gauge(step, _) | :report(step, _) if step < oldest =>
      outcome is :refused(Refusal { code: :limit, .. })
    :gauge(_, levels) if levels.size == cells => outcome is :gauged(_)
    :report(step, liters) if liters.size == cells => outcome is :reported(_)
      or (outcome is :refused(Refusal { code: :exists, .. }) and flow.reports.get(step) != liters)
    else => outcome is :refused(Refusal { code: :bad_request, .. })
  }
}

// ## Waiting

// A model that has been woken keeps its `need` until it tries again, so that alone says too little.
pub fn Run.is_held(self, side: Side) -> Bool {
  claim result == is_waiting(@seats, @flows, @gauges, side)

  need = @seats[side].need else return false
  not @is_paired() or is_lacking(@flows, @gauges, side, need)
}

// Whether a move that was held would now have another outcome.
pub fn Run.is_due(self, side: Side, now: MonotonicTime) -> Bool {
  claim result
    == (not is_waiting(@seats, @flows, @gauges, side) or has_absent_partner(@seats, side, now))

  not @is_held(side) or is_partner_absent(@seats, side, now)
}
