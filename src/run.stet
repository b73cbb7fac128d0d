// One run: two models that exchange water and levels, and what each is waiting for.
import ./circle { Wait, explain_circle }
import ./flow { Flow }
import ./gauges { Gauges }
import ./history { kept_count }
import ./model { Model }
import ./move { Move, Outcome, make_move }
import ./promises { Attempt }
import ./refusal { Refusal }
import ./seat { Seat, Side, other }
import ./waiting { has_absent_partner, is_lacking, is_partner_absent, is_waiting }

pub type Run {
  pub readonly seats: List<Seat> = [],
  pub readonly flows: List<Flow> = [],  // by the side that sends
  pub readonly gauges: List<Frozen<Gauges>> = [],  // likewise
  pub readonly last_circle: Text? = none,  // explains the last circular wait, until a move is made
}
  claim @seats.size <= 2 and @flows.size == if @seats.size == 2 { 2 } else { 0 }
  claim @seats.size < 2 or @seats[0].model.name != @seats[1].model.name
  claim every side, flow in @flows {
    flow.sender == @seats[side].model and flow.receiver == @seats[1 - side].model
  }
  claim @gauges.size == @flows.size
  claim every side, gauges in @gauges {
    gauges.sender == @seats[side].model
      and gauges.receiver == @seats[1 - side].model
      and gauges.oldest <= @seats[1 - side].history.oldest()
  }
  // A model's latest gauge is of its next step, or of one that it has reported.
  claim every side, gauges in @gauges {
    if gauges.latest is some(latest) {
      latest.time == @flows[side].backlog.reported_until
        or latest.time + gauges.sender.step_length <= @flows[side].backlog.reported_until
    }
  }
  // A model's history has an input for each step that it has taken, and each is still the right
  // one.
  claim every side, seat in @seats {
    seat.history.steps == steps_taken(@flows, side)
      and seat.history.limit == kept_count(seat.model.boundary.cells.size)
  }
  claim every side, seat in @seats {
    every step, input in seat.history.all {
      @flows.size == 2 and input.step == step and @flows[1 - side].owes(input.value)
    }
  }
  // A model that has gone back has only kept steps between it and the next new one.
  claim every seat in @seats {
    if seat.next_take is some(next) { seat.history.oldest() <= next <= seat.history.steps }
  }
  // A model can replay only steps that it has reported, and only `resume` lets it.
  claim every side, seat in @seats { seat.replays_before <= steps_reported(@flows, side) }
  claim every method except [resume] {
    every side, seat in @seats {
      seat.replays_before
        == if side < old @seats.size { old @seats[side].replays_before } else { 0 }
    }
  }
  // No later method can get around what `join` and `attempt` claim.
  claim every method except [join, attempt] { @flows == old @flows }
  claim every method except [join, attempt] { @gauges == old @gauges }
  claim every method except [join] {
    @seats.size == old @seats.size
      and every side, seat in @seats { seat.model == old @seats[side].model }
  }
  // Only `resume` hands a model to another connection.
  claim every method except [resume] {
    every side, seat in old @seats {
      side < @seats.size
        and @seats[side].serial == seat.serial
        and (seat.left_at is none or @seats[side].left_at is not none)
    }
  }
  // Only `resume` gives a choice of step, and only `attempt` uses that up or changes what's kept.
  claim every method except [resume] {
    every side, seat in @seats {
      if seat.next_take is none {
        side < old @seats.size and old @seats[side].next_take is none
      }
    }
  }
  claim every method except [attempt] {
    every side, seat in old @seats {
      side < @seats.size
        and @seats[side].history == seat.history
        and (@seats[side].next_take is none or @seats[side].next_take == seat.next_take)
    }
  }
  // A model that has a circular wait to be told of isn't held back.
  claim every seat in @seats { seat.untold_circle is none or seat.need is none }
  // **No deadlock.** The two models are never both held back.
  claim @seats.size < 2
    or not (is_waiting(@seats, @flows, @gauges, 0) and is_waiting(@seats, @flows, @gauges, 1))

pub fn Run.new() -> Run {
  claim result.seats.is_empty()

  Run {}
}

// ## Joining

pub fn Run.join(edit self, take model: Model, serial: Int) -> Side {
  claim succeeds
    == (old @seats.size < 2 and every seat in old @seats { seat.model.name != old model.name })
  claim if fails { self == old self }
  claim if succeeds {
    result == old @seats.size and @seats == old @seats + [Seat(old model, serial)]
  }

  // A run begins with no water, and nothing reported, taken or finished.
  claim if succeeds {
    every flow in @flows {
      flow.sent() == 0
        and flow.delivered() == 0
        and flow.reports.is_empty()
        and flow.backlog.released_until == 0
        and not flow.is_finished
    }
  }

  claim if succeeds {
    every gauges in @gauges { gauges.latest is none }
  }

  if @seats.any(seat => seat.model.name == model.name) {
    fail Refusal(:exists, "{model.name} has already joined this run")
  }

  if @is_paired() { fail Refusal(:exists, "this run already has two models") }
  if @seats.first() is some(first) {
    @flows = [Flow(first.model, model), Flow(model, first.model)]
    @gauges = [Frozen.of(Gauges(first.model, model)), Frozen.of(Gauges(model, first.model))]
  }

  @seats.push(Seat(model, serial))
  @seats.size - 1
}

// Whether both models have joined. Until they have, there are no flows and no gauges.
pub fn Run.is_paired(self) -> Bool { @seats.size == 2 }

// ## Leaving and resuming

pub fn Run.leave(edit self, side: Side, now: MonotonicTime) {
  require side < @seats.size
  claim @flows == old @flows

  // Its wait is over, and its partner's is left alone.
  claim @seats == (old @seats).with_item_at(side, Seat {
    ..old @seats[side],
    need: none,
    untold_circle: none,
    left_at: now,
  })

  @seats[side].need = none
  @seats[side].untold_circle = none
  @seats[side].left_at = now
}

// Where a model that resumes has got to.
pub data Progress { side: Side, next_report: Int, next_input: Int }

// If it's forced, the model may still be connected.
pub fn Run.resume(edit self, name: Str, serial: Int, is_forced: Bool) -> Progress {
  claim @flows == old @flows
  claim fails == every seat in old @seats {
    seat.model.name != name or (seat.left_at is none and not is_forced)
  }

  claim if fails { self == old self }

  // It takes up the model that was named, ends any wait of that one, and gives it a choice of step.
  // Its partner is left alone.
  claim if succeeds {
    result.side < @seats.size
      and @seats[result.side].model.name == name
      and (is_forced or old @seats[result.side].left_at is not none)
      and @seats == (old @seats).with_item_at(result.side, Seat {
        ..old @seats[result.side],
        serial,
        forced_serial: if is_forced { serial } else { old @seats[result.side].forced_serial },
        need: none,
        untold_circle: none,
        left_at: none,
        next_take: none,
        replays_before: result.next_report,
      })
  }

  claim if succeeds {
    result.next_report == steps_reported(@flows, result.side)
      and result.next_input == @seats[result.side].history.all.size
  }

  side = @seats.find_where(seat => seat.model.name == name)
    else fail Refusal(:unknown, "this run has no model named {name}")
  if @seats[side].left_at is none and not is_forced {
    fail Refusal(:in_use, "{name} is still connected")
  }

  next_report = if @is_paired() { @flows[side].next_report() } else { 0 }
  @seats[side].serial = serial
  if is_forced { @seats[side].forced_serial = serial }
  @seats[side].need = none
  @seats[side].untold_circle = none
  @seats[side].left_at = none
  @seats[side].next_take = none
  @seats[side].replays_before = next_report
  Progress { side, next_report, next_input: @seats[side].history.steps }
}

// When the last model left, or none if one is connected.
pub fn Run.empty_since(self) -> MonotonicTime? {
  claim if result is some(since) {
    every seat in @seats { seat.left_at is some(left_at) and left_at <= since }
  }

  if @seats.any(seat => seat.left_at is none) { return none }
  @seats.filter_map(seat => seat.left_at).max()
}

// ## Exchanging water and levels

// Makes the move if it can be made now. If it's held, try it again once `is_due`.
// promises.stet spells out each claim.
pub fn Run.attempt(edit self, side: Side, move: Move, now: MonotonicTime) -> Outcome {
  require side < @seats.size

  spec call = Attempt { before: old self, side, move, now }

  // Any move
  claim call.answers_the_move(result, self)
  claim call.goes_through_if_it_can(result)
  claim call.refuses_a_slip(result)

  // Reports
  claim call.books_the_report(result, self)
  claim call.does_nothing_for_the_partner(self)
  claim call.accounts_for_what_was_sent(result, self)

  // Inputs
  claim call.hands_over_what_is_owed(result, self)
  claim call.counts_a_new_input(result, self)
  claim call.repeats_an_old_input(result, self)
  claim call.passes_over_no_period(result, self)
  claim call.keeps_inputs_in_order(result, self)
  claim call.gives_back_kept_inputs(result)

  // Levels
  claim call.levels_move_no_water(self)
  claim call.books_the_gauge(result, self)
  claim call.shows_the_settled_gauge(result, self)
  claim call.leaves_settled_levels(self)
  claim call.limits_a_look(result)

  // Replays
  claim call.replay_leaves_no_trace(result, self)
  claim call.answers_a_replay(result, self)

  // Waiting
  claim call.holds_back_for_a_reason(result, self)
  claim call.waits_unless_absent(result, self)
  claim call.tells_of_a_circle(result, self)
  claim call.keeps_a_circle(result, self)
  claim call.stays_connected(self)

  spec taken = call.taken()
  spec oldest = call.oldest_kept()
  spec lack = call.lack()

  // The steps from here on tie the history to the flows, and say which paths lack nothing.
  prove @seats[side].history.steps == taken and @seats[side].history.oldest() == oldest
  @seats[side].need = none
  if @seats[side].untold_circle.take() is some(circle) {
    return :refused(Refusal(:circular_wait, circle))
  }

  if not @is_paired() {
    @seats[side].need = :partner
    return :held(:partner)
  }

  outcome = make_move(edit @flows, edit @gauges, edit @seats[side], side, move) catch refusal {
    prove lack is none
    prove refusal.code is not :absent | :circular_wait
    return :refused(refusal)
  }

  // Only a new input adds a step, and no move changes what was owed for an earlier one.
  prove steps_taken(@flows, 1 - side) == steps_taken(old @flows, 1 - side)
  prove steps_taken(@flows, side)
    == taken + if outcome is :input(input) and input.step == taken { 1 } else { 0 }
  prove if outcome is :input(input) { input.step <= taken and @flows[1 - side].owes(input) }
  prove every each, seat in @seats {
    every step, input in seat.history.all {
      @flows.size == 2 and input.step == step and @flows[1 - each].owes(input.value)
    }
  }

  prove (outcome is :held(_)) == (lack is not none)
  :held(need) = outcome else {
    @last_circle = none
    return outcome
  }

  // This step saves the claims on waiting a long search.
  prove lack == need

  // Both models are told of a circular wait, so what they see doesn't depend on who asked last.
  if @seats[other(side)].need is some(partner_need)
      and is_lacking(@flows, @gauges, other(side), partner_need) {
    circle =
      explain_circle(@flows, [Wait { side, need }, Wait { side: other(side), need: partner_need }])
    @last_circle = circle
    @seats[other(side)].need = none
    @seats[other(side)].untold_circle = circle
    return :refused(Refusal(:circular_wait, circle))
  }

  if is_partner_absent(@seats, side, now) {
    partner = @seats[other(side)].model.name
    return :refused(Refusal(:absent, "this has to wait for {partner}, which has disconnected"))
  }

  @seats[side].need = need
  outcome
}

// How many of a model's steps have had their input, which is also the number of the next new one.
pub spec fn steps_taken(flows: [Flow], side: Int) -> Int {
  if flows.get(1 - side) is some(inflow) { inflow.next_input() } else { 0 }
}

spec fn steps_reported(flows: [Flow], side: Int) -> Int {
  if flows.get(side) is some(outflow) { outflow.reports.size } else { 0 }
}

// ## Waiting

// A model that has been woken keeps its `need` until it tries again, so that alone says too little.
pub fn Run.is_held(self, side: Side) -> Bool {
  claim result == is_waiting(@seats, @flows, @gauges, side)

  need = @seats[side].need else return false
  not @is_paired() or is_lacking(@flows, @gauges, side, need)
}

// Whether a move that was held would now have another outcome.
pub fn Run.is_due(self, side: Side, now: MonotonicTime) -> Bool {
  claim result
    == (not is_waiting(@seats, @flows, @gauges, side) or has_absent_partner(@seats, side, now))

  not @is_held(side) or is_partner_absent(@seats, side, now)
}
