// Spells out what `Run.attempt` claims, by topic. It's for claims, and never runs.
import ./history { kept_count }
import ./move { Move, Outcome }
import ./refusal { Refusal }
import ./run { Run, steps_taken }
import ./seat { Seat, Side }
import ./units { Time, max_time }
import ./waiting { Need, has_absent_partner, is_in_order, is_waiting, lack_for, lacks_levels }

// A call of `Run.attempt`, as it begins. Each promise is about its outcome, the run after it, or
// both. The mover's outflow is `flows[side]`, and its inflow is the other.
pub spec data Attempt { before: Run, side: Side, move: Move, now: MonotonicTime }

// ## How things stood before it

spec fn Attempt.seat(self) -> Seat { @before.seats[@side] }

// A move is tried only if the partner has joined, and there's no circular wait to tell of first.
spec fn Attempt.is_tried(self) -> Bool { @before.flows.size == 2 and @seat().untold_circle is none }

pub spec fn Attempt.taken(self) -> Int { steps_taken(@before.flows, @side) }

pub spec fn Attempt.oldest_kept(self) -> Int {
  max(@taken() - kept_count(@seat().model.boundary.cells.size), 0)
}

spec fn Attempt.is_replay(self) -> Bool {
  @move is :gauge(step, _) | :report(step, _) and 0 <= step < @seat().replays_before
}

spec fn Attempt.is_open_step(self, step: Int) -> Bool {
  step == @before.flows[@side].reports.size and not @before.flows[@side].is_finished
}

pub spec fn Attempt.lack(self) -> Need? {
  lack_for(@seat(), @before.flows, @before.gauges, @side, @move)
}

spec fn Attempt.closes_circle(self) -> Bool {
  @is_tried()
    and @lack() is not none
    and is_waiting(@before.seats, @before.flows, @before.gauges, 1 - @side)
}

// ## Any move

// The outcome answers the move that was made, and one that doesn't go through moves no water.
pub spec fn Attempt.answers_the_move(self, outcome: Outcome, after: Run) -> Bool {
  match outcome {
    :gauged(step) =>
      @move is :gauge(asked, _) and step == asked and (@is_replay() or @is_open_step(step))
    :levels(reading) => @move is :look(step) and reading.step == step
    :reported(step) =>
      @move is :report(asked, _) and step == asked and (@is_replay() or @is_open_step(step))
    :input(input) => @move is :take_input(step) and input.step == step
    :finished => @move is :finish(steps) and steps == after.flows[@side].reports.size
    :refused(_) | :held(_) => after.flows == @before.flows
  }
}

// No move is refused or held back if it's in order and lacks nothing.
pub spec fn Attempt.goes_through_if_it_can(self, outcome: Outcome) -> Bool {
  if @is_tried()
      and @lack() is none
      and is_in_order(@seat(), @before.flows, @before.gauges, @side, @move) {
    outcome is :gauged(_) | :levels(_) | :reported(_) | :input(_) | :finished
      or (@move is :look(_) and outcome is :refused(Refusal { code: :no_levels, .. }))
  }
}

// A gauge or a report is a slip if its step is neither a replay nor the next one.
pub spec fn Attempt.refuses_a_slip(self, outcome: Outcome) -> Bool {
  if @is_tried() and @move is :gauge(step, _) | :report(step, _) and not @is_replay() {
    outflow = @before.flows[@side]
    if step != outflow.reports.size and not outflow.is_finished {
      outcome is :refused(Refusal { code: :out_of_step, .. })
    }
  }
}

// ## Reports

// **Only its own word.** A report is booked just as it was made, cell by cell, unless it's a
// replay. Nothing else adds to what was sent, and only a `finish` ends a flow.
pub spec fn Attempt.books_the_report(self, outcome: Outcome, after: Run) -> Bool {
  if after.flows.size == 2 {
    (was, is_now) = (@before.flows[@side], after.flows[@side])
    is_now.is_finished == (was.is_finished or outcome is :finished)
      and if not @is_replay() and outcome is :reported(_) and @move is :report(_, liters) {
        is_now.reports == was.reports + [liters] and is_now.sent() == was.sent() + liters.sum()
      } else {
        is_now.reports == was.reports and is_now.sent() == was.sent()
      }
  }
}

// A model can't report, finish or take for its partner.
pub spec fn Attempt.does_nothing_for_the_partner(self, after: Run) -> Bool {
  if after.flows.size == 2 {
    after.flows[1 - @side].reports == @before.flows[1 - @side].reports
      and after.flows[1 - @side].sent() == @before.flows[1 - @side].sent()
      and after.flows[1 - @side].is_finished == @before.flows[1 - @side].is_finished
      and after.flows[@side].backlog.released_until == @before.flows[@side].backlog.released_until
      and after.flows[@side].delivered() == @before.flows[@side].delivered()
  }
}

// **No water unaccounted for.** Whenever a model is told that a step is reported, just as many
// liters are booked for that step as it sent.
pub spec fn Attempt.accounts_for_what_was_sent(self, outcome: Outcome, after: Run) -> Bool {
  if outcome is :reported(step) and @move is :report(_, liters) {
    outflow = after.flows[@side]
    0 <= step < outflow.reports.size and outflow.reports[step].sum() == liters.sum()
  }
}

// ## Inputs

// **On time.** Each cell is handed just what the partner's reports owe it for the step, and the
// partner has reported all of the period.
pub spec fn Attempt.hands_over_what_is_owed(self, outcome: Outcome, after: Run) -> Bool {
  if outcome is :input(input) {
    inflow = after.flows[1 - @side]
    inflow.owes(input) and input.to <= inflow.backlog.reported_until
  }
}

// A new input begins where the last ended. It's kept, and deliveries grow by just what it holds.
pub spec fn Attempt.counts_a_new_input(self, outcome: Outcome, after: Run) -> Bool {
  if outcome is :input(input) and input.step >= @taken() {
    (was, is_now) = (@before.flows[1 - @side], after.flows[1 - @side])
    input.from == was.backlog.released_until
      and input.to == is_now.backlog.released_until
      and after.seats[@side].history.all == @seat().history.all + [Frozen.of(input)]
      and is_now.delivered() == was.delivered() + input.liters.sum()
      and input.liters.size == is_now.shares.received.size
      and every cell, liters in input.liters {
        liters >= 0 and is_now.shares.received[cell] == was.shares.received[cell] + liters
      }
  }
}

// An input for a step that was already taken is just what it was the first time, and it isn't
// counted again.
pub spec fn Attempt.repeats_an_old_input(self, outcome: Outcome, after: Run) -> Bool {
  if outcome is :input(input) and input.step < @taken() {
    input == @seat().history.all[input.step].value
      and after.seats[@side].history == @seat().history
      and after.flows == @before.flows
  }
}

// No period is passed over, even a dry one, unless its input is handed to the receiver.
pub spec fn Attempt.passes_over_no_period(self, outcome: Outcome, after: Run) -> Bool {
  if after.flows.size == 2 and outcome is not :input(_) {
    after.flows[1 - @side] == @before.flows[1 - @side]
  }
}

// **Never twice.** Each input follows the one before, unless the model has resumed since. Any input
// uses up that choice. Nothing else does, nor any move of the partner.
pub spec fn Attempt.keeps_inputs_in_order(self, outcome: Outcome, after: Run) -> Bool {
  every each, seat in after.seats {
    if each == @side and outcome is :input(input) {
      @seat().may_take(input.step) and seat.next_take == input.step + 1
    } else {
      seat.next_take == @before.seats[each].next_take
        and seat.history == @before.seats[each].history
    }
  }
}

// **Nothing lost.** A model that has resumed can have any of its latest inputs again, at once, and
// then each that follows. It's told if the step that it chose is too old, or out of turn.
pub spec fn Attempt.gives_back_kept_inputs(self, outcome: Outcome) -> Bool {
  if @is_tried() and @move is :take_input(step) {
    if step > @taken() or not @seat().may_take(step) {
      outcome is :refused(Refusal { code: :out_of_step, .. })
    } else if 0 <= step < @oldest_kept() {
      outcome is :refused(Refusal { code: :limit, .. })
    } else if @oldest_kept() <= step < @taken() {
      outcome is :input(_)
    }
  }
}

// ## Levels

pub spec fn Attempt.levels_move_no_water(self, after: Run) -> Bool {
  if @move is :gauge(_, _) | :look(_) { after.flows == @before.flows }
}

// A gauge is booked just as it was made, at the start of its step, unless it's a replay. Nothing
// else adds one.
pub spec fn Attempt.books_the_gauge(self, outcome: Outcome, after: Run) -> Bool {
  every each, gauges in after.gauges {
    was = @before.gauges[each].value
    if each == @side
        and not @is_replay()
        and outcome is :gauged(step)
        and @move is :gauge(_, levels) {
      time = step * gauges.sender.step_length
      was.accepts(time, levels) and gauges.all == was.all.with_entry(time, levels)
    } else {
      gauges.all == was.all
    }
  }
}

// **Never from later.** A look shows the partner's latest gauge by the start of the step, or says
// that there's none, and only once that's settled.
pub spec fn Attempt.shows_the_settled_gauge(self, outcome: Outcome, after: Run) -> Bool {
  if @move is :look(step) and outcome is :levels(_) | :refused(Refusal { code: :no_levels, .. }) {
    gauges = after.gauges[1 - @side].value
    moment = step * @seat().model.step_length
    not lacks_levels(after.flows[1 - @side], gauges, moment)
      and (outcome is :refused(_)) == gauges.has_none_by(moment)
      and if outcome is :levels(reading) { gauges.shows(reading) }
  }
}

// **Settled for good.** Once a moment is settled it stays so, and no gauge up to it ever changes.
pub spec fn Attempt.leaves_settled_levels(self, after: Run) -> Bool {
  every each, gauges in after.gauges {
    every moment: Time {
      if not lacks_levels(@before.flows[each], @before.gauges[each].value, moment) {
        not lacks_levels(after.flows[each], gauges.value, moment) and every time in 0..=moment {
          gauges.all.get(time) == @before.gauges[each].all.get(time)
        }
      }
    }
  }
}

// A look is beyond the limits just when its step is older than the kept inputs, or starts too late.
pub spec fn Attempt.limits_a_look(self, outcome: Outcome) -> Bool {
  if @is_tried() and @move is :look(step) {
    (outcome is :refused(Refusal { code: :limit, .. }))
      == (step < @oldest_kept() or step * @seat().model.step_length > max_time)
  }
}

// ## Replays

// **A replay leaves no trace.** It books no water and no levels, and it never waits.
pub spec fn Attempt.replay_leaves_no_trace(self, outcome: Outcome, after: Run) -> Bool {
  if @is_replay() {
    after.flows == @before.flows and after.gauges == @before.gauges and outcome is not :held(_)
  }
}

// A replay gets its usual reply, unless it's too old, or has other cells or other volumes.
pub spec fn Attempt.answers_a_replay(self, outcome: Outcome, after: Run) -> Bool {
  if @is_replay() and @is_tried() {
    flow = after.flows[@side]
    cells = flow.sender.boundary.cells.size
    oldest = flow.reports.size - kept_count(cells)
    match @move {
      :gauge(step, _) | :report(step, _) if step < oldest =>
        outcome is :refused(Refusal { code: :limit, .. })
      :gauge(_, levels) if levels.size == cells => outcome is :gauged(_)
      :report(step, liters) if liters.size == cells => outcome is :reported(_)
        or (outcome is :refused(Refusal { code: :exists, .. }) and flow.reports.get(step) != liters)
      else => outcome is :refused(Refusal { code: :bad_request, .. })
    }
  }
}

// ## Waiting

// A model is held back only for something that it still lacks.
pub spec fn Attempt.holds_back_for_a_reason(self, outcome: Outcome, after: Run) -> Bool {
  (outcome is :held(_)) == is_waiting(after.seats, after.flows, after.gauges, @side)
    and if outcome is :held(need) { @lack() == need and after.seats[@side].need == need }
}

// A move that lacks something, and closes no circle, waits unless the partner is absent.
pub spec fn Attempt.waits_unless_absent(self, outcome: Outcome, after: Run) -> Bool {
  must_wait = @seat().untold_circle is none and @lack() is not none and not @closes_circle()
  is_absent = has_absent_partner(after.seats, @side, @now)
  (outcome is :held(_)) == (must_wait and not is_absent)
    and (outcome is :refused(Refusal { code: :absent, .. })) == (must_wait and is_absent)
}

// **Both are told.** A circular wait is declared just when there is one. A model whose wait it
// ended is given the same words at its next attempt, and only that once.
pub spec fn Attempt.tells_of_a_circle(self, outcome: Outcome, after: Run) -> Bool {
  untold = @seat().untold_circle
  (outcome is :refused(Refusal { code: :circular_wait, .. }))
      == (@closes_circle() or untold is not none)
    and after.seats[@side].untold_circle is none
    and if untold is some(words) { outcome is :refused(refusal) and refusal.reason == words }
}

// The words are kept for the partner, whose seat is otherwise left alone. `status` shows them until
// a move goes through.
pub spec fn Attempt.keeps_a_circle(self, outcome: Outcome, after: Run) -> Bool {
  if @closes_circle() {
    outcome is :refused(refusal)
      and after.last_circle == refusal.reason
      and after.seats[1 - @side]
        == Seat { ..@before.seats[1 - @side], need: none, untold_circle: refusal.reason }
  } else {
    (after.seats.size < 2 or after.seats[1 - @side] == @before.seats[1 - @side])
      and after.last_circle
        == if outcome is :refused(_) | :held(_) { @before.last_circle } else { none }
  }
}

// A move never connects or disconnects its model.
pub spec fn Attempt.stays_connected(self, after: Run) -> Bool {
  after.seats[@side].left_at == @seat().left_at
}
