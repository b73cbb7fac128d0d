// When a model is held back, and when its wait is over.
import ./flow { Flow }
import ./gauges { Gauges }
import ./move { Move }
import ./seat { Seat, Side, other }
import ./units { Time, max_time }

// A model whose partner has been disconnected for this long is told so, and not held back.
const absence_grace = 60s

// What a model is held back for. It needs `room` to report if it's too far ahead of its partner.
pub type Need = partner | input | room | levels(moment: Time)

// ## The rule

// Whether it's the model's turn for this move, and the move is within the limits.
pub spec fn is_in_order(
  seat: Seat,
  flows: [Flow],
  gauges: [Frozen<Gauges>],
  side: Side,
  move: Move,
) -> Bool {
  if flows.size < 2 { return false }
  inflow = flows[1 - side]
  match move {
    :gauge(step, levels) => not flows[side].is_finished
      and step == flows[side].reports.size
      and gauges[side].accepts(flows[side].backlog.reported_until, levels)
    :look(step) => seat.history.oldest() <= step and step * seat.model.step_length <= max_time
    :report(step, liters) => flows[side].is_valid_report(step, liters)
    :take_input(step) => seat.may_take(step)
      and step * inflow.receiver.step_length == inflow.backlog.released_until
      and (not inflow.is_finished or inflow.backlog.released_until < inflow.backlog.reported_until)
    :finish(steps) => steps == flows[side].reports.size
  }
}

// What a move has to wait for, if anything.
pub spec fn lack_for(
  seat: Seat,
  flows: [Flow],
  gauges: [Frozen<Gauges>],
  side: Side,
  move: Move,
) -> Need? {
  if flows.size < 2 { return :partner }
  if not is_in_order(seat, flows, gauges, side, move) { return none }
  if move is :report(_, _) and flows[side].is_too_far_ahead() { return :room }
  if move is :take_input(_) and flows[1 - side].lacks_reports() { return :input }
  if move is :look(step)
      and lacks_levels(flows[1 - side], gauges[1 - side].value, step * seat.model.step_length) {
    return :levels(step * seat.model.step_length)
  }

  none
}

// The sender hasn't finished, and has neither reported nor gauged its step that has this moment.
pub spec fn lacks_levels(flow: Flow, gauges: Gauges, moment: Int) -> Bool {
  next_start = flow.reports.size * flow.sender.step_length
  not flow.is_finished
    and moment >= next_start
    and not (gauges.latest?.time == next_start and moment < next_start + flow.sender.step_length)
}

// The model was held back, and what it was held back for still hasn't come.
pub spec fn is_waiting(seats: [Seat], flows: [Flow], gauges: [Frozen<Gauges>], side: Side) -> Bool {
  match seats.get(side)?.need {
    none => false
    some(_) if flows.size < 2 or gauges.size < 2 => true
    some(:partner) => false
    some(:input) => flows[1 - side].lacks_reports()
    some(:room) => flows[side].is_too_far_ahead()
    some(:levels(moment)) => lacks_levels(flows[1 - side], gauges[1 - side].value, moment)
  }
}

pub spec fn has_absent_partner(seats: [Seat], side: Side, now: MonotonicTime) -> Bool {
  seats.size == 2 and seats[1 - side].left_at is some(left_at) and now - left_at >= 60s
}

// ## Working it out

// Whether a model of a paired run is still without what it needed.
pub fn is_lacking(flows: [Flow], gauges: [Frozen<Gauges>], side: Side, need: Need) -> Bool {
  match need {
    :partner => false
    :input => flows[other(side)].is_input_pending()
    :room => flows[side].is_full()
    :levels(moment) => is_level_pending(flows[other(side)], gauges[other(side)].value, moment)
  }
}

pub fn is_level_pending(flow: Flow, gauges: Gauges, moment: Time) -> Bool {
  gauged_until = gauges.latest.map(latest => latest.time + flow.sender.step_length) else 0
  not flow.is_finished and moment >= max(flow.backlog.reported_until, gauged_until)
}

pub fn is_partner_absent(seats: [Seat], side: Side, now: MonotonicTime) -> Bool {
  seats.get(other(side))?.left_at is some(left_at) and now - left_at >= absence_grace
}
