// The sentences that explain a circular wait: who needs what, and what would let them go on.
import ./flow { Flow }
import ./seat { Side, other }
import ./units { Time, seconds }
import ./waiting { Need }

pub data Wait { side: Side, need: Need }

// The models are named in alphabetical order, so that the words don't depend on who joined first.
pub fn explain_circle(flows: [Flow], waits: [Wait]) -> Text {
  proved require flows.size == 2 and every wait in waits {
    match wait.need {
      :partner => false
      :input => flows[1 - wait.side].lacks_reports()
      :room => flows[wait.side].is_too_far_ahead()
      :levels(moment) => moment >= flows[1 - wait.side].backlog.reported_until
    }
  }

  explained = waits.map(wait => explain_wait(flows, wait))
  needs = explained.map(((need, _)) => need).sorted().join("; ")
  if waits.all(wait => wait.need is :room) {
    return "{needs}. To go on, one of them has to take input before reporting."
  }

  cures = explained.filter_map(((_, cure)) => cure).sorted()
  if cures.is_empty() {
    return "{needs}. To go on, they have to report and take more steps before looking that far ahead."
  }

  when = if waits.all(wait => wait.need is :input) { " before taking input" } else { "" }
  "{needs}. To go on, {cures.join(", or ")}{when}."
}

// Returns what the model needs, and what its partner could do to bring that.
fn explain_wait(flows: [Flow], wait: Wait) -> (Text, Text?) {
  inflow = flows[other(wait.side)]
  match wait.need {
    :partner => panic("a circle has two models")
    :input => (explain_input_wait(inflow), explain_missing_reports(inflow))
    :room => (explain_room_wait(flows[wait.side]), explain_missing_takes(flows[wait.side]))
    :levels(moment) => (explain_level_wait(inflow, moment), explain_missing_gauge(inflow, moment))
  }
}

fn explain_room_wait(flow: Flow) -> Text {
  ahead =
    "{flow.sender.name} waits for room to report past {seconds(flow.backlog.reported_until)} s"
  "{ahead}, but {flow.receiver.name} has taken up to {seconds(flow.backlog.released_until)} s"
}

fn explain_input_wait(flow: Flow) -> Text {
  wanted = "{flow.receiver.name} waits for input up to {seconds(flow.needed_until())} s"
  "{wanted}, but {flow.sender.name} has reported up to {seconds(flow.backlog.reported_until)} s"
}

fn explain_missing_reports(flow: Flow) -> Text {
  steps = (flow.needed_until() - flow.backlog.reported_until).ceil_div(flow.sender.step_length)
  "{flow.sender.name} has to report {steps.with_noun("more step", "more steps")}"
}

fn explain_level_wait(flow: Flow, moment: Time) -> Text {
  wanted = "{flow.receiver.name} waits for levels at {seconds(moment)} s"
  "{wanted}, but {flow.sender.name} hasn't gauged or reported step {moment / flow.sender.step_length}"
}

// Returns none if the sender may not get that far ahead.
fn explain_missing_gauge(flow: Flow, moment: Time) -> Text? {
  step = moment / flow.sender.step_length
  if step == flow.next_report() { return "{flow.sender.name} has to gauge step {step}" }
  if not flow.has_room_at((step - 1) * flow.sender.step_length) { return none }
  steps = (step - flow.next_report()).with_noun("more step", "more steps")
  "{flow.sender.name} has to report {steps} and gauge step {step}"
}

fn explain_missing_takes(flow: Flow) -> Text {
  "{flow.receiver.name} has to take more input before looking"
}
