// Writes a run's progress and its running balances.
import ./flow { Flow }
import ./run { Run }
import ./seat { Side, other }
import ./units { seconds }
import ./waiting { Need }

pub fn lines(run: Run) -> List<Text> {
  claim result.size >= run.seats.size + run.flows.size
  claim every side, flow in run.flows { result[run.seats.size + side] == flow_line(flow) }

  var all = List.filled_by(run.seats.size, side => model_line(run, side)) + run.flows.map(flow_line)
  if run.last_circle is some(circle) { all.push("circular_wait {circle}") }
  all
}

fn model_line(run: Run, side: Side) -> Text {
  (reported, taken) = if run.is_paired() {
    (run.flows[side].backlog.reported_until, run.flows[other(side)].backlog.released_until)
  } else {
    (0, 0)
  }

  progress = "reported={seconds(reported)} taken={seconds(taken)}"
  "model {run.seats[side].model.name} {progress} state={activity(run, side)}"
}

fn activity(run: Run, side: Side) -> Text {
  if run.seats[side].left_at is not none { return "disconnected" }
  if run.is_held(side) and run.seats[side].need is some(need) {
    return "waiting_for_{need_name(need)}"
  }

  if run.flows.get(side) is some(flow) and flow.is_finished { "finished" } else { "running" }
}

table need_name(need: Need) -> Str {
  :partner   => "partner"
  :input     => "input"
  :room      => "room"
  :levels(_) => "levels"
}

fn flow_line(flow: Flow) -> Text {
  spec shown = flow.balance()

  // Each figure is printed under its own name, so the claims of `Flow.balance` hold of the line.
  claim result.bytes
    == "flow ".bytes
      + flow.sender.name.bytes
      + " ".bytes
      + flow.receiver.name.bytes
      + figure("sent", shown.sent)
      + figure("delivered", shown.delivered)
      + figure("held", shown.sent - shown.delivered)
      + figure("queued", shown.queued)
      + figure("rounding", shown.rounding)
      + figure("stranded", shown.stranded)

  balance = flow.balance()
  totals = "sent={balance.sent} delivered={balance.delivered} held={balance.held()}"
  parts = "queued={balance.queued} rounding={balance.rounding} stranded={balance.stranded}"
  "flow {flow.sender.name} {flow.receiver.name} {totals} {parts}"
}

spec fn figure(name: [u8], liters: Int) -> [u8] { [' '] + name + ['='] + signed_decimal(liters) }
