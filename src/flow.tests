import ./helpers { model }
import ./plain { Layout, plain_totals }
import ./units { Position }

test "an input is known only once its whole step has been reported" {
  var flow = Flow(model("river", 2, [0, 10]), model("fields", 5, [0, 5, 10]))
  flow.report(0, [10])
  flow.report(1, [20])
  expect flow.deliver() is none
  flow.report(2, [43])
  expect flow.deliver() == Input { step: 0, from: 0, to: 5, liters: [25, 25] }
  expect flow.balance() == Balance { sent: 73, delivered: 50, queued: 22, rounding: 1, stranded: 0 }
  expect flow.deliver() is none
}

test "a trickle is shared evenly, however long it lasts" {
  var flow = Flow(model("river", 1, [0, 3]), model("fields", 1, [0, 1, 2, 3]))
  for step in 0..3000 {
    flow.report(step, [1])
    _ = flow.deliver()
  }

  expect flow.shares.received == [1000, 1000, 1000]
}

test "a report that's refused isn't counted" {
  var flow = Flow(model("river", 1, [0, 1, 2]), model("fields", 1, [0, 2]))
  flow.report(0, [5, 0])
  expect flow.report(0, [5, 0]) fails Refusal { code: :out_of_step, .. }
  expect flow.report(2, [5, 0]) fails Refusal { code: :out_of_step, .. }
  expect flow.report(1, [5]) fails Refusal { code: :bad_request, .. }
  expect flow.report(1, [max_liters - 5, 1]) fails Refusal { code: :limit, .. }
  flow.report(1, [max_liters - 6, 1])
  expect flow.balance().sent == max_liters
}

test "a report can be recognized after its water was merged with others, or delivered" {
  var flow = Flow(model("river", 1, [0, 1, 2]), model("fields", 2, [0, 2]))
  for step in 0..4 { flow.report(step, [Liters(step), 9]) }
  _ = flow.deliver()
  for step in 0..4 {
    flow.check_same_report(step, [Liters(step), 9])
    expect flow.check_same_report(step, [9, Liters(step)]) fails Refusal { code: :exists, .. }
    expect flow.check_same_report(step, [Liters(step + 9)]) fails Refusal { code: :bad_request, .. }
  }
}

test "a sender with many cells gets a shorter lead" {
  var flow =
    Flow(model("river", 1, List.filled_by(100_001, i => Position(i))), model("fields", 1, [0, 1]))
  liters = List.filled(100_000, Liters(1))
  while not flow.is_full() { flow.report(flow.next_report(), liters) }
  expect flow.next_report() == 50
}

// ## Against the plain model

type Action = report([u16; 3]) | deliver

test "a flow agrees with the plain model" (from: Layout, to: Layout, actions: List<Action>) {
  sender = from.to_model()
  receiver = to.to_model()
  var flow = Flow(sender, receiver), reports = List<List<Liters>>(), steps_taken = 0
  var totals = List.filled(receiver.boundary.cells.size, 0)
  for action in actions {
    match action {
      :report(volumes) => {
        liters = volumes[..sender.boundary.cells.size].map(volume => Liters(volume))
        flow.report(reports.size, liters)
        reports.push(liters)
      }
      :deliver => {
        end = (steps_taken + 1) * to.step_length
        delivery = flow.deliver()
        expect (delivery is none) == (end > reports.size * from.step_length)
        input = delivery else continue
        expect input.step == steps_taken and input.to == end
        steps_taken += 1
        for cell, liters in input.liters { totals[cell] += liters }
        expect totals == plain_totals(sender, receiver, reports, end)
      }
    }

    balance = flow.balance()
    expect balance.sent == reports.sum(liters => liters.sum(volume => Int(volume)))
    expect balance.delivered == totals.sum() and balance.held() == balance.sent - totals.sum()
  }

  flow.finish(reports.size)
  while flow.deliver() is some(input) {
    for cell, liters in input.liters { totals[cell] += liters }
  }

  expect totals == plain_totals(sender, receiver, reports, reports.size * from.step_length)
  expect flow.balance().queued == 0
}
