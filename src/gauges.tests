import ./helpers { model }
import ./plain { Layout, plain_levels }
import ./units { Position }

test "a step sees the latest gauge from no later than its start" {
  var gauges = Gauges(model("river", 60, [0, 1]), model("fields", 150, [0, 1]))
  gauges.add(60, [:wet(1)])
  gauges.add(120, [:wet(2)])
  gauges.add(180, [:wet(3)])
  gauges.add(300, [:dry])
  expect gauges.read(0) is none
  expect gauges.read(1) == Reading { step: 1, time: 120, levels: [:wet(2)] }
  expect gauges.read(2) == Reading { step: 2, time: 300, levels: [:dry] }
}

test "a repeat has to match in every cell, even in one that the partner can't see" {
  var gauges = Gauges(model("river", 1, [0, 1, 2]), model("fields", 1, [0, 1]))
  gauges.add(0, [:wet(1), :wet(2)])
  gauges.add(0, [:wet(1), :wet(2)])
  expect gauges.add(0, [:wet(1), :dry]) fails Refusal { code: :exists, .. }
}

test "only gauges that a step can still see are kept, on the fewer cells" {
  (sender_step, receiver_step, count) = each((1, 100, 11), (1, 1, 11), (100, 1, 2))
  (sources, targets) = each((3, 1), (1, 3))
  var gauges = Gauges(
    model("river", sender_step, List.filled_by(sources + 1, i => Position(i))),
    model("fields", receiver_step, List.filled_by(targets + 1, i => Position(i))),
  )

  for step in 0..=3000 {
    gauges.add(step * sender_step, List.filled(sources, Level.dry))
    gauges.forget_before(max((step * sender_step).ceil_div(receiver_step) - 10, 0))
    expect gauges.kept.size <= count
  }

  for kept in gauges.kept.value { expect (kept.levels is :projected(_)) == (targets < sources) }
}

type Action = gauge([Level; 3]) | skip | forget

test "gauges agree with a list of all that were given" (
  from: Layout,
  to: Layout,
  actions: List<Action>,
) {
  sender = from.to_model()
  receiver = to.to_model()
  var gauges = Gauges(sender, receiver), all = List<Gauge>(), time: Time = 0
  for action in actions {
    match action {
      :gauge(drawn) => {
        levels = drawn[..sender.boundary.cells.size]
        gauges.add(time, levels)
        all.push(Gauge { time, levels: Frozen.of(copy levels) })
        time += from.step_length
      }
      :skip => time += from.step_length
      :forget => gauges.forget_before(gauges.oldest + 1)
    }
  }

  for step in gauges.oldest..gauges.oldest + time + 2 {
    expected = all.last_where(gauge => gauge.time <= step * to.step_length).map(gauge => Reading {
      step,
      time: gauge.time,
      levels: plain_levels(sender, receiver, gauge.levels.value),
    })

    expect gauges.read(step) == expected
  }
}
