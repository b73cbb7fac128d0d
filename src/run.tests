import ./helpers { model }

type Short = Int where 1 <= it <= 12

test "models that report each step before they take it never wait in a circle" (
  first: Short,
  second: Short,
  turns: List<Side>,
) {
  var run = Run(), moves_made = [0, 0]
  _ = run.join(model("a", first, [0, 1]), 1)
  _ = run.join(model("b", second, [0, 1]), 2)
  for side in turns {
    step = moves_made[side] / 2
    move: Move = if moves_made[side] % 2 == 0 { :report(step, [1]) } else { :take_input(step) }
    outcome = run.attempt(side, move, Clock.monotonic())
    expect outcome is not :refused(_)
    if outcome is not :held(_) { moves_made[side] += 1 }
  }
}

test "models that gauge, look, report and take in that order never wait in a circle" (
  first: Short,
  second: Short,
  turns: List<Side>,
) {
  var run = Run(), moves_made = [0, 0]
  _ = run.join(model("a", first, [0, 1]), 1)
  _ = run.join(model("b", second, [0, 1]), 2)
  for side in turns + List.filled_by(200, turn => Side(turn % 2)) {
    step = moves_made[side] / 4
    moves: [Move; 4] = [:gauge(step, [:dry]), :look(step), :report(step, [1]), :take_input(step)]
    outcome = run.attempt(side, moves[moves_made[side] % 4], Clock.monotonic())
    expect outcome is not :refused(_)
    if outcome is not :held(_) { moves_made[side] += 1 }
  }

  expect moves_made.sum() >= 100
}
