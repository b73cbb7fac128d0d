import ./helpers { model }

test "a full relay starts no new run, but lets a partner join" {
  var state = State {}, tx = Tx.for_test()
  river = model("river", 1, [0, 1])
  for number in 0..10_000 { _ = state.join(edit tx, "run{number}", river) }
  expect state.join(edit tx, "another", river) fails Refusal { code: :limit, .. }
  expect state.join(edit tx, "run0", model("fields", 1, [0, 1])).side == 1
}

test "a pass that was replaced has no hold on a later run of the same name" {
  var state = State {}, tx = Tx.for_test()
  river = model("river", 1, [0, 1])
  first = state.join(edit tx, "r", river)
  (second, _) = state.resume(edit tx, "r", "river", true)
  state.leave(second)
  third = state.join(edit tx, "r", river)
  for pass in [first, second] {
    expect state.attempt(edit tx, pass, :finish(0)) is none
    state.leave(pass)
  }

  expect state.honors(third)
}
