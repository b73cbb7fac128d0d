import ./helpers { model }

test "a full relay starts no new run, but lets a partner join" {
  var state = State {}, tx = Tx.for_test()
  river = model("river", 1, [0, 1])
  for number in 0..10_000 { _ = state.join(edit tx, "run{number}", river) }
  expect state.join(edit tx, "another", river) fails Refusal { code: :limit, .. }
  expect state.join(edit tx, "run0", model("fields", 1, [0, 1])) == 1
}
