import ./flow { Input }

fn input_for(step: Int) -> Input { Input { step, from: 0, to: 1, liters: [step] } }

test "a history keeps as many inputs as its model's cells allow, each under its own step" {
  (cells, count) = each((1, 1000), (5000, 1000), (5001, 999), (30_000, 166), (100_000, 50))
  var history = History<Input>(cells)
  for last in 0..count + 70 {
    history.add(input_for(last))
    expect history.oldest() == max(last + 1 - count, 0)
    for step in history.oldest()..history.steps { expect history.at(step) == input_for(step) }
  }
}
