// Models that come back after a lost connection.
import tasks
import server/scenarios { wait }
import ../main {
  ask, disconnect, exchange, exchange_quickly, lose_three_inputs, one_cell_each, one_second_each,
  play, receive, report_steps, rhine, run_status, take_steps, with_run,
}

// ## Resuming

test "a model resumes where it was, and its partner goes on waiting" with scenarios {
  with_run(rhine, () => {
    expect ask("new", "resume meuse river") == "error unknown there's no run named meuse"
    expect ask("new", "resume r town") == "error unknown this run has no model named town"
    expect ask("new", "resume r river") == "error in_use river is still connected"
    expect ask("fields", "take 0") == ""
    expect ask("river", "report 0 2 0\nreport 1 2 0") == "reported 0\nreported 1"
    expect exchange("river", "report 2 4 1") == ""  // This line never gets its end.
    disconnect("river")
    expect ask("new", "resume r river") == "resumed report=2 take=0"
    wait(5m)
    expect ask("new", "report 2 4 100") == "reported 2"
    expect receive("fields") == "input 0 0 150 3 28 25"
  })
}

test "an input that may have been lost is repeated once, and counted once" with scenarios {
  with_run(rhine, () => {
    expect ask("fields", "report 0 50 0 0") == "reported 0"
    expect ask("river", "take 0\ntake 0")
      == "input 0 0 60 20 0\nerror out_of_step the next step to take is 1"
    disconnect("river")
    expect ask("river", "resume r river\ntake 0\ntake 0")
      == "resumed report=0 take=1\ninput 0 0 60 20 0\nerror out_of_step the next step to take is 1"
    expect ask("river", "status r").contains("fields river sent=50 delivered=20 held=30")

    disconnect("river")
    expect ask("river", "resume r river\ntake 1\ntake 1")
      == "resumed report=0 take=1\ninput 1 60 120 20 0\nerror out_of_step the next step to take is 2"
  })
}

test "a repeated input clears a circular wait from the status, like any other" with scenarios {
  with_run(rhine, () => {
    expect ask("fields", "report 0 50 0 0\ntake 0") == "reported 0"
    expect ask("river", "take 0\ntake 1\ntake 2").contains("error circular_wait")
    disconnect("river")
    expect ask("river", "resume r river\nstatus r").contains("circular_wait")
    expect ask("river", "take 1") == "input 1 60 120 20 0"
    expect not ask("river", "status r").contains("circular_wait")
  })
}

test "of two connections that resume a model at once, one gets it" with scenarios {
  with_run(rhine, () => {
    disconnect("river")
    replies = simulate(only: [], () => tasks.map_index(2, i => ask("{i}", "resume r river")))
    expect replies.sorted() == ["error in_use river is still connected", "resumed report=0 take=0"]
  })
}

// Runs a model of one cell for four steps, as README.md advises, and returns the inputs that it
// read. After each request numbered in `losses`, its connection is lost with the reply unread.
fn play_with_losses(name: Str, liters: Int, losses: [Int]) -> List<Text> {
  var inputs = List<Text>(), reported = 0, requests = 0
  while inputs.size < 4 {
    step = inputs.size
    request = if reported == step { "report {step} {liters * (step + 1)}" } else { "take {step}" }
    if losses.has(requests) {
      _ = exchange_quickly(name, "{request}\n")
      disconnect(name)
      resumed = ask(name, "resume r {name}")
      if resumed.starts_with("resumed report={step + 1} ") { reported = step + 1 }
    } else {
      [reply] = play(name, [request]) else panic("there's one reply")
      if reported == step { reported += 1 } else { inputs.push(reply) }
    }

    requests += 1
  }

  inputs
}

type Loss = Int where 0 <= it <= 10

test "models that lose replies while they run at once still get each input once" (
  first: [Loss; 3],
  second: [Loss; 3],
) with scenarios {
  with_run(one_second_each, () => {
    inputs = simulate(
      only: [],
      () => tasks.all(
        () => play_with_losses("a", 1, first.map(loss => Int(loss))),
        () => play_with_losses("b", 100, second.map(loss => Int(loss))),
      ),
    )

    expect inputs.0 == ["input 0 0 1 100", "input 1 1 2 200", "input 2 2 3 300", "input 3 3 4 400"]
    expect inputs.1 == ["input 0 0 1 1", "input 1 1 2 2", "input 2 2 3 3", "input 3 3 4 4"]
    status = ask("a", "status r")
    expect status.contains("flow a b sent=10 delivered=10 held=0")
    expect status.contains("flow b a sent=1000 delivered=1000 held=0")
  })
}

test "a model that resumes keeps its run from being dropped or forgotten" with scenarios {
  with_run(rhine, () => {
    expect ask("river", "report 0 3 4") == "reported 0"
    disconnect("river")
    disconnect("fields")
    wait(58m)
    expect ask("fields", "resume r fields") == "resumed report=0 take=0"
    wait(2h)
    expect ask("owner", "drop r") == "error in_use a model is connected to r"
    disconnect("fields")
    wait(58m)
    expect ask("late", "status r").contains("held=7")
  })
}

test "a connection can't resume a second model" with scenarios {
  with_run(rhine, () => {
    disconnect("river")
    expect ask("fields", "resume r river")
      == "error bad_request this connection already has a model"
    expect ask("fields", "status r")
      .starts_with("model river reported=0 taken=0 state=disconnected")
  })
}

test "a report that was held back is dropped with its connection" with scenarios {
  with_run(one_second_each, () => {
    report_steps("a", 0, 1000, "1")
    expect ask("a", "report 1000 1") == ""
    disconnect("a")
    expect ask("b", "take 0") == "input 0 0 1 1"
    expect ask("a", "resume r a") == "resumed report=1000 take=0"
  })
}

// ## Taking inputs again

test "a model gets back all the inputs that it never read, and they're counted once"
    with scenarios {
  with_run(one_cell_each, () => {
    lose_three_inputs()
    for step, line in ["input 0 0 60 100", "input 1 60 120 200", "input 2 120 180 300"] {
      expect ask("fields", "take {step}") == line
      expect run_status().contains("model fields reported=0 taken=180 ")
      expect run_status().contains("sent=1000 delivered=600 held=400 ")
    }

    expect ask("fields", "take 3") == "input 3 180 240 400"
    expect run_status().contains("sent=1000 delivered=1000 held=0 ")
  })
}

test "a model chooses a step once for each resume, and goes on in order from there" with scenarios {
  with_run(one_cell_each, () => {
    lose_three_inputs()
    expect ask("fields", "take 4") == "error out_of_step the next step to take is 3"
    expect ask("fields", "take 1") == "input 1 60 120 200"
    for step in [0, 1, 3] {
      expect ask("fields", "take {step}") == "error out_of_step the next step to take is 2"
    }

    disconnect("fields")
    expect ask("fields", "resume r fields") == "resumed report=0 take=3"
    expect ask("fields", "take 3") == "input 3 180 240 400"
    expect ask("fields", "take 2") == "error out_of_step the next step to take is 4"
  })
}

test "only the latest 1,000 inputs are kept" with scenarios {
  with_run(one_cell_each, () => {
    report_steps("river", 0, 1000, "1")
    take_steps("fields", 0, 1000)
    report_steps("river", 1000, 1002, "1")
    take_steps("fields", 1000, 1002)
    disconnect("fields")
    expect ask("fields", "resume r fields") == "resumed report=0 take=1002"
    expect ask("fields", "take 1") == "error limit the oldest step that's still kept is 2"
    expect ask("fields", "take 2") == "input 2 120 180 1"
    expect ask("fields", "take 1") == "error out_of_step the next step to take is 3"
  })
}

test "a repeated input has the same rounding, and stops where the partner finished" with scenarios {
  with_run(["river 60 0-100", "fields 150 0-50 50-100"], () => {
    expect ask("river", "report 0 601\nreport 1 600\nreport 2 402\nfinish 3").ends_with("finished")
    inputs = "input 0 0 150 701 701\ninput 1 150 180 100 100"
    expect ask("fields", "take 0\ntake 1") == inputs
    disconnect("fields")
    expect ask("fields", "resume r fields") == "resumed report=0 take=2"
    expect ask("fields", "take 0\ntake 1") == inputs
    expect ask("fields", "take 2").starts_with("error ended")
    expect run_status().contains("sent=1603 delivered=1602 held=1 queued=0 rounding=1 stranded=0")
  })
}

// A model asks for some inputs at once, reads some of them, and loses its connection.
data Crash { asked: Int where 1 <= it <= 4, read_first: Int where 0 <= it <= 3 }

// Runs a model of one cell for twelve steps, and returns the inputs that it read.
fn play_with_crashes(name: Str, liters: Int, crashes: [Crash]) -> List<Text> {
  _ = play(name, List.filled_by(12, step => "report {step} {liters * (step + 1)}"))
  var inputs = List<Text>()
  for crash in crashes {
    replies = play(name, List.filled_by(crash.asked, i => "take {inputs.size + i}"))
    inputs.extend(replies.first_items(crash.read_first))
    disconnect(name)
    _ = ask(name, "resume r {name}")
  }

  inputs + play(name, List.filled_by(12 - inputs.size, i => "take {inputs.size + i}"))
}

test "however many replies two models lose, each reads just the water that counts as delivered" (
  first: [Crash; 3],
  second: [Crash; 3],
) with scenarios {
  with_run(one_second_each, () => {
    inputs = simulate(
      only: [],
      () => tasks.all(
        () => play_with_crashes("a", 1, first),
        () => play_with_crashes("b", 100, second),
      ),
    )

    expect inputs.0 == List.filled_by(12, i => "input {i} {i} {i + 1} {100 * (i + 1)}")
    expect inputs.1 == List.filled_by(12, i => "input {i} {i} {i + 1} {i + 1}")
    expect run_status().contains("flow a b sent=78 delivered=78 held=0")
    expect run_status().contains("flow b a sent=7800 delivered=7800 held=0")
  })
}
