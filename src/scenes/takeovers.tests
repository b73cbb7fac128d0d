// Resuming with `force`, while the old connection may still be there.
import tasks
import server/scenarios { wait, write_bytes }
import ../main {
  ask, disconnect, exchange, exchange_quickly, one_cell_each, polder, receive, report_steps,
  run_status, wide_fields, with_relay, with_run,
}

// Whether the relay has closed the connection, with nothing more to read on it.
fn is_closed_silently(connection: Str) -> Bool {
  reply = write_bytes(connection, "", 50ms)
  reply.is_closed() and reply.bytes().is_empty()
}

test "a model that looks connected can be taken over, and its old requests are dropped"
    with scenarios {
  with_run(one_cell_each, () => {
    expect ask("river", "take 0\nreport 0 999") == ""
    expect ask("new", "resume r river") == "error in_use river is still connected"
    expect ask("new", "resume r river force") == "resumed report=0 take=0"
    expect is_closed_silently("river")
    expect run_status().starts_with("model river reported=0 taken=0 state=running")
    expect run_status().contains("flow river fields sent=0 ")
    expect ask("fields", "take 0") == ""
    expect ask("new", "report 0 50") == "reported 0"
    expect receive("fields") == "input 0 0 60 50"
  })
}

test "a model can be taken over before its partner has joined" with scenarios {
  with_run(["river 60 0-100"], () => {
    expect ask("new", "resume r river force") == "resumed report=0 take=0"
    expect is_closed_silently("river")
    expect ask("fields", "join r fields 60 0-100") == "joined"
    expect ask("new", "report 0 7") == "reported 0"
    expect ask("third", "resume r river please")
      == "error bad_request write: resume RUN MODEL [force]"
    expect ask("third", "resume r lake force") == "error unknown this run has no model named lake"
    expect ask("fields", "resume r river force")
      == "error bad_request this connection already has a model"
    expect ask("new", "report 1 7") == "reported 1"
  })
}

test "a partner goes on waiting through a takeover, and is never told that the model is absent"
    with scenarios {
  with_run(one_cell_each, () => {
    expect ask("fields", "take 0") == ""
    expect ask("new", "resume r river force") == "resumed report=0 take=0"
    wait(5m)
    expect ask("new", "report 0 50") == "reported 0"
    expect receive("fields") == "input 0 0 60 50"
  })
}

type Doing =
  | computing
  | sending_a_line
  | waiting_for_partner
  | waiting_for_input
  | waiting_for_room
  | not_reading
  | disconnected

// Brings the fields' connection to that point, with a report to follow wherever one can be sent.
// Returns the steps that they've reported and taken.
fn get_fields_to(doing: Doing) -> (Int, Int) {
  cell_count = if doing is :not_reading { 40_000 } else { 1 }
  models = wide_fields(cell_count)
  report = "report 0{" 7".repeat(cell_count)}"
  expect ask("fields", "join r {models[1]}") == "joined"
  if doing is not :waiting_for_partner { expect ask("river", "join r {models[0]}") == "joined" }

  match doing {
    :computing => {}
    :sending_a_line => expect exchange("fields", report) == ""
    :waiting_for_partner => expect ask("fields", report) == ""
    :waiting_for_input => expect ask("fields", "take 0\n{report}") == ""
    :waiting_for_room => {
      report_steps("fields", 0, 1000, "1")
      expect ask("fields", "report 1000 7\nfinish 1001") == ""
      return (1000, 0)
    }
    :not_reading => {
      expect ask("fields", "take 0\n{report}") == ""
      expect ask("river", "report 0 40000000") == "reported 0"
      return (0, 1)
    }
    :disconnected => disconnect("fields")
  }

  (0, 0)
}

test "whatever a model's connection is doing, a takeover closes it and nothing more comes of it"
    with scenarios {
  doing = each(Doing.all)
  with_relay(() => {
    (reported, taken) = get_fields_to(doing)
    expect exchange_quickly("new", "resume r fields force\n")
      == "resumed report={reported} take={taken}"
    if doing is not :disconnected {
      last = write_bytes("fields", "", 50ms)
      expect last.is_closed() and not last.bytes().has('\n')
    }

    // What the old connection was waiting for now comes.
    if doing is :waiting_for_partner { expect ask("river", "join r river 1 0-1") == "joined" }
    if doing is :waiting_for_room { expect ask("river", "take 0") == "input 0 0 1 1" }
    expect ask("river", "finish {taken}") == "finished"
    wait(5m)
    expect ask("new", "status r")
      .contains("model fields reported={reported} taken={taken} state=running")
    expect ask("new", "finish {reported}") == "finished"
  })
}

test "of a busy connection and two that take over at once, one is left, and its steps are right"
    with scenarios {
  with_run(one_cell_each, () => {
    reports = List.filled_by(20, step => "report {step} 1").join("\n")
    names = ["river", "second", "third"]
    replies = simulate(only: [], () => tasks.map(names, name => {
      write_bytes(name, if name == "river" { "{reports}\n" } else { "resume r river force\n" }, 1s)
    }))

    open = [0, 1, 2].filter(at => not (replies[at].is_closed() or is_closed_silently(names[at])))
    expect open == [1] or open == [2]
    resumed = replies[open[0]].bytes().utf8_lossy()
    reported = resumed.trim_prefix("resumed report=").trim_suffix(" take=0\n").to_int()
      else panic("the last to take over is told its steps")
    expect run_status().contains("model river reported={60 * reported} taken=0 state=running")
    expect run_status().contains("flow river fields sent={reported} ")
  })
}

test "a takeover drops a held look, and the gauge behind it" with scenarios {
  with_run(polder, () => {
    expect ask("fields", "look 0\ngauge 0 1 1 1 1") == ""
    expect ask("new", "resume r fields force") == "resumed report=0 take=0"
    expect is_closed_silently("fields")
    expect ask("new", "gauge 0 2 2 2 2") == "gauged 0"
    expect ask("river", "look 0") == "levels 0 0 2 2"
  })
}
