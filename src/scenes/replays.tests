// Models that restart from a saved state, and send some steps again.
import tasks
import server/scenarios
import ../main {
  ask, disconnect, exchange_quickly, gauge_and_report_steps, one_cell_each, play, receive,
  report_steps, restart_river, rhine, run_status, take_steps, with_run,
}

test "a replayed report gets the usual reply, and isn't booked again" with scenarios {
  with_run(rhine, () => {
    expect ask("river", "report 0 600 0\nreport 1 600 100\nreport 2 402 200")
      == "reported 0\nreported 1\nreported 2"
    expect ask("fields", "take 0") == "input 0 0 150 700 800 100"
    expect restart_river() == "resumed report=3 take=0"
    expect ask("new", "report 1 600 100\nreport 2 402 200") == "reported 1\nreported 2"
    status = ask("new", "status r")
    expect status.contains("model river reported=180 ")
    expect status.contains(
      "flow river fields sent=1902 delivered=1600 held=302 queued=301 rounding=1 stranded=0"
    )
    expect ask("new", "report 3 0 0\nreport 4 0 0") == "reported 3\nreported 4"
    expect ask("fields", "take 1") == "input 1 150 300 101 151 50"
  })
}

test "only the steps from before a resume can be replayed" with scenarios {
  with_run(rhine, () => {
    expect ask("river", "report 0 600 0\nreport 0 600 0")
      == "reported 0\nerror out_of_step the next step to report is 1"
    expect restart_river() == "resumed report=1 take=0"
    expect ask("new", "report 1 5 5") == "reported 1"
    for line in ["report 1 5 5", "gauge 1 1 1", "report 3 0 0"] {
      expect ask("new", line) == "error out_of_step the next step to report is 2"
    }

    expect ask("new", "report 0 600")
      == "error bad_request a report needs 2 volumes, one for each cell"
    expect ask("new", "gauge 0 1") == "error bad_request a gauge needs 2 levels, one for each cell"
    expect ask("new", "report 0 600 0\nreport 0 600 0") == "reported 0\nreported 0"

    // The partner hasn't resumed, and a second resume counts like the first.
    expect ask("fields", "report 0 0 0 0\nreport 0 0 0 0").contains("\nerror out_of_step")
    disconnect("new")
    expect ask("river2", "resume r river\nreport 1 5 5\nreport 0 600 0")
      == "resumed report=2 take=0\nreported 1\nreported 0"
  })
}

test "a restarted model catches up with its ordinary loop" with scenarios {
  with_run(one_cell_each, () => {
    for step in 0..3 {
      _ = play("river", ["gauge {step} 3", "report {step} 10"])
      _ = play("fields", ["gauge {step} {step}", "report {step} 4", "take {step}"])
      _ = play("river", ["take {step}"])
    }

    expect restart_river() == "resumed report=3 take=3"
    expect ask("new", "gauge 1 3\nlook 1\nreport 1 10\ntake 1")
      == "gauged 1\nlevels 1 60 1\nreported 1\ninput 1 60 120 4"
    expect ask("new", "gauge 2 3\nlook 2\nreport 2 10\ntake 2")
      == "gauged 2\nlevels 2 120 2\nreported 2\ninput 2 120 180 4"
    expect ask("new", "gauge 3 2.5") == "gauged 3" and ask("fields", "look 3") == "levels 3 180 2.5"
    expect run_status().contains("flow river fields sent=30 delivered=30 ")
    expect run_status().contains("flow fields river sent=12 delivered=12 ")
  })
}

test "only the latest 1,000 reported steps can be replayed" with scenarios {
  with_run(one_cell_each, () => {
    for (from, to) in [(0, 1000), (1000, 1002)] {
      gauge_and_report_steps("river", from, to)
      take_steps("fields", from, to)
    }

    expect restart_river() == "resumed report=1002 take=0"
    too_old = "error limit the oldest step that can be replayed is"
    expect ask("new", "report 1 1\ngauge 1 1") == "{too_old} 2\n{too_old} 2"
    expect ask("new", "report 1001 1\nreport 2 1\ngauge 2 2")
      == "reported 1001\nreported 2\ngauged 2"
    expect ask("new", "report 1002 1\nreport 2 1") == "reported 1002\n{too_old} 3"

    gauge_and_report_steps("new", 1003, 2001)
    expect ask("new", "report 1000 1\nreport 1001 1") == "{too_old} 1001\nreported 1001"
    gauge_and_report_steps("new", 2001, 2002)
    expect ask("new", "report 1001 1") == "{too_old} 1002, after another resume"
    expect ask("new", "report 1002 1").starts_with("error out_of_step")
  })
}

test "a replay doesn't wait for room" with scenarios {
  with_run(rhine, () => {
    report_steps("river", 0, 2500, "0 0")
    expect restart_river() == "resumed report=2500 take=0"
    expect exchange_quickly("new", "report 2499 0 0\n") == "reported 2499"
    expect ask("new", "report 2500 0 0") == ""
    expect run_status().starts_with("model river reported=150000 taken=0 state=waiting_for_room")
  })
}

test "a model can replay after its finish" with scenarios {
  with_run(rhine, () => {
    lines = "gauge 0 1 1\nreport 0 600 0\nfinish 1"
    expect ask("river", lines) == "gauged 0\nreported 0\nfinished"
    expect restart_river() == "resumed report=1 take=0"
    expect ask("new", lines) == "gauged 0\nreported 0\nfinished"
    expect ask("new", "report 1 0 0") == "error ended river has finished reporting"
    expect ask("fields", "take 0") == "input 0 0 60 300 300 0"
  })
}

test "a replay with other volumes is refused, since that water would be lost or made up"
    with scenarios {
  volumes = each("601 0", "599 0", "0 600", "1000000000000000000 1000000000000000000")
  with_run(rhine, () => {
    expect ask("river", "report 0 600 0") == "reported 0"
    expect restart_river() == "resumed report=1 take=0"
    status = run_status()
    expect ask("new", "report 0 {volumes}")
      == "error exists this step was reported with other volumes, whose sum is 600"
    expect run_status() == status
    expect ask("new", "report 0 600 0\nfinish 1") == "reported 0\nfinished"
    expect ask("fields", "take 0") == "input 0 0 60 300 300 0"
  })
}

test "after a crash between a gauge and its report, the first gauge stands" with scenarios {
  with_run(one_cell_each, () => {
    expect ask("river", "gauge 0 3.001") == "gauged 0"
    expect restart_river() == "resumed report=0 take=0"
    expect ask("new", "gauge 0 3.002")
      == "error exists this step has already been gauged, with other levels"
    expect ask("new", "report 0 7") == "reported 0"
    expect ask("fields", "look 0\ntake 0") == "levels 0 0 3.001\ninput 0 0 60 7"
  })
}

test "a replay doesn't count toward the limit on all that a model sends" with scenarios {
  with_run(one_cell_each, () => {
    expect ask("river", "report 0 1000000000000000000") == "reported 0"
    expect restart_river() == "resumed report=1 take=0"
    expect ask("new", "report 0 1000000000000000000") == "reported 0"
  })
}

test "the partner never sees a replayed gauge, even if it differs or its step had none"
    with scenarios {
  with_run(one_cell_each, () => {
    _ = play("river", ["report 0 0", "gauge 1 3", "report 1 0", "report 2 0"])
    looks = "look 0\nlook 1\nlook 2"
    seen = "error no_levels river gave no levels at or before 0 s\nlevels 1 60 3\nlevels 2 60 3"
    expect ask("fields", "{looks}\nlook 3") == seen
    expect restart_river() == "resumed report=3 take=0"
    expect ask("new", "gauge 2 9\ngauge 0 9\ngauge 1 9") == "gauged 2\ngauged 0\ngauged 1"
    expect receive("fields") == ""
    expect ask("new", "gauge 3 4") == "gauged 3"
    expect ask("fields", looks) == "levels 3 180 4\n{seen}"
  })
}

test "a replay clears a circular wait from the status, unless it's refused" with scenarios {
  with_run(one_cell_each, () => {
    expect ask("river", "report 0 5\ntake 0") == "reported 0"
    expect ask("fields", "take 0\ntake 1").contains("error circular_wait")
    expect restart_river() == "resumed report=1 take=0"
    expect ask("new", "report 0 6").starts_with("error exists")
    expect run_status().contains("circular_wait")
    expect ask("new", "report 0 5") == "reported 0" and not run_status().contains("circular_wait")
  })
}

// A model makes some requests, crashes, and starts again from some steps back.
data Restart { requests: Int where 1 <= it <= 12, steps_back: Int where 0 <= it <= 3 }

// Runs a model of one cell in its ordinary loop. Returns the replies that it has at the end.
fn play_with_restarts(name: Str, steps: Size, restarts: [Restart]) -> List<Text> {
  lines = List.filled_by(steps, step => step).flat_map(step => {
    ["gauge {step} {step}", "look {step}", "report {step} {60 * (step + 1)}", "take {step}"]
  })

  var replies = List<Text>(), connection: Text = name
  for restart in restarts {
    replies.append(play(connection, lines[replies.size..].first_items(restart.requests)))
    replies.truncate(4 * max(replies.size / 4 - restart.steps_back, 0))
    connection += "+"
    expect ask(connection, "resume r {name} force").starts_with("resumed")
  }

  replies + play(connection, lines[replies.size..])
}

test "two models that restart as they run hear just what they would have without that" (
  first: [Restart; 2],
  second: [Restart; 2],
) with scenarios {
  set_time_limit(120s)
  with_run(["a 2 0-1", "b 4 0-1"], () => {
    replies = simulate(
      only: [],
      () => tasks.all(
        () => play_with_restarts("a", 14, first),
        () => play_with_restarts("b", 7, second),
      ),
    )

    expect replies.0 == List.filled_by(14, i => i).flat_map(i => [
      "gauged {i}",
      "levels {i} {i / 2 * 4} {i / 2}",
      "reported {i}",
      "input {i} {2 * i} {2 * i + 2} {30 * (i / 2 + 1)}",
    ])
    expect replies.1 == List.filled_by(7, i => i).flat_map(i => [
      "gauged {i}",
      "levels {i} {4 * i} {2 * i}",
      "reported {i}",
      "input {i} {4 * i} {4 * i + 4} {60 * (4 * i + 3)}",
    ])
    expect run_status().contains("flow a b sent=6300 delivered=6300 held=0")
    expect run_status().contains("flow b a sent=1680 delivered=1680 held=0")
  })
}
