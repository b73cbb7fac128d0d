// What a relay that's short of memory refuses. test/full.py fills a real one.
import runtime
import server/scenarios { wait }
import ../main {
  ask, disconnect, lose_three_inputs, one_cell_each, polder, receive, report_steps, restart_river,
  rhine, run_status, take_steps, with_relay, with_run,
}

// ## What's refused

test "a relay that's short of memory takes no more water" with scenarios {
  with_run(rhine, () => {
    expect ask("fields", "report 0 5 0 0") == "reported 0"
    runtime.simulate_memory_shortage(true)
    refusal = "error limit the relay is short of memory"
    expect ask("river", "report 0 3 4") == refusal and ask("new", "join meuse m 1 0-1") == refusal
    expect ask("river", "status r").contains("flow river fields sent=0 ")

    runtime.simulate_memory_shortage(false)
    expect ask("river", "report 0 3 4") == "reported 0"
    expect ask("river", "take 0") == "input 0 0 60 2 0"
  })
}

test "a relay that's short of memory takes no more levels, but shows those that it has"
    with scenarios {
  with_run(polder, () => {
    runtime.simulate_memory_shortage(true)
    expect ask("river", "gauge 0 1 1") == "error limit the relay is short of memory"
    runtime.simulate_memory_shortage(false)
    expect ask("river", "gauge 0 2 2") == "gauged 0"
    runtime.simulate_memory_shortage(true)
    expect ask("fields", "look 0") == "levels 0 0 2 2 2 none"
  })
}

test "a relay that's short of memory still answers replays" with scenarios {
  with_run(one_cell_each, () => {
    expect ask("river", "report 0 5") == "reported 0"
    runtime.simulate_memory_shortage(true)
    expect restart_river() == "resumed report=1 take=0"
    expect ask("new", "gauge 0 3\nreport 0 5") == "gauged 0\nreported 0"
    for line in ["gauge 1 3", "report 1 5"] {
      expect ask("new", line) == "error limit the relay is short of memory"
    }
  })
}

test "a relay that's very short of memory keeps no more inputs, but repeats those that it has"
    with scenarios {
  with_run(one_cell_each, () => {
    lose_three_inputs()
    runtime.simulate_memory_shortage(true)
    expect ask("fields", "take 3") == "error limit the relay is short of memory"
    expect ask("fields", "take 2") == "input 2 120 180 300"
    runtime.simulate_memory_shortage(false)
    expect ask("fields", "take 3") == "input 3 180 240 400"
  })
}

// Each way for a model's request to make its run larger.
type Adding = gauge | report | first_take | later_take | take_past_kept | held_take

test "no request makes a run larger on a relay that's very short of memory" with scenarios {
  set_time_limit(120s)
  adding = each(Adding.all)
  (taken, request) = match adding {
    :gauge => (0, "gauge 0 1")
    :report => (0, "report 0 1")
    :first_take | :held_take => (0, "take 0")
    :later_take => (1, "take 1")
    :take_past_kept => (1000, "take 1000")
  }

  with_run(["river 1 0-1", "fields 2 0-1"], () => {
    report_steps("river", 0, 2 * taken, "1")
    take_steps("fields", 0, taken)
    report_steps("river", 2 * taken, 2 * taken + 1, "1")  // half of the fields' next step
    if adding is :held_take { expect ask("fields", request) == "" }
    runtime.simulate_memory_shortage(true)
    expect ask("river", "finish {2 * taken + 1}") == "finished"
    reply = if adding is :held_take { receive("fields") } else { ask("fields", request) }
    expect reply == "error limit the relay is short of memory"
    expect run_status().contains("model fields reported=0 taken={2 * taken} state=running")
    expect run_status().contains("flow river fields sent={2 * taken + 1} delivered={2 * taken} ")

    runtime.simulate_memory_shortage(false)
    expect not ask("fields", request).starts_with("error")
  })
}

test "a wait that can't succeed is explained even if memory has run short meanwhile"
    with scenarios {
  with_run(one_cell_each, () => {
    expect ask("fields", "take 0") == ""
    runtime.simulate_memory_shortage(true)
    circle = ask("river", "look 0")
    expect circle.starts_with("error circular_wait") and receive("fields") == circle

    runtime.simulate_memory_shortage(false)
    expect ask("fields", "take 0") == ""
    runtime.simulate_memory_shortage(true)
    disconnect("river")
    wait(1m)
    expect receive("fields").starts_with("error absent")
    expect run_status().contains("model fields reported=0 taken=0 state=running")
  })
}

// ## Which run to drop

// The runs are r0, r1 and so on, and their connections have names such as "r0 river".
fn start_runs(count: Size) {
  for run in 0..count {
    for name in ["river", "fields"] {
      expect ask("r{run} {name}", "join r{run} {name} 1 0-1") == "joined"
    }
  }
}

test "a refusal for memory names the run that has been left for longest" with scenarios {
  with_relay(() => {
    start_runs(4)
    runtime.simulate_memory_shortage(true)
    refusal = "error limit the relay is short of memory"
    disconnect("r1 river")
    disconnect("r2 river")
    expect ask("r0 river", "report 0 0") == refusal
    for model in ["r3 river", "r3 fields", "r1 fields"] { disconnect(model) }
    for request in ["report 0 0", "gauge 0 1", "take 0"] {
      expect ask("r0 river", request) == "{refusal}, try: drop r3"
    }

    expect ask("new", "join r4 river 1 0-1") == "{refusal}, try: drop r3"
    expect ask("new", "resume r3 river") == "resumed report=0 take=0"
    expect ask("r0 river", "report 0 0") == "{refusal}, try: drop r1"
    expect ask("r0 river", "drop r1").ends_with("end")
    expect ask("r0 river", "report 0 0") == refusal
  })
}

// A model that leaves if it's connected, and resumes if it isn't.
data Mover { run: Int where 0 <= it <= 2, is_river: Bool }

test "whoever leaves and resumes, a refusal for memory names a run that drop accepts, if any" (
  movers: List<Mover>,
) with scenarios {
  set_time_limit(120s)
  with_relay(() => {
    start_runs(3)
    runtime.simulate_memory_shortage(true)
    var gone = List<Text>(), left_runs = List<Text>()
    for mover in movers {
      run = "r{mover.run}"
      model = "{run} {if mover.is_river { "river" } else { "fields" }}"
      if gone.has(model) {
        expect ask(model, "resume {model}").starts_with("resumed")
        gone.retain(other => other != model)
        left_runs.retain(other => other != run)
      } else {
        disconnect(model)
        gone.push(model)
        if gone.has("{run} river") and gone.has("{run} fields") { left_runs.push(run) }
      }

      advice = if left_runs.first() is some(oldest) { ", try: drop {oldest}" } else { "" }
      expect ask("new", "join r3 river 1 0-1") == "error limit the relay is short of memory{advice}"
    }

    for run in left_runs { expect ask("new", "drop {run}").ends_with("end") }
    expect ask("new", "join r3 river 1 0-1") == "error limit the relay is short of memory"
  })
}
