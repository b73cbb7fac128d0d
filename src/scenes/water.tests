// Reporting and taking water, and where it is meanwhile.
import tasks
import server/scenarios { wait }
import ../main { ask, play, receive, rhine, run_status, with_relay, with_run }

// ## Exchanging water

test "water goes both ways, across cells and steps" with scenarios {
  with_run(rhine, () => {
    expect ask("river", "report 0 600 0\nreport 1 600 100\nreport 2 400 200")
      == "reported 0\nreported 1\nreported 2"
    expect ask("fields", "take 0") == "input 0 0 150 700 800 100"
    expect ask("fields", "report 0 50 100 0") == "reported 0"
    expect ask("river", "take 0\ntake 1") == "input 0 0 60 40 20\ninput 1 60 120 40 20"
  })
}

test "a model is held back, however long it takes, until its whole step is reported"
    with scenarios {
  with_run(rhine, () => {
    expect ask("fields", "report 0 0 0 0\ntake 0") == "reported 0"
    expect ask("river", "report 0 2 0\nreport 1 2 0") == "reported 0\nreported 1"
    wait(3h)
    expect receive("fields") == ""
    expect ask("river", "report 2 0 0") == "reported 2"
    expect receive("fields") == "input 0 0 150 2 2 0"
  })
}

test "a bad move is refused and changes nothing" with scenarios {
  with_run(rhine, () => {
    expect ask("stranger", "take 0") == "error bad_request join a run first"
    expect ask("fields", "report 1 1 1 1") == "error out_of_step the next step to report is 0"
    expect ask("fields", "report 0 1 1")
      == "error bad_request a report needs 3 volumes, one for each cell"
    for volume in ["-1", "1.5", "1e3", "1000000000000000001", "99999999999999999999"] {
      expect ask("fields", "report 0 1 1 {volume}").starts_with("error bad_request a volume is")
    }

    expect ask("river", "take -1") == "error bad_request steps are numbered from 0"
    expect ask("river", "take 1") == "error out_of_step the next step to take is 0"
    expect ask("fields", "report 0 5 0 0") == "reported 0"
    expect ask("fields", "report 0 5 0 0") == "error out_of_step the next step to report is 1"
    expect ask("river", "take 0") == "input 0 0 60 2 0"
  })
}

test "models that run at once get the same inputs in any order, and runs don't mix" with scenarios {
  with_relay(() => {
    replies = simulate(only: [], () => tasks.map_index(4, i => {
      run = i / 2 + 1
      lines: List<Text> = if i % 2 == 0 {
        ["join {run} a 1 0-2", "report 0 {run}0", "report 1 {run}00", "take 0", "take 1"]
      } else {
        ["join {run} b 2 0-1 1-2", "take 0", "report 0 {run} {run}"]
      }

      play("{i}", lines).filter(line => line.starts_with("input")).join(", ")
    }))

    expect replies == [
      "input 0 0 1 0, input 1 1 2 2",
      "input 0 0 2 55 55",
      "input 0 0 1 2, input 1 1 2 2",
      "input 0 0 2 110 110",
    ]
  })
}

// ## Finishing

test "the last input stops where the partner finished" with scenarios {
  with_run(rhine, () => {
    expect ask("fields", "take 0") == ""
    expect ask("river", "report 0 10 20\nfinish 2")
      == "reported 0\nerror out_of_step the next step to report is 1"
    expect receive("fields") == ""
    expect ask("river", "finish 1") == "finished"
    expect receive("fields") == "input 0 0 60 5 15 10"
    expect ask("fields", "take 1") == "error ended river finished at 60 s, so there's no more input"
  })
}

test "a model that has finished can take input, but can't report" with scenarios {
  with_run(rhine, () => {
    expect ask("river", "finish 0\nreport 0 1 1")
      == "finished\nerror ended river has finished reporting"
    expect ask("fields", "report 0 5 0 0") == "reported 0"
    expect ask("river", "take 0") == "input 0 0 60 2 0"
    expect ask("river", "status r").starts_with("model river reported=0 taken=60 state=finished")
  })
}

test "a finish can be repeated, and only the first step after the end is ended" with scenarios {
  with_run(["river 90 0-100", "fields 60 0-100"], () => {
    expect ask("river", "report 0 10\nfinish 1\nfinish 1") == "reported 0\nfinished\nfinished"
    expect ask("fields", "take 0\ntake 1") == "input 0 0 60 6\ninput 1 60 90 4"
    ended = "error ended river finished at 90 s, so there's no more input"
    for _ in 0..3 { expect ask("fields", "take 2") == ended }
    expect ask("fields", "take 3") == "error out_of_step the next step to take is 2"
  })
}

// ## Balances

test "anyone can see where each model is, and where the water is" with scenarios {
  with_relay(() => {
    expect run_status() == "error unknown there's no run named r"
    expect ask("a", "join r river 60 0-90 500-600\nreport 0 200 14") == "joined"
    expect run_status() == "model river reported=0 taken=0 state=waiting_for_partner\nend"

    expect ask("b", "join r fields 30 0-30 30-60 60-90\ntake 0") == "joined\ninput 0 0 30 33 33 33"
    expect ask("a", "take 0") == "reported 0"
    expect run_status() == """
      model river reported=60 taken=0 state=waiting_for_input
      model fields reported=0 taken=30 state=running
      flow river fields sent=214 delivered=99 held=115 queued=107 rounding=1 stranded=7
      flow fields river sent=0 delivered=0 held=0 queued=0 rounding=0 stranded=0
      end
      """
  })
}

test "water from a cell that only touches its partner's is queued, and then stranded"
    with scenarios {
  with_run(["river 60 0-100", "fields 60 100-200"], () => {
    expect ask("river", "gauge 0 2\nreport 0 500") == "gauged 0\nreported 0"
    flow = "flow river fields sent=500 delivered=0 held=500"
    expect run_status().contains("\n{flow} queued=500 rounding=0 stranded=0\n")
    expect ask("fields", "look 0\ntake 0") == "levels 0 0 none\ninput 0 0 60 0"
    expect run_status().contains("\n{flow} queued=0 rounding=0 stranded=500\n")
  })
}
