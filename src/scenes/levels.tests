// Passing water levels across the dike.
import tasks
import server/scenarios { wait }
import ../main {
  ask, disconnect, exchange_quickly, gauge_and_report_steps, one_cell_each, one_second_each, play,
  polder, receive, report_steps, run_status, take_steps, with_relay, with_run,
}

// ## Giving levels

test "a model gauges its next step, and may repeat that but not change it" with scenarios {
  with_run(polder, () => {
    expect ask("river", "gauge 1 1 1") == "error out_of_step the next step to report is 0"
    expect ask("river", "gauge 0") == "error bad_request write: gauge STEP LEVEL ..."
    for levels in ["1", "1 1 1"] {
      expect ask("river", "gauge 0 {levels}")
        == "error bad_request a gauge needs 2 levels, one for each cell"
    }

    for level in ["1.0001", "10000.001", "-10000.001", "4294967.296", "none", "Dry", "nan"] {
      expect ask("river", "gauge 0 1 {level}").starts_with("error bad_request a level is")
    }

    expect ask("river", "gauge 0 1 -10000\ngauge 0 1.0 -10000") == "gauged 0\ngauged 0"
    expect ask("river", "gauge 0 1 2")
      == "error exists this step has already been gauged, with other levels"
    expect ask("fields", "look 0") == "levels 0 0 1 -4999.5 -10000 none"
    expect ask("river", "report 0 0 0\ngauge 0 1 -10000")
      == "reported 0\nerror out_of_step the next step to report is 1"
    expect ask("river", "finish 1\ngauge 1 1 1")
      == "finished\nerror ended river has finished reporting"
  })
}

test "a gauge waits for the partner to join, but not for room" with scenarios {
  with_relay(() => {
    expect ask("a", "join r a 1 0-1\ngauge 0 1") == "joined"
    expect run_status() == "model a reported=0 taken=0 state=waiting_for_partner\nend"
    expect ask("b", "join r b 1 0-1") == "joined" and receive("a") == "gauged 0"
    report_steps("a", 0, 1000, "1")
    expect ask("a", "gauge 1000 1\nreport 1000 1") == "gauged 1000"
  })
}

// ## Looking at levels

test "each model sees its partner's levels on its own cells, and no water moves" with scenarios {
  with_run(polder, () => {
    expect ask("fields", "look 0") == ""
    expect run_status().contains("model fields reported=0 taken=0 state=waiting_for_levels")
    expect exchange_quickly("river", "gauge 0 3.2 2.9\n") == "gauged 0"
    expect exchange_quickly("fields", "") == "levels 0 0 3.2 3.05 2.9 none"
    expect ask("fields", "gauge 0 dry -0.5 -1.25 7") == "gauged 0"
    expect ask("river", "look 0\nlook 2") == "levels 0 0 -0.5 -0.875\nlevels 2 0 -0.5 -0.875"
    expect run_status() == """
      model river reported=0 taken=0 state=running
      model fields reported=0 taken=0 state=running
      flow river fields sent=0 delivered=0 held=0 queued=0 rounding=0 stranded=0
      flow fields river sent=0 delivered=0 held=0 queued=0 rounding=0 stranded=0
      end
      """
  })
}

test "a look waits until no gauge could change its answer" with scenarios {
  with_run(polder, () => {
    expect ask("fields", "look 1") == ""
    expect ask("river", "gauge 0 1 1\nreport 0 0 0\ngauge 1 2 2\nreport 1 0 0")
      == "gauged 0\nreported 0\ngauged 1\nreported 1"
    expect receive("fields") == ""
    expect ask("river", "gauge 2 3 3") == "gauged 2"
    expect receive("fields") == "levels 1 120 3 3 3 none"

    expect ask("river", "report 2 0 0\ngauge 3 4 4") == "reported 2\ngauged 3"
    report_steps("river", 3, 5, "0 0")
    expect ask("fields", "look 1\nlook 2") == "levels 1 120 3 3 3 none"
    report_steps("river", 5, 6, "0 0")
    expect receive("fields") == "levels 2 180 4 4 4 none"
    expect ask("river", "finish 6") == "finished"
    expect ask("fields", "look 9") == "levels 9 180 4 4 4 none"
  })
}

test "halves go to the higher level, and dry cells don't count" with scenarios {
  (given, seen) = each(
    ("0.001 0.002", "0.001 0.002 0.002"),
    ("-0.002 -0.001", "-0.002 -0.001 -0.001"),
    ("-0.001 0", "-0.001 0 0"),
    ("dry 2", "dry 2 2"),
  )
  with_run(polder, () => {
    expect ask("fields", "look 0") == "" and ask("river", "gauge 0 {given}") == "gauged 0"
    expect receive("fields") == "levels 0 0 {seen} none"
  })
}

test "a look waits for the partner to join, and is weighted by overlap" with scenarios {
  with_relay(() => {
    expect ask("fields", "join r fields 150 75-200\nlook 0") == "joined"
    expect run_status().contains("state=waiting_for_partner")
    expect ask("river", "join r river 60 0-100 100-200") == "joined"
    expect run_status().contains("state=waiting_for_levels")
    expect ask("river", "gauge 0 1 2") == "gauged 0" and receive("fields") == "levels 0 0 1.8"
  })
}

test "a step from before the first gauge never has levels" with scenarios {
  with_run(polder, () => {
    refusal = "error no_levels river gave no levels at or before 0 s"
    report_steps("river", 0, 1, "0 0")
    expect ask("fields", "look 0") == refusal
    expect ask("river", "gauge 1 5 5") == "gauged 1"
    report_steps("river", 1, 3, "0 0")
    expect ask("fields", "look 0\nlook 1") == "{refusal}\nlevels 1 60 5 5 5 none"
  })
}

test "a look that starts beyond the limit on a run's time is refused at once" with scenarios {
  with_run(one_second_each, () => {
    for step in ["1000000000000001", "9223372036854775807", "99999999999999999999"] {
      expect ask("a", "look {step}")
        == "error limit a run can last 1000000000000000 seconds at most"
    }

    expect ask("a", "look 1000000000000000") == ""
    expect ask("b", "gauge 0 1\nfinish 0") == "gauged 0\nfinished"
    expect receive("a") == "levels 1000000000000000 0 1"
  })
}

test "a look can be part of a circular wait, with a take, a look or a report" with scenarios {
  with_run(polder, () => {
    fields_wait = "fields waits for levels at 0 s, but river hasn't gauged or reported step 0"
    with_take = "error circular_wait {fields_wait}; "
      + "river waits for input up to 60 s, but fields has reported up to 0 s. "
      + "To go on, fields has to report 1 more step, or river has to gauge step 0."
    expect ask("fields", "look 0") == ""
    expect ask("river", "take 0") == with_take and receive("fields") == with_take

    with_look = "error circular_wait {fields_wait}; "
      + "river waits for levels at 0 s, but fields hasn't gauged or reported step 0. "
      + "To go on, fields has to gauge step 0, or river has to gauge step 0."
    expect ask("river", "look 0") == ""
    expect ask("fields", "look 0") == with_look and receive("river") == with_look

    with_report = "error circular_wait "
      + "fields waits for levels at 750000 s, but river hasn't gauged or reported step 12500; "
      + "river waits for room to report past 150000 s, but fields has taken up to 0 s. "
      + "To go on, fields has to take more input before looking."
    expect ask("fields", "look 5000") == ""
    report_steps("river", 0, 2500, "0 0")
    expect ask("river", "report 2500 0 0") == with_report and receive("fields") == with_report

    // This look needs no more reports, so a gauge would do as well.
    expect ask("river", "report 2500 0 0") == ""
    expect ask("fields", "look 1000")
      .ends_with("fields has to take more input before looking, or river has to gauge step 2500.")
  })
}

test "a circular wait offers no cure that would take a model too far ahead" with scenarios {
  (look, request, cure) = each(
    (
      1000,
      "take 0",
      "fields has to report 1 more step, or river has to report 1,000 more steps and gauge step 1000",
    ),
    (1001, "take 0", "fields has to report 1 more step"),
    (1001, "look 0", "fields has to gauge step 0"),
    (1001, "look 1001", "they have to report and take more steps before looking that far ahead"),
  )
  with_run(one_cell_each, () => {
    expect ask("fields", "look {look}") == ""
    expect ask("river", request).ends_with(". To go on, {cure}.")
  })
}

test "a gauge or a look that goes through clears a circular wait from the status" with scenarios {
  with_run(polder, () => {
    report_steps("river", 0, 1, "0 0")
    expect ask("fields", "look 1") == "" and ask("river", "look 0").contains("circular_wait")
    expect ask("fields", "look 0").contains("\nerror no_levels")
    expect run_status().contains("circular_wait")
    expect ask("fields", "gauge 0 1 1 1 1") == "gauged 0"
    expect not run_status().contains("circular_wait")

    expect ask("fields", "look 1") == "" and ask("river", "take 0").contains("circular_wait")
    expect ask("river", "look 0") == "levels 0 0 1 1"
    expect not run_status().contains("circular_wait")
  })
}

test "a look waits a minute for a partner that has disconnected" with scenarios {
  with_run(polder, () => {
    expect ask("river", "gauge 0 1 1") == "gauged 0"
    disconnect("river")
    expect ask("fields", "look 1") == ""
    wait(50s)
    expect receive("fields") == ""
    wait(10s)
    expect receive("fields") == "error absent this has to wait for river, which has disconnected"
    expect ask("fields", "look 0\ngauge 0 1 1 1 1") == "levels 0 0 1 1 1 none\ngauged 0"
  })
}

test "a model can look as far back as its inputs are kept, and still choose one to take"
    with scenarios {
  with_run(one_cell_each, () => {
    for (from, to) in [(0, 1000), (1000, 1002)] {
      gauge_and_report_steps("river", from, to)
      take_steps("fields", from, to)
    }

    disconnect("fields")
    expect ask("fields", "resume r fields") == "resumed report=0 take=1002"
    expect ask("fields", "look 1") == "error limit the oldest step that's still kept is 2"
    expect ask("fields", "look 1001\nlook 2") == "levels 1001 60060 1001\nlevels 2 120 2"
    expect ask("fields", "take 500") == "input 500 30000 30060 1"
  })
}

// Runs a model of one cell as README.md advises, with its step as its level. Returns what it saw.
fn play_with_levels(name: Str, step_length: Int, steps: Size) -> List<Text> {
  var lines: List<Text> = ["join r {name} {step_length} 0-1"]
  for step in 0..steps {
    lines.append(["gauge {step} {step}", "look {step}", "report {step} 1", "take {step}"])
  }

  play(name, lines).filter(line => line.starts_with("levels") or line.starts_with("error"))
}

test "models that run at once see the same levels in any order" with scenarios {
  with_relay(() => {
    seen = simulate(
      only: [],
      () => tasks.all(() => play_with_levels("a", 2, 5), () => play_with_levels("b", 5, 2)),
    )

    expect seen.0
      == ["levels 0 0 0", "levels 1 0 0", "levels 2 0 0", "levels 3 5 1", "levels 4 5 1"]
    expect seen.1 == ["levels 0 0 0", "levels 1 4 2"]
  })
}
