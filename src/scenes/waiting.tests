// Models that wait for each other, or get too far ahead.
import tasks
import server/scenarios
import ../main {
  ask, one_second_each, play, receive, report_steps, rhine, run_status, with_relay, with_run,
}

// ## Circular waits

const first_circle = "fields waits for input up to 150 s, but river has reported up to 0 s; "
  + "river waits for input up to 60 s, but fields has reported up to 0 s. To go on, "
  + "fields has to report 1 more step, or river has to report 3 more steps before taking input."

test "a circular wait is explained to both models, and they can go on after it" with scenarios {
  with_run(rhine, () => {
    expect ask("river", "take 0") == ""
    expect ask("fields", "take 0") == "error circular_wait {first_circle}"
    expect receive("river") == "error circular_wait {first_circle}"
    expect run_status().ends_with("\ncircular_wait {first_circle}\nend")

    expect ask("river", "take 0") == ""
    expect ask("fields", "report 0 5 0 0") == "reported 0"
    expect receive("river") == "input 0 0 60 2 0"
    expect not run_status().contains("circular_wait")
  })
}

test "both are told of a circular wait, even if one of them breaks it at once" with scenarios {
  with_run(rhine, () => {
    replies = simulate(only: [], () => tasks.map(["river", "fields"], name => {
      play(name, ["take 0", if name == "river" { "report 0 0 0" } else { "report 0 0 0 0" }])
    }))

    for lines in replies {
      expect lines == ["error circular_wait {first_circle}", "reported 0"]
    }
  })
}

test "a wait whose input has just been reported isn't part of a circle" with scenarios {
  with_relay(() => {
    replies = simulate(
      only: [],
      () => tasks.all(
        () => play("a", ["join r a 1 0-1", "report 0 1", "take 0", "report 1 2", "take 1"]),
        () => play("b", ["join r b 1 0-1", "take 0", "report 0 3", "take 1", "report 1 4"]),
      ),
    )

    expect replies.0 == ["joined", "reported 0", "input 0 0 1 3", "reported 1", "input 1 1 2 4"]
    expect replies.1 == ["joined", "input 0 0 1 1", "reported 0", "input 1 1 2 2", "reported 1"]
  })
}

test "reporting first in just one model isn't enough where the steps don't line up" with scenarios {
  with_run(["a 2 0-1", "b 3 0-1"], () => {
    expect ask("b", "report 0 0\ntake 0") == "reported 0"
    expect ask("a", "take 0\nreport 0 0") == "input 0 0 2 0\nreported 0"
    expect ask("a", "take 1")
      == "error circular_wait a waits for input up to 4 s, but b has reported up to 3 s; "
        + "b waits for input up to 3 s, but a has reported up to 2 s. To go on, "
        + "a has to report 1 more step, or b has to report 1 more step before taking input."
  })
}

// ## Running ahead

test "a model that's 1,000 of the longer steps ahead waits for its partner" with scenarios {
  with_run(["a 1 0-1", "b 2 0-1"], () => {
    report_steps("a", 0, 2000, "1")
    expect ask("a", "report 7 1") == "error out_of_step the next step to report is 2000"
    expect ask("a", "report 2000 1") == ""
    expect ask("b", "status r").starts_with("model a reported=2000 taken=0 state=waiting_for_room")
    expect ask("b", "take 0") == "input 0 0 2 2"
    expect receive("a") == "reported 2000"
  })
}

test "two models that only report end in a circular wait" with scenarios {
  with_run(one_second_each, () => {
    report_steps("a", 0, 1000, "1")
    report_steps("b", 0, 1000, "1")
    expect ask("a", "report 1000 1") == ""
    told = "error circular_wait a waits for room to report past 1000 s, but b has taken up to 0 s; "
      + "b waits for room to report past 1000 s, but a has taken up to 0 s. "
      + "To go on, one of them has to take input before reporting."
    expect ask("b", "report 1000 1") == told and receive("a") == told
    expect ask("b", "take 0") == "input 0 0 1 1"
    expect ask("a", "report 1000 1") == "reported 1000"
  })
}
