// Models that disconnect, and runs that both have left.
import server/scenarios { checkpoint, wait }
import ../main { ask, disconnect, receive, rhine, with_relay, with_run }

test "a model that leaves before its partner comes frees the run" with scenarios {
  with_relay(() => {
    expect ask("a", "join r a 1 0-1\nreport 0 5") == "joined"
    disconnect("a")
    expect ask("b", "status r") == "error unknown there's no run named r"
  })
}

test "a model that left before its partner came can't resume, but can join again" with scenarios {
  with_run(["river 60 0-100"], () => {
    disconnect("river")
    expect ask("new", "resume r river force") == "error unknown there's no run named r"
    expect ask("new", "join r river 30 0-50") == "joined"
  })
}

test "a model waits a minute for a partner that has disconnected" with scenarios {
  with_run(rhine, () => {
    expect ask("fields", "report 0 5 0 0") == "reported 0"
    disconnect("fields")
    expect ask("river", "take 0\ntake 1\ntake 2") == "input 0 0 60 2 0\ninput 1 60 120 2 0"
    wait(50s)
    expect receive("river") == ""
    wait(10s)
    expect receive("river") == "error absent this has to wait for fields, which has disconnected"
    expect ask("river", "report 0 1 1") == "reported 0"
  })
}

test "a model that disconnects while it's held isn't part of a circle" with scenarios {
  with_run(rhine, () => {
    expect ask("river", "take 0") == ""
    disconnect("river")
    expect ask("fields", "take 0") == ""
  })
}

test "a run can be dropped once both models have left" with scenarios {
  with_run(rhine, () => {
    expect ask("river", "report 0 3 4") == "reported 0"
    disconnect("river")
    expect ask("owner", "drop r") == "error in_use a model is connected to r"
    disconnect("fields")
    expect ask("owner", "join r river 1 0-1").starts_with("error exists")
    expect ask("owner", "drop r") == """
      model river reported=60 taken=0 state=disconnected
      model fields reported=0 taken=0 state=disconnected
      flow river fields sent=7 delivered=0 held=7 queued=7 rounding=0 stranded=0
      flow fields river sent=0 delivered=0 held=0 queued=0 rounding=0 stranded=0
      end
      """
    expect ask("owner", "join r river 1 0-1") == "joined"
  })
}

test "a run is forgotten an hour after its last model left, and its balances are logged"
    with scenarios {
  with_run(rhine, () => {
    since = checkpoint()
    expect ask("river", "report 0 3 4") == "reported 0"
    disconnect("river")
    wait(2h)
    disconnect("fields")
    wait(58m)
    expect ask("early", "status r").contains("held=7")
    wait(4m)
    expect ask("late", "status r").starts_with("error unknown")
    expect since.was_logged("flow river fields sent=7 delivered=0 held=7")
  })
}
