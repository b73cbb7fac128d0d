// Starting a run.
import tasks
import server/scenarios
import ../main { ask, exchange_quickly, receive, with_relay }

test "a run has two models with different names" with scenarios {
  with_relay(() => {
    expect ask("a", "join rhine river 60 0-100 100-250.5") == "joined"
    expect ask("a", "join meuse river 60 0-100")
      == "error bad_request this connection already has a model"
    expect ask("b", "join rhine river 60 0-100") == "error exists river has already joined this run"
    expect ask("b", "join rhine fields 0.5 20-30 90-120") == "joined"
    expect ask("c", "join rhine town 60 0-100") == "error exists this run already has two models"
    expect ask("c", "join meuse river 60 0-100") == "joined"
  })
}

test "a name can have 64 characters, and its case matters" with scenarios {
  with_relay(() => {
    run = "Az09-_.".pad_end(64, 'x')
    expect ask("a", "join {run} m 1 0-1") == "joined" and ask("b", "join {run} M 1 0-1") == "joined"
    expect ask("c", "status {run.lower_ascii()}").starts_with("error unknown")
  })
}

test "of three models that join at once, two get in" with scenarios {
  with_relay(() => {
    replies = simulate(only: [], () => tasks.map_index(3, i => ask("{i}", "join r m{i} 1 0-1")))
    expect replies.sorted() == ["error exists this run already has two models", "joined", "joined"]
  })
}

test "a bad declaration is refused, and can be corrected" with scenarios {
  with_relay(() => {
    expect ask("a", "join r m 60") == "error bad_request write: join RUN MODEL SECONDS FROM-TO ..."
    for name in ["r/1", "é", "x".repeat(65)] {
      expect ask("a", "join {name} m 60 0-1").starts_with("error bad_request a name is")
    }

    for step in ["0", "-1", "0.0005", "1000000.001", "soon"] {
      expect ask("a", "join r m {step} 0-1").starts_with("error bad_request a time step is")
    }

    for cell in ["5", "5-5", "6-5", "-1-5", "5-", "5-6-7", "5-6.0001", "5-1000000001"] {
      expect ask("a", "join r m 60 0-1 {cell}").starts_with("error bad_request cell 1 isn't")
    }

    for cells in ["0-10 9.999-20", "10-20 0-10"] {
      expect ask("a", "join r m 60 {cells}") == "error bad_request cell 1 begins before cell 0 ends"
    }

    expect ask("a", "join r m 1000000 0-0.001 5-1000000000") == "joined"
  })
}

test "the first model is held back until its partner joins" with scenarios {
  with_relay(() => {
    expect ask("a", "join r a 1 0-1\nreport 0 9") == "joined"
    expect ask("b", "join r b 0.5 0-1\ntake 0") == "joined\ninput 0 0 0.5 4"
    expect receive("a") == "reported 0"
  })
}

test "the first model goes on as soon as its partner joins" with scenarios {
  with_relay(() => {
    expect exchange_quickly("a", "join r a 1 0-1\nreport 0 9\n") == "joined"
    expect exchange_quickly("b", "join r b 1 0-1\n") == "joined"
    expect exchange_quickly("a", "") == "reported 0"
  })
}
