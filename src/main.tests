// These tests run the real main on a simulated network and clock, so a wait takes no time and a
// race can be repeated.
import tasks
import server/scenarios { checkpoint, send_sigterm, write_bytes }

fn with_relay(scenario: fn()) {
  scenarios.run(main, settings: ["--listen", "127.0.0.1:8090"], scenario)
}

// Sends a line on the named connection, which stays open, and returns what arrives within a second.
fn ask(connection: Str, line: Str) -> Text { exchange(connection, "{line}\n") }

fn exchange(connection: Str, text: Str) -> Text {
  write_bytes(connection, text, 1s).bytes().utf8_lossy().trim_suffix("\n")
}

// ## Joining

test "a run has two models with different names" with scenarios {
  with_relay(() => {
    expect ask("a", "join rhine river 60 0-100 100-250.5") == "joined"
    expect ask("a", "join meuse river 60 0-100")
      == "error bad_request this connection already has a model"
    expect ask("b", "join rhine river 60 0-100") == "error exists river has already joined this run"
    expect ask("b", "join rhine fields 0.5 20-30 90-120") == "joined"
    expect ask("c", "join rhine town 60 0-100") == "error exists this run already has two models"
    expect ask("c", "join meuse river 60 0-100") == "joined"
  })
}

test "of three models that join at once, two get in" with scenarios {
  with_relay(() => {
    replies = simulate(only: [], () => tasks.map_index(3, i => ask("{i}", "join r m{i} 1 0-1")))
    expect replies.sorted() == ["error exists this run already has two models", "joined", "joined"]
  })
}

test "a bad declaration is refused, and can be corrected" with scenarios {
  with_relay(() => {
    expect ask("a", "join r m 60") == "error bad_request write: join RUN MODEL SECONDS FROM-TO ..."
    for name in ["r/1", "é", "x".repeat(65)] {
      expect ask("a", "join {name} m 60 0-1").starts_with("error bad_request a name is")
    }

    for step in ["0", "-1", "0.0005", "1000000.001", "soon"] {
      expect ask("a", "join r m {step} 0-1").starts_with("error bad_request a time step is")
    }

    for cell in ["5", "5-5", "6-5", "-1-5", "5-", "5-6-7", "5-6.0001", "5-1000000001"] {
      expect ask("a", "join r m 60 0-1 {cell}").starts_with("error bad_request cell 1 isn't")
    }

    for cells in ["0-10 9.999-20", "10-20 0-10"] {
      expect ask("a", "join r m 60 {cells}") == "error bad_request cell 1 begins before cell 0 ends"
    }

    expect ask("a", "join r m 1000000 0-0.001 5-1000000000") == "joined"
  })
}

// ## Connections

test "a line that isn't a command closes the connection" with scenarios {
  with_relay(() => {
    reply = write_bytes("a", "hello\njoin r m 60 0-1\n", 1s)
    expect reply.bytes() == "error bad_request no such command\n"
    expect reply.is_closed()
  })
}

test "a shutdown doesn't wait for a model that's computing" with scenarios {
  with_relay(() => {
    expect ask("a", "join r m 60 0-1") == "joined"
    since = checkpoint()
    send_sigterm()
    expect since.exit_codes() == [0]
    expect checkpoint().at - since.at < 1000
  })
}
