// How a line is read as a request.
import server/scenarios { write_bytes }
import ../main { ask, one_cell_each, rhine, run_status, with_relay, with_run }

test "a command with too few or too many words is refused with its form" with scenarios {
  with_run(rhine, () => {
    for form in [
      "resume RUN MODEL [force]",
      "look STEP",
      "take STEP",
      "finish STEPS",
      "status RUN",
      "drop RUN",
    ] {
      command = form.cut(' ').0
      expect ask("river", command) == "error bad_request write: {form}"
      expect ask("river", "{command} 0 0 0") == "error bad_request write: {form}"
    }

    expect ask("river", "report 0") == "error bad_request write: report STEP LITERS ..."
    expect ask("river", "drop meuse") == "error unknown there's no run named meuse"
    expect ask("river", "report 0 1 1") == "reported 0"
  })
}

test "spaces, tabs and CR LF are allowed in a line, but an empty one closes the connection"
    with scenarios {
  with_run(one_cell_each, () => {
    expect write_bytes("river", "  report\t0   5\r\n", 1s).bytes() == "reported 0\n"
    reply = write_bytes("river", "\n", 1s)
    expect reply.bytes() == "error bad_request no such command\n" and reply.is_closed()
    expect ask("fields", "take 0") == "input 0 0 60 5"
    expect run_status().starts_with("model river reported=60 taken=0 state=disconnected\n")
    expect ask("new", "resume r river") == "resumed report=1 take=0"
  })
}

test "a level is read by its value, however it's spelled" with scenarios {
  with_run(one_cell_each, () => {
    for level in ["1", "+1.0", "1.0000", "1e0"] {
      expect ask("river", "gauge 0 {level}") == "gauged 0"
    }

    expect ask("fields", "look 0") == "levels 0 0 1"
  })
}

test "a line that isn't a command closes the connection" with scenarios {
  with_relay(() => {
    reply = write_bytes("a", "hello\njoin r m 60 0-1\n", 1s)
    expect reply.bytes() == "error bad_request no such command\n"
    expect reply.is_closed()
  })
}
