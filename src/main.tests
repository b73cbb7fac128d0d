// What the tests in scenes/ share. They run the real main on a simulated network and clock, so a
// wait takes no time and a race can be repeated.
import server/scenarios { close, wait, write_bytes, write_bytes_until }

// ## Starting a run

pub fn with_relay(scenario: fn()) {
  scenarios.run(main, settings: ["--listen", "127.0.0.1:8090"], scenario)
}

// Each model joins the run "r", on a connection of its own name. It's given as the words that
// follow `join r`.
pub fn with_run(models: [Text], scenario: fn()) {
  with_relay(() => {
    for model in models { expect ask(model.cut(' ').0, "join r {model}") == "joined" }
    scenario()
  })
}

pub const one_cell_each: List<Text> = ["river 60 0-100", "fields 60 0-100"]
pub const one_second_each: List<Text> = ["a 1 0-1", "b 1 0-1"]

// The river has short steps and two cells, and the fields have long steps and three.
pub const rhine: List<Text> = ["river 60 0-100 100-200", "fields 150 0-50 50-150 150-200"]

// As on the Rhine, but the fields have a fourth cell, with no river beside it.
pub const polder: List<Text> = ["river 60 0-100 100-200", "fields 150 0-50 50-150 150-200 200-250"]

// The river has one cell, beside all of the fields'. With 40,000 of them, an input is more than the
// network holds for a model that isn't reading.
pub fn wide_fields(cell_count: Size) -> List<Text> {
  cells = List.filled_by(cell_count, cell => "{cell}-{cell + 1}").join(" ")
  ["river 1 0-{cell_count}", "fields 1 {cells}"]
}

// ## Talking to the relay

// Sends a line on the named connection, which stays open, and returns what arrives within a second.
pub fn ask(connection: Str, line: Str) -> Text { exchange(connection, "{line}\n") }

pub fn receive(connection: Str) -> Text { exchange(connection, "") }

pub fn exchange(connection: Str, text: Str) -> Text {
  write_bytes(connection, text, 1s).bytes().utf8_lossy().trim_suffix("\n")
}

// A reply has to come at once, and not when a wait next looks up by itself.
pub fn exchange_quickly(connection: Str, text: Str) -> Text {
  write_bytes(connection, text, 50ms).bytes().utf8_lossy().trim_suffix("\n")
}

// Sends all the lines at once, and returns the replies to them.
pub fn play(connection: Str, lines: [Text]) -> List<Text> {
  reply = write_bytes_until(
    connection,
    lines.map(line => "{line}\n").join(""),
    10s,
    sofar => sofar.bytes().count(byte => byte == '\n') >= lines.size,
  )
  reply.bytes().utf8_lossy().lines().map(line => Text(line))
}

pub fn disconnect(connection: Str) {
  close(connection)
  wait(1s)
}

pub fn run_status() -> Text { ask("onlooker", "status r") }

// ## Making many moves

// Reports the same volumes for each step, from `from` up to but not including `to`.
pub fn report_steps(connection: Str, from: Int, to: Int, liters: Str) {
  replies = play(connection, List.filled_by(to - from, i => "report {from + i} {liters}"))
  expect replies == List.filled_by(to - from, i => "reported {from + i}")
}

// For a model of one cell. Each level is its step's number, and each report is a liter.
pub fn gauge_and_report_steps(connection: Str, from: Int, to: Int) {
  steps = List.filled_by(to - from, i => from + i)
  replies = play(connection, steps.flat_map(step => ["gauge {step} {step}", "report {step} 1"]))
  expect replies == steps.flat_map(step => ["gauged {step}", "reported {step}"])
}

pub fn take_steps(connection: Str, from: Int, to: Int) {
  replies = play(connection, List.filled_by(to - from, i => "take {from + i}"))
  expect replies.size == to - from and replies.all(reply => reply.starts_with("input"))
}

// ## Coming back

// The river starts again, on the connection named "new".
pub fn restart_river() -> Text { ask("new", "resume r river force") }

// The river reports four steps. The fields ask for three, lose the replies, and resume.
pub fn lose_three_inputs() {
  for step in 0..4 {
    expect ask("river", "report {step} {100 * (step + 1)}") == "reported {step}"
  }

  _ = ask("fields", "take 0\ntake 1\ntake 2")
  expect run_status().contains("model fields reported=0 taken=180 ")
  disconnect("fields")
  expect ask("fields", "resume r fields") == "resumed report=0 take=3"
}
