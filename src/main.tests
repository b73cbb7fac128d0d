// These tests run the real main on a simulated network and clock, so a wait takes no time and a
// race can be repeated.
import net
import random
import tasks
import server/scenarios { checkpoint, close, send_sigterm, wait, write_bytes, write_bytes_until }
import ./plain { Layout, PlainRun, Player, plain_word }
import ./surface { Level }
import ./units { Liters }

// ## Starting a run

pub fn with_relay(scenario: fn()) {
  scenarios.run(main, settings: ["--listen", "127.0.0.1:8090"], scenario)
}

// Each model joins the run "r", on a connection of its own name. It's given as the words that
// follow `join r`.
pub fn with_run(models: [Text], scenario: fn()) {
  with_relay(() => {
    for model in models { expect ask(model.cut(' ').0, "join r {model}") == "joined" }
    scenario()
  })
}

pub const one_cell_each: List<Text> = ["river 60 0-100", "fields 60 0-100"]
pub const one_second_each: List<Text> = ["a 1 0-1", "b 1 0-1"]

// The river has short steps and two cells, and the fields have long steps and three.
pub const rhine: List<Text> = ["river 60 0-100 100-200", "fields 150 0-50 50-150 150-200"]

// As on the Rhine, but the fields have a fourth cell, with no river beside it.
pub const polder: List<Text> = ["river 60 0-100 100-200", "fields 150 0-50 50-150 150-200 200-250"]

// The river has one cell, beside all of the fields'. With 40,000 of them, an input is more than the
// network holds for a model that isn't reading.
pub fn wide_fields(cell_count: Size) -> List<Text> {
  cells = List.filled_by(cell_count, cell => "{cell}-{cell + 1}").join(" ")
  ["river 1 0-{cell_count}", "fields 1 {cells}"]
}

// ## Talking to the relay

// Sends a line on the named connection, which stays open, and returns what arrives within a second.
pub fn ask(connection: Str, line: Str) -> Text { exchange(connection, "{line}\n") }

pub fn receive(connection: Str) -> Text { exchange(connection, "") }

pub fn exchange(connection: Str, text: Str) -> Text {
  write_bytes(connection, text, 1s).bytes().utf8_lossy().trim_suffix("\n")
}

// A reply has to come at once, and not when a wait next looks up by itself.
pub fn exchange_quickly(connection: Str, text: Str) -> Text {
  write_bytes(connection, text, 50ms).bytes().utf8_lossy().trim_suffix("\n")
}

// Sends all the lines at once, and returns the replies to them.
pub fn play(connection: Str, lines: [Text]) -> List<Text> {
  reply = write_bytes_until(
    connection,
    lines.map(line => "{line}\n").join(""),
    10s,
    sofar => sofar.bytes().count(byte => byte == '\n') >= lines.size,
  )
  reply.bytes().utf8_lossy().lines().map(line => Text(line))
}

pub fn disconnect(connection: Str) {
  close(connection)
  wait(1s)
}

pub fn run_status() -> Text { ask("onlooker", "status r") }

// ## Making many moves

// Reports the same volumes for each step, from `from` up to but not including `to`.
pub fn report_steps(connection: Str, from: Int, to: Int, liters: Str) {
  replies = play(connection, List.filled_by(to - from, i => "report {from + i} {liters}"))
  expect replies == List.filled_by(to - from, i => "reported {from + i}")
}

// For a model of one cell. Each level is its step's number, and each report is a liter.
pub fn gauge_and_report_steps(connection: Str, from: Int, to: Int) {
  steps = List.filled_by(to - from, i => from + i)
  replies = play(connection, steps.flat_map(step => ["gauge {step} {step}", "report {step} 1"]))
  expect replies == steps.flat_map(step => ["gauged {step}", "reported {step}"])
}

pub fn take_steps(connection: Str, from: Int, to: Int) {
  replies = play(connection, List.filled_by(to - from, i => "take {from + i}"))
  expect replies.size == to - from and replies.all(reply => reply.starts_with("input"))
}

// ## Coming back

// The river starts again, on the connection named "new".
pub fn restart_river() -> Text { ask("new", "resume r river force") }

// The river reports four steps. The fields ask for three, lose the replies, and resume.
pub fn lose_three_inputs() {
  for step in 0..4 {
    expect ask("river", "report {step} {100 * (step + 1)}") == "reported {step}"
  }

  _ = ask("fields", "take 0\ntake 1\ntake 2")
  expect run_status().contains("model fields reported=0 taken=180 ")
  disconnect("fields")
  expect ask("fields", "resume r fields") == "resumed report=0 take=3"
}

// ## Connections

test "a silent connection is closed after a minute, unless it has a model" with scenarios {
  with_run(rhine, () => {
    disconnect("river")
    expect ask("river", "resume r river") == "resumed report=0 take=0"
    expect ask("onlooker", "status meuse").starts_with("error unknown")
    wait(55s)
    expect not write_bytes("onlooker", "", 1s).is_closed()
    wait(5s)
    expect write_bytes("onlooker", "", 1s).is_closed()
    wait(24h)
    expect ask("river", "finish 0") == "finished" and ask("fields", "finish 0") == "finished"
  })
}

test "a model may ask for its inputs, and compute for an hour before it reads them" with scenarios {
  with_run(wide_fields(40_000), () => {
    expect ask("fields", "take 0\ntake 1") == ""
    expect ask("river", "report 0 40000\nreport 1 80000") == "reported 0\nreported 1"
    wait(1h)
    expect ask("river", "status r").contains("state=running\nflow river fields")
    expect receive("fields") == "input 0 0 1{" 1".repeat(40_000)}\ninput 1 1 2{" 2".repeat(40_000)}"
  })
}

// When a model reads its replies, and what it sends before then.
data Habits {
  cell_count: Int where 1 <= it <= 40_000,
  steps_ahead: Int where 1 <= it <= 3,
  minutes_computing: Int where 0 <= it <= 600,
  has_resumed: Bool,
  reports_before_reading: Bool,
}

test "however late a model reads, it stays connected and reads all that counts as delivered" (
  habits: Habits,
) with scenarios {
  set_time_limit(120s)
  cells = habits.cell_count
  steps = habits.steps_ahead
  with_run(wide_fields(cells), () => {
    if habits.has_resumed {
      disconnect("fields")
      expect ask("fields", "resume r fields") == "resumed report=0 take=0"
    }

    expect ask("fields", List.filled_by(steps, step => "take {step}").join("\n")) == ""
    for step in 0..steps {
      expect ask("river", "report {step} {cells * 1000}") == "reported {step}"
    }

    wait(1m * habits.minutes_computing)

    var request = ""
    var replies =
      List.filled_by(steps, step => "input {step} {step} {step + 1}{" 1000".repeat(cells)}")
    if habits.reports_before_reading {
      request = "report 0{" 1000".repeat(cells)}\n"
      replies.push("reported 0")
    }

    expect exchange("fields", request) == replies.join("\n")
    status = ask("river", "status r")
    liters = steps * cells * 1000
    expect status.contains("flow river fields sent={liters} delivered={liters} held=0")
    expect not status.contains("disconnected")
  })
}

// Returns what's left to read, and fails unless that ends cleanly.
fn read_to_end(connection: net.Conn) -> Text {
  var bytes = List<u8>()
  while connection.next() is some(more) { bytes.extend(more) }
  bytes.utf8_lossy()
}

test "a model that has closed its sending side isn't cut off while it reads slowly" with scenarios {
  with_run(["river 3000 0-3"], () => {
    fields = net.connect("127.0.0.1", 8090)
    fields.add("join r fields 1 0-1 1-2 2-3\n")
    expect fields.next() is some(reply) and reply == "joined\n"
    expect ask("river", "report 0 9000000\nfinish 1") == "reported 0\nfinished"

    // A real system takes more for a slow reader only every few minutes.
    fields.add(List.filled_by(3000, step => "take {step}\n").join(""))
    Net.shutdown(fields)
    wait(7m)
    inputs = List.filled_by(3000, step => "input {step} {step} {step + 1} 1000 1000 1000\n")
    expect read_to_end(fields) == inputs.join("")
    expect run_status().contains("sent=9000000 delivered=9000000 held=0")
  })
}

// What a model sends without waiting for replies, and how it reads them meanwhile.
data Pipeline {
  steps: Int where 1 <= it <= 40,
  is_over_4_mib: Bool,
  closes_sending_side: Bool,
  minutes_between_reads: Int where 0 <= it <= 600,
}

test "however far ahead a model sends, and however slowly it reads, it gets every reply" (
  pipeline: Pipeline,
) with scenarios {
  set_time_limit(120s)
  steps = pipeline.steps
  padding = " ".repeat(if pipeline.is_over_4_mib { 4_000_000 } else { 0 })
  requests = List
      .filled_by(steps, step => "report {step}{" 0".repeat(500)}\ntake {step}\n")
      .join("")
    + "finish {steps}{padding}\n".repeat(2)
  liters = 10.pow(13)
  expected = List
      .filled_by(steps, step => {
        "reported {step}\ninput {step} {step} {step + 1}{" {liters}".repeat(500)}\n"
      })
      .join("")
    + "finished\n".repeat(2)

  with_run(wide_fields(500), () => {
    disconnect("fields")
    for step in 0..steps {
      expect ask("river", "report {step} {500 * liters}") == "reported {step}"
    }

    fields = net.connect("127.0.0.1", 8090)
    fields.add("resume r fields\n")
    expect fields.next() is some(reply) and reply == "resumed report=0 take=0\n"
    (_, replies) = tasks.all(
      () => {
        expect net.write_counted(fields, requests, forever).0 is :sent
        if pipeline.closes_sending_side { Net.shutdown(fields) }
      },
      () => read_slowly(fields, expected.size, 1m * pipeline.minutes_between_reads),
    )

    expect replies == expected
    if pipeline.closes_sending_side { expect read_to_end(fields) == "" }
    expect run_status().contains("sent={steps * 500 * liters} delivered={steps * 500 * liters} ")
    expect run_status().contains("disconnected") == pipeline.closes_sending_side
  })
}

fn read_slowly(connection: net.Conn, size: Int, pause: Duration) -> Text {
  var bytes = List<u8>()
  while bytes.size < size and tasks.sleep(pause) is :woke and connection.next() is some(more) {
    bytes.extend(more)
  }

  bytes.utf8_lossy()
}

test "requests that arrive while a model is held back are answered in order" with scenarios {
  with_run(wide_fields(40_000), () => {
    reports = List.filled_by(3, step => "report {step}{" 1000".repeat(40_000)}")
    expect ask("fields", "take 0\n{reports.join("\n")}") == ""
    wait(1h)
    expect ask("river", "report 0 0") == "reported 0"
    expect receive("fields")
      == "input 0 0 1{" 0".repeat(40_000)}\nreported 0\nreported 1\nreported 2"
    expect ask("river", "take 0") == "input 0 0 1 40000000"
  })
}

// Sends the line, and then more requests than the relay takes in, without reading any reply.
fn flood_after(line: Str) -> net.Conn {
  connection = net.connect("127.0.0.1", 8090)
  requests = "{line}\n" + "status r{" ".repeat(1000)}\n".repeat(10_000)
  expect net.write_counted(connection, requests, 1s).0 is :timed_out
  connection
}

test "a model that goes on sending and never reads stays connected until it's taken over"
    with scenarios {
  with_run(rhine, () => {
    disconnect("fields")
    fields = flood_after("resume r fields")
    wait(24h)
    expect not ask("river", "status r").contains("disconnected")
    expect exchange_quickly("new", "resume r fields force\n") == "resumed report=0 take=0"
    expect Net.peek(fields) is :broken
  })
}

test "a connection with no model is closed if it reads nothing for a minute" with scenarios {
  with_run(rhine, () => {
    onlooker = flood_after("status r")
    wait(50s)
    expect Net.peek(onlooker) is :has_input
    wait(80s)
    expect Net.peek(onlooker) is :broken
  })
}

// ## Against the plain model

// Has one model do something, and returns what it sends. Most turns are fair reports and takes, so
// that a run gets somewhere before its models finish.
fn take_turn(edit run: PlainRun, side: Int, has_levels: Bool, edit rng: random.Rng) -> Text {
  player = run.players[side]
  roll = rng.below(40)
  if roll >= 38 {
    run.take_over(side)
    return "resume r {player.name} force\n"
  }

  if not player.is_connected {
    run.resume(side)
    return "resume r {player.name}\n"
  }

  if roll < 4 {
    run.leave(side)
    close(player.connection())
    return ""
  }

  if player.wait is not none { return "" }
  if roll == 4 {
    run.finish(side)
    return "finish {player.reports.size}\n"
  }

  slip = rng.choice([-1, -1, 1, 0, 0, 0, 0, 0, 0, 0]) else panic("there are choices")
  if has_levels and rng.below(2) == 0 { return use_levels(edit run, side, slip, edit rng) }
  if roll < 8 and not player.replayable.is_empty() {
    step = rng.below(player.reports.size)
    liters = if slip == 0 { player.reports[step] } else { player.reports[step].reversed() }
    run.report(side, step, liters)
    return report_line(step, liters)
  }

  if roll < 22 {
    step = max(player.reports.size + slip, 0)
    liters =
      List.filled_by(player.model.boundary.cells.size, _ => Liters(rng.below(3) * rng.below(500)))
    run.report(side, step, liters)
    return report_line(step, liters)
  }

  steps_back = if player.may_choose { rng.below(player.steps_taken + 1) } else { 0 }
  step = max(player.next_take - steps_back + slip, 0)
  run.take_input(side, step)
  "take {step}\n"
}

fn report_line(step: Int, liters: [Liters]) -> Text {
  "report {step} {liters.map(volume => "{volume}").join(" ")}\n"
}

// Has one model gauge or look. There are few heights, so that some gauges are repeats.
fn use_levels(edit run: PlainRun, side: Int, slip: Int, edit rng: random.Rng) -> Text {
  player = run.players[side]
  if rng.below(2) == 0 {
    step = rng.below(player.reports.size + 2)
    run.look(side, step)
    return "look {step}\n"
  }

  step = max(player.reports.size + slip, 0)
  levels = List.filled_by(player.model.boundary.cells.size, _ => {
    rng.choice([Level.dry, :wet(-3), :wet(2), :wet(1500)]) else panic("there are choices")
  })

  run.gauge(side, step, levels)
  "gauge {step} {levels.map(level => plain_word(level)).join(" ")}\n"
}

test "every reply and status agrees with the plain model" (a: Layout, b: Layout, seed: u32)
    with scenarios {
  set_time_limit(120s)
  compare_with_plain_run(a, b, seed, has_levels: false)
}

test "every reply and status agrees with the plain model, when levels pass too" (
  a: Layout,
  b: Layout,
  seed: u32,
) with scenarios {
  set_time_limit(120s)
  compare_with_plain_run(a, b, seed, has_levels: true)
}

fn compare_with_plain_run(a: Layout, b: Layout, seed: u32, has_levels: Bool) {
  with_relay(() => {
    var rng = random.new(seed)
    var run = PlainRun {
      players: [
        Player { name: "a", model: a.to_model() },
        Player { name: "b", model: b.to_model() },
      ],
    }

    for player in run.players {
      expect ask(player.connection(), "join r {player.declaration()}") == "joined"
    }

    for _ in 0..60 {
      mover = rng.below(2)
      request = take_turn(edit run, mover, has_levels, edit rng)
      for side in [mover, 1 - mover] {
        edit player = run.players[side]
        if not player.is_connected { continue }
        heard = exchange_quickly(player.connection(), if side == mover { request } else { "" })
        expect heard == player.unread.join("\n")
        player.unread.clear()
      }

      expect exchange_quickly("onlooker", "status r\n") == run.status()
    }
  })
}
