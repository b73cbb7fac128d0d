// Connections that are silent, send far ahead, or read slowly.
import net
import tasks
import server/scenarios { wait, write_bytes }
import ../main {
  ask, disconnect, exchange, exchange_quickly, receive, rhine, run_status, wide_fields, with_run,
}

test "a silent connection is closed after a minute, unless it has a model" with scenarios {
  with_run(rhine, () => {
    disconnect("river")
    expect ask("river", "resume r river") == "resumed report=0 take=0"
    expect ask("onlooker", "status meuse").starts_with("error unknown")
    wait(55s)
    expect not write_bytes("onlooker", "", 1s).is_closed()
    wait(5s)
    expect write_bytes("onlooker", "", 1s).is_closed()
    wait(24h)
    expect ask("river", "finish 0") == "finished" and ask("fields", "finish 0") == "finished"
  })
}

test "a model may ask for its inputs, and compute for an hour before it reads them" with scenarios {
  with_run(wide_fields(40_000), () => {
    expect ask("fields", "take 0\ntake 1") == ""
    expect ask("river", "report 0 40000\nreport 1 80000") == "reported 0\nreported 1"
    wait(1h)
    expect ask("river", "status r").contains("state=running\nflow river fields")
    expect receive("fields") == "input 0 0 1{" 1".repeat(40_000)}\ninput 1 1 2{" 2".repeat(40_000)}"
  })
}

// When a model reads its replies, and what it sends before then.
data Habits {
  cell_count: Int where 1 <= it <= 40_000,
  steps_ahead: Int where 1 <= it <= 3,
  minutes_computing: Int where 0 <= it <= 600,
  has_resumed: Bool,
  reports_before_reading: Bool,
}

test "however late a model reads, it stays connected and reads all that counts as delivered" (
  habits: Habits,
) with scenarios {
  set_time_limit(120s)
  cells = habits.cell_count
  steps = habits.steps_ahead
  with_run(wide_fields(cells), () => {
    if habits.has_resumed {
      disconnect("fields")
      expect ask("fields", "resume r fields") == "resumed report=0 take=0"
    }

    expect ask("fields", List.filled_by(steps, step => "take {step}").join("\n")) == ""
    for step in 0..steps {
      expect ask("river", "report {step} {cells * 1000}") == "reported {step}"
    }

    wait(1m * habits.minutes_computing)

    var request = ""
    var replies =
      List.filled_by(steps, step => "input {step} {step} {step + 1}{" 1000".repeat(cells)}")
    if habits.reports_before_reading {
      request = "report 0{" 1000".repeat(cells)}\n"
      replies.push("reported 0")
    }

    expect exchange("fields", request) == replies.join("\n")
    status = ask("river", "status r")
    liters = steps * cells * 1000
    expect status.contains("flow river fields sent={liters} delivered={liters} held=0")
    expect not status.contains("disconnected")
  })
}

// Returns what's left to read, and fails unless that ends cleanly.
fn read_to_end(connection: net.Conn) -> Text {
  var bytes = List<u8>()
  while connection.next() is some(more) { bytes.extend(more) }
  bytes.utf8_lossy()
}

test "a model that has closed its sending side isn't cut off while it reads slowly" with scenarios {
  with_run(["river 3000 0-3"], () => {
    fields = net.connect("127.0.0.1", 8090)
    fields.add("join r fields 1 0-1 1-2 2-3\n")
    expect fields.next() is some(reply) and reply == "joined\n"
    expect ask("river", "report 0 9000000\nfinish 1") == "reported 0\nfinished"

    // A real system takes more for a slow reader only every few minutes.
    fields.add(List.filled_by(3000, step => "take {step}\n").join(""))
    Net.shutdown(fields)
    wait(7m)
    inputs = List.filled_by(3000, step => "input {step} {step} {step + 1} 1000 1000 1000\n")
    expect read_to_end(fields) == inputs.join("")
    expect run_status().contains("sent=9000000 delivered=9000000 held=0")
  })
}

// What a model sends without waiting for replies, and how it reads them meanwhile.
data Pipeline {
  steps: Int where 1 <= it <= 40,
  is_over_4_mib: Bool,
  closes_sending_side: Bool,
  minutes_between_reads: Int where 0 <= it <= 600,
}

test "however far ahead a model sends, and however slowly it reads, it gets every reply" (
  pipeline: Pipeline,
) with scenarios {
  set_time_limit(120s)
  steps = pipeline.steps
  padding = " ".repeat(if pipeline.is_over_4_mib { 4_000_000 } else { 0 })
  requests = List
      .filled_by(steps, step => "report {step}{" 0".repeat(500)}\ntake {step}\n")
      .join("")
    + "finish {steps}{padding}\n".repeat(2)
  liters = 10.pow(13)
  expected = List
      .filled_by(steps, step => {
        "reported {step}\ninput {step} {step} {step + 1}{" {liters}".repeat(500)}\n"
      })
      .join("")
    + "finished\n".repeat(2)

  with_run(wide_fields(500), () => {
    disconnect("fields")
    for step in 0..steps {
      expect ask("river", "report {step} {500 * liters}") == "reported {step}"
    }

    fields = net.connect("127.0.0.1", 8090)
    fields.add("resume r fields\n")
    expect fields.next() is some(reply) and reply == "resumed report=0 take=0\n"
    (_, replies) = tasks.all(
      () => {
        expect net.write_counted(fields, requests, forever).0 is :sent
        if pipeline.closes_sending_side { Net.shutdown(fields) }
      },
      () => read_slowly(fields, expected.size, 1m * pipeline.minutes_between_reads),
    )

    expect replies == expected
    if pipeline.closes_sending_side { expect read_to_end(fields) == "" }
    expect run_status().contains("sent={steps * 500 * liters} delivered={steps * 500 * liters} ")
    expect run_status().contains("disconnected") == pipeline.closes_sending_side
  })
}

fn read_slowly(connection: net.Conn, size: Int, pause: Duration) -> Text {
  var bytes = List<u8>()
  while bytes.size < size and tasks.sleep(pause) is :woke and connection.next() is some(more) {
    bytes.extend(more)
  }

  bytes.utf8_lossy()
}

test "requests that arrive while a model is held back are answered in order" with scenarios {
  with_run(wide_fields(40_000), () => {
    reports = List.filled_by(3, step => "report {step}{" 1000".repeat(40_000)}")
    expect ask("fields", "take 0\n{reports.join("\n")}") == ""
    wait(1h)
    expect ask("river", "report 0 0") == "reported 0"
    expect receive("fields")
      == "input 0 0 1{" 0".repeat(40_000)}\nreported 0\nreported 1\nreported 2"
    expect ask("river", "take 0") == "input 0 0 1 40000000"
  })
}

// Sends the line, and then more requests than the relay takes in, without reading any reply.
fn flood_after(line: Str) -> net.Conn {
  connection = net.connect("127.0.0.1", 8090)
  requests = "{line}\n" + "status r{" ".repeat(1000)}\n".repeat(10_000)
  expect net.write_counted(connection, requests, 1s).0 is :timed_out
  connection
}

test "a model that goes on sending and never reads stays connected until it's taken over"
    with scenarios {
  with_run(rhine, () => {
    disconnect("fields")
    fields = flood_after("resume r fields")
    wait(24h)
    expect not ask("river", "status r").contains("disconnected")
    expect exchange_quickly("new", "resume r fields force\n") == "resumed report=0 take=0"
    expect Net.peek(fields) is :broken
  })
}

test "a connection with no model is closed if it reads nothing for a minute" with scenarios {
  with_run(rhine, () => {
    onlooker = flood_after("status r")
    wait(50s)
    expect Net.peek(onlooker) is :has_input
    wait(80s)
    expect Net.peek(onlooker) is :broken
  })
}
