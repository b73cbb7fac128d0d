// Compares every reply and status with those of the plain model, in random runs.
import random
import server/scenarios { close }
import ../main { ask, exchange_quickly, with_relay }
import ../plain { Layout, PlainRun, Player, plain_word }
import ../surface { Level }
import ../units { Liters }

// Has one model do something, and returns what it sends. Most turns are fair reports and takes, so
// that a run gets somewhere before its models finish.
fn take_turn(edit run: PlainRun, side: Int, has_levels: Bool, edit rng: random.Rng) -> Text {
  player = run.players[side]
  roll = rng.below(40)
  if roll >= 38 {
    run.take_over(side)
    return "resume r {player.name} force\n"
  }

  if not player.is_connected {
    run.resume(side)
    return "resume r {player.name}\n"
  }

  if roll < 4 {
    run.leave(side)
    close(player.connection())
    return ""
  }

  if player.wait is not none { return "" }
  if roll == 4 {
    run.finish(side)
    return "finish {player.reports.size}\n"
  }

  slip = rng.choice([-1, -1, 1, 0, 0, 0, 0, 0, 0, 0]) else panic("there are choices")
  if has_levels and rng.below(2) == 0 { return use_levels(edit run, side, slip, edit rng) }
  if roll < 8 and not player.replayable.is_empty() {
    step = rng.below(player.reports.size)
    liters = if slip == 0 { player.reports[step] } else { player.reports[step].reversed() }
    run.report(side, step, liters)
    return report_line(step, liters)
  }

  if roll < 22 {
    step = max(player.reports.size + slip, 0)
    liters =
      List.filled_by(player.model.boundary.cells.size, _ => Liters(rng.below(3) * rng.below(500)))
    run.report(side, step, liters)
    return report_line(step, liters)
  }

  steps_back = if player.may_choose { rng.below(player.steps_taken + 1) } else { 0 }
  step = max(player.next_take - steps_back + slip, 0)
  run.take_input(side, step)
  "take {step}\n"
}

fn report_line(step: Int, liters: [Liters]) -> Text {
  "report {step} {liters.map(volume => "{volume}").join(" ")}\n"
}

// Has one model gauge or look. There are few heights, so that some gauges are repeats.
fn use_levels(edit run: PlainRun, side: Int, slip: Int, edit rng: random.Rng) -> Text {
  player = run.players[side]
  if rng.below(2) == 0 {
    step = rng.below(player.reports.size + 2)
    run.look(side, step)
    return "look {step}\n"
  }

  step = max(player.reports.size + slip, 0)
  levels = List.filled_by(player.model.boundary.cells.size, _ => {
    rng.choice([Level.dry, :wet(-3), :wet(2), :wet(1500)]) else panic("there are choices")
  })

  run.gauge(side, step, levels)
  "gauge {step} {levels.map(level => plain_word(level)).join(" ")}\n"
}

test "every reply and status agrees with the plain model" (a: Layout, b: Layout, seed: u32)
    with scenarios {
  set_time_limit(120s)
  compare_with_plain_run(a, b, seed, has_levels: false)
}

test "every reply and status agrees with the plain model, when levels pass too" (
  a: Layout,
  b: Layout,
  seed: u32,
) with scenarios {
  set_time_limit(120s)
  compare_with_plain_run(a, b, seed, has_levels: true)
}

fn compare_with_plain_run(a: Layout, b: Layout, seed: u32, has_levels: Bool) {
  with_relay(() => {
    var rng = random.new(seed)
    var run = PlainRun {
      players: [
        Player { name: "a", model: a.to_model() },
        Player { name: "b", model: b.to_model() },
      ],
    }

    for player in run.players {
      expect ask(player.connection(), "join r {player.declaration()}") == "joined"
    }

    for _ in 0..60 {
      mover = rng.below(2)
      request = take_turn(edit run, mover, has_levels, edit rng)
      for side in [mover, 1 - mover] {
        edit player = run.players[side]
        if not player.is_connected { continue }
        heard = exchange_quickly(player.connection(), if side == mover { request } else { "" })
        expect heard == player.unread.join("\n")
        player.unread.clear()
      }

      expect exchange_quickly("onlooker", "status r\n") == run.status()
    }
  })
}
