// The runs that all connections share. A change works on a draft, so if it's refused or panics, the
// state stays as it was and the other connections carry on.
import shared_state { SharedState, Table, Tx, Visitor }
import tasks
import ./model { Model }
import ./move { Move, Outcome }
import ./refusal { Refusal }
import ./run { Progress, Run }
import ./seat { Side }
import ./status

const max_runs = 10_000
const empty_run_lifetime = 1h
const any_run_changed = tasks.Notify.new()
const any_model_resumed = tasks.Notify.new()

pub shared port Shared = SharedState<State>

// A connection's right to act for a model. Each join and resume issues one. The serials count
// across all runs, since a run can be forgotten and its name used again.
pub type Pass { pub readonly run_name: Text, pub readonly side: Side, serial: Int }

pub type State { runs: Table<Text, Run> = Table(), last_serial: Int = 0 }
  // **No way back.** A pass that has lapsed is never honored again.
  claim every method { @last_serial >= old @last_serial }
  claim every method {
    every pass: Pass {
      if pass.serial <= old @last_serial and @honors(pass) { (old self).honors(pass) }
    }
  }

fn State.visit_tables(edit self, edit visitor: Visitor) { @runs.visit(edit visitor) }

pub fn new() -> SharedState<State> { shared_state.new(State {}, State.visit_tables) }

// This is woken whenever a model that's held back may be able to go on.
pub fn run_changed(run_name: Str) -> tasks.Notify { any_run_changed.derive_from_text(run_name) }

// This is woken whenever one of the run's passes may have been replaced.
pub fn model_resumed(run_name: Str) -> tasks.Notify { any_model_resumed.derive_from_text(run_name) }

// A pass lapses when its model leaves or is taken over.
pub fn State.honors(self, pass: Pass) -> Bool {
  @runs.get(pass.run_name) is some(run)
    and run.seats.get(pass.side) is some(seat)
    and seat.honors(pass.serial)
}

// Whether the pass's model has since been resumed with `force`. Unlike `honors`, this can still
// change after the pass has lapsed.
pub fn State.was_forced_since(self, pass: Pass) -> Bool {
  @runs.get(pass.run_name) is some(run)
    and run.seats.get(pass.side) is some(seat)
    and seat.was_forced_since(pass.serial)
}

// Every run that had two models is still there, with its water as it was.
spec fn keeps_water(before: State, after: State) -> Bool {
  every name: Text {
    if before.runs.get(name) is some(run) and run.seats.size == 2 {
      after.runs.get(name) is some(kept) and kept.flows == run.flows
    }
  }
}

// The first model to name a run creates it.
pub fn State.join(edit self, edit tx: Tx, run_name: Str, take model: Model) -> Pass {
  claim keeps_water(old self, self)
  claim if succeeds {
    @honors(result) and old @last_serial < result.serial <= @last_serial
  }

  if @runs.size() >= max_runs and not @runs.has(run_name) {
    fail Refusal(:limit, "the relay already has {max_runs} runs")
  }

  tx.wake_all(run_changed(run_name))
  @last_serial += 1
  side = @runs.get_or_insert(run_name, Run()).join(model, @last_serial)
  Pass { run_name, side, serial: @last_serial }
}

// Returns none if the pass has lapsed.
pub fn State.attempt(edit self, edit tx: Tx, pass: Pass, move: Move) -> Outcome? {
  claim (result is not none) == (old self).honors(pass)
  claim if result is none { identical(self, old self) }

  // The move is tried once, as it was made, and on no other run.
  claim before Run.attempt(_, mover, tried, _) { mover == pass.side and tried == move }
  claim if result is not none {
    Run.attempt.calls.size == 1 and last Run.attempt returned outcome and result == outcome
  }

  claim every name: Text {
    name == pass.run_name or @runs.get(name) == (old @runs).get(name)
  }

  if not @honors(pass) { return none }
  tx.wake_all(run_changed(pass.run_name))
  @runs.at_to_edit(pass.run_name).attempt(pass.side, move, Clock.monotonic())
}

pub fn State.is_due(self, pass: Pass) -> Bool {
  not @honors(pass) or @runs.at(pass.run_name).is_due(pass.side, Clock.monotonic())
}

// Returns none if the pass has lapsed.
pub fn State.run_for(self, pass: Pass) -> read Run? {
  if @honors(pass) { @runs.get(pass.run_name) } else { none }
}

pub fn State.leave(edit self, pass: Pass) {
  claim keeps_water(old self, self)
  claim not @honors(pass)
  claim if not (old self).honors(pass) { identical(self, old self) }

  if not @honors(pass) { return }  // It was taken over, or its cleanup is running twice.
  edit run = @runs.at_to_edit(pass.run_name)
  run.leave(pass.side, Clock.monotonic())

  // A run that never had two models has no water to keep.
  if not run.is_paired() { @runs.remove(pass.run_name) }
}

pub fn State.resume(
  edit self,
  edit tx: Tx,
  run_name: Str,
  model_name: Str,
  is_forced: Bool,
) -> (Pass, Progress) {
  claim keeps_water(old self, self)

  // **One at a time.** The pass is a new one, and no other is honored for that model.
  claim if succeeds {
    @honors(result.0) and old @last_serial < result.0.serial <= @last_serial and every pass: Pass {
      if pass.run_name == run_name and pass.side == result.1.side {
        @honors(pass) == (pass == result.0)
      } else {
        @honors(pass) == (old self).honors(pass)
      }
    }
  }

  @last_serial += 1
  edit run = @runs.get_to_edit(run_name) else fail no_such_run(run_name)
  progress = run.resume(model_name, @last_serial, is_forced)
  tx.wake_all(run_changed(run_name))
  tx.wake_all(model_resumed(run_name))
  (Pass { run_name, side: progress.side, serial: @last_serial }, progress)
}

// Forgets a run that both models have left, and returns its last status.
pub fn State.drop(edit self, edit tx: Tx, run_name: Str) -> List<Text> {
  claim if succeeds {
    (old @runs).get(run_name) is some(run) and every seat in run.seats { seat.left_at is not none }
  }

  claim every name: Text { name == run_name or @runs.get(name) == (old @runs).get(name) }

  run = @runs.get(run_name) else fail no_such_run(run_name)
  if run.empty_since() is none { fail Refusal(:in_use, "a model is connected to {run_name}") }
  @forget(edit tx, run_name)
}

// Names the run that both models left longest ago, if there's one that `drop` would accept. This
// makes no list of the runs, since it's for when memory is short.
pub fn State.longest_left(self) -> Text? {
  var longest: (MonotonicTime, Text)? = none
  @runs.each((run_name, run) => {
    if run.empty_since() is some(since)
        and not (longest is some((earliest, _)) and earliest <= since) {
      longest = (since, run_name)
    }
  })

  longest.map(((_, run_name)) => run_name)
}

// This runs in the background for as long as the relay does.
pub fn sweep_old_runs() {
  while tasks.sleep(1m) is :woke {
    tasks.isolated(
      () => shared_state.change(Shared, (state, tx) => state.forget_old_runs(edit tx))
    ) catch why {
      Log.line("couldn't forget old runs: {why}")
    }
  }
}

fn State.forget_old_runs(edit self, edit tx: Tx) {
  now = Clock.monotonic()
  names = @runs.keys_where(
    (_, run) => run.empty_since() is some(since) and now - since >= empty_run_lifetime
  )
  for run_name in names { _ = @forget(edit tx, run_name) }
}

// The balances are logged, so that there's a record of any water that was still held.
fn State.forget(edit self, edit tx: Tx, run_name: Str) -> List<Text> {
  lines = status.lines(@runs.at(run_name))
  tx.log_after_commit("forgot run {run_name}: {lines.join("; ")}")
  @runs.remove(run_name)
  lines
}

pub fn State.status(self, run_name: Str) -> List<Text> {
  status.lines(@runs.get(run_name) else fail no_such_run(run_name))
}

fn no_such_run(run_name: Str) -> Refusal { Refusal(:unknown, "there's no run named {run_name}") }
