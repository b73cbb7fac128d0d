// The runs that all connections share. A change works on a draft, so if it's refused or panics, the
// state stays as it was and the other connections carry on.
import shared_state { SharedState, Table, Tx, Visitor }
import tasks
import ./model { Model }
import ./refusal { Refusal }
import ./run { Move, Outcome, Progress, Run, Side }
import ./status

const max_runs = 10_000
const empty_run_lifetime = 1h
const any_run_changed = tasks.Notify.new()

pub shared port Shared = SharedState<State>

pub type State { runs: Table<Text, Run> = Table() }

fn State.visit_tables(edit self, edit visitor: Visitor) { @runs.visit(edit visitor) }

pub fn new() -> SharedState<State> { shared_state.new(State {}, State.visit_tables) }

// This is woken whenever a model that's held back may be able to go on.
pub fn run_changed(run_name: Str) -> tasks.Notify { any_run_changed.derive_from_text(run_name) }

// Every run that had two models is still there, with its water as it was.
spec fn keeps_water(before: State, after: State) -> Bool {
  every name: Text {
    if before.runs.get(name) is some(run) and not run.flows.is_empty() {
      after.runs.get(name) is some(kept) and kept.flows == run.flows
    }
  }
}

// The first model to name a run creates it.
pub fn State.join(edit self, edit tx: Tx, run_name: Str, take model: Model) -> Side {
  claim keeps_water(old self, self)

  if @runs.size() >= max_runs and not @runs.has(run_name) {
    fail Refusal(:limit, "the relay already has {max_runs} runs")
  }

  tx.wake_all(run_changed(run_name))
  @runs.get_or_insert(run_name, Run()).join(model)
}

pub fn State.attempt(edit self, edit tx: Tx, run_name: Str, side: Side, move: Move) -> Outcome {
  // The move is tried once, as it was made, and on no other run.
  claim before Run.attempt(_, mover, tried, _) { mover == side and tried == move }
  claim Run.attempt.calls.size == 1 and last Run.attempt returned outcome and outcome == result
  claim every name: Text { name == run_name or @runs.get(name) == (old @runs).get(name) }

  tx.wake_all(run_changed(run_name))
  @runs.at_to_edit(run_name).attempt(side, move, Clock.monotonic())
}

pub fn State.is_due(self, run_name: Str, side: Side) -> Bool {
  @runs.at(run_name).is_due(side, Clock.monotonic())
}

pub fn State.would_keep_more(self, run_name: Str, side: Side, step: Int) -> Bool {
  history = @runs.at(run_name).seats[side].history
  step == history.steps and history.is_growing()
}

pub fn State.leave(edit self, run_name: Str, side: Side) {
  claim keeps_water(old self, self)

  edit run = @runs.get_to_edit(run_name) else return  // A cleanup may run twice.
  run.leave(side, Clock.monotonic())

  // A run that never had two models has no water to keep.
  if run.flows.is_empty() { @runs.remove(run_name) }
}

pub fn State.resume(edit self, run_name: Str, model_name: Str) -> Progress {
  claim keeps_water(old self, self)

  edit run = @runs.get_to_edit(run_name) else fail no_such_run(run_name)
  run.resume(model_name)
}

// Forgets a run that both models have left, and returns its last status.
pub fn State.drop(edit self, edit tx: Tx, run_name: Str) -> List<Text> {
  claim if succeeds {
    (old @runs).get(run_name) is some(run) and every seat in run.seats { seat.left_at is not none }
  }

  claim every name: Text { name == run_name or @runs.get(name) == (old @runs).get(name) }

  run = @runs.get(run_name) else fail no_such_run(run_name)
  if run.empty_since() is none { fail Refusal(:in_use, "a model is connected to {run_name}") }
  @forget(edit tx, run_name)
}

pub fn State.forget_old_runs(edit self, edit tx: Tx) {
  now = Clock.monotonic()
  names = @runs.keys_where(
    (_, run) => run.empty_since() is some(since) and now - since >= empty_run_lifetime
  )
  for run_name in names { _ = @forget(edit tx, run_name) }
}

// The balances are logged, so that there's a record of any water that was still held.
fn State.forget(edit self, edit tx: Tx, run_name: Str) -> List<Text> {
  lines = status.lines(@runs.at(run_name))
  tx.log_after_commit("forgot run {run_name}: {lines.join("; ")}")
  @runs.remove(run_name)
  lines
}

pub fn State.status(self, run_name: Str) -> List<Text> {
  status.lines(@runs.get(run_name) else fail no_such_run(run_name))
}

fn no_such_run(run_name: Str) -> Refusal { Refusal(:unknown, "there's no run named {run_name}") }
