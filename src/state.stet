// The runs that all connections share. A change works on a draft, so if it's refused or panics, the
// state stays as it was and the other connections carry on.
import shared_state { SharedState, Table, Visitor }
import ./model { Model }
import ./refusal { Refusal }
import ./run { Run, Side }

const max_runs = 10_000

pub shared port Shared = SharedState<State>

pub type State { runs: Table<Text, Run> = Table() }

fn State.visit_tables(edit self, edit visitor: Visitor) { @runs.visit(edit visitor) }

pub fn new() -> SharedState<State> { shared_state.new(State {}, State.visit_tables) }

// The first model to name a run creates it.
pub fn State.join(edit self, run_name: Str, take model: Model) -> Side {
  if @runs.size() >= max_runs and not @runs.has(run_name) {
    fail Refusal(:limit, "the relay already has {max_runs} runs")
  }

  @runs.get_or_insert(run_name, Run()).join(model)
}
