// A model's place in a run: which connection acts for it, what it's waiting for, and which of its
// steps it may go back to.
import ./flow { Flow, Input }
import ./history { History }
import ./model { Model }
import ./move { Move }
import ./refusal { Refusal }
import ./waiting { Need }

// Says which of a run's models is meant, by the order in which they joined.
pub type Side = Int where 0 <= it <= 1

pub fn other(side: Side) -> Side { 1 - side }

pub data Seat {
  model: Model,
  serial: Int,             // that of its latest join or resume
  first_serial: Int,       // that of its join
  forced_serial: Int = 0,  // that of its latest resume with `force`
  need: Need? = none,
  untold_circle: Text? = none,     // explains a circular wait that ended its wait, until it's told
  left_at: MonotonicTime? = none,  // none while it's connected
  history: History<Frozen<Input>>,
  next_take: Int? = 0,      // none after a resume, until it has chosen a step and got its input
  replays_before: Int = 0,  // the next step to report, as of its latest resume
}

pub fn Seat.new(take model: Model, serial: Int) -> Seat {
  Seat { history: History(model.boundary.cells.size), model, serial, first_serial: serial }
}

// ## Its connections
// Each join and resume, in any run, gives its connection a higher serial than any before.

// Whether this is the one connection that may act for the model.
pub fn Seat.honors(self, serial: Int) -> Bool { serial == @serial and @left_at is none }

// Whether this connection once had the seat, and a later one took it with `force`. A serial from
// before the first belongs to an earlier run of the same name, which nothing here should disturb.
pub fn Seat.was_forced_since(self, serial: Int) -> Bool { @first_serial <= serial < @forced_serial }

// ## Going back to earlier steps

pub spec fn Seat.may_take(self, step: Int) -> Bool { @next_take is none or @next_take == step }

// A model can go back only once for each resume. Otherwise one that forgot to count its steps would
// pour in the same water again.
pub fn Seat.check_next_take(self, step: Int) {
  choice = if 0 <= step < @history.steps { step } else { @history.steps }
  next = @next_take else choice
  if step != next {
    fail Refusal(:out_of_step, "the next step to take is {next}")
  }
}

pub fn Seat.check_kept(self, step: Int) {
  if step < @history.oldest() {
    fail Refusal(:limit, "the oldest step that's still kept is {@history.oldest()}")
  }
}

// A model that has never resumed has no replays, since a repeat is then a slip in its counter.
pub fn Seat.is_replay(self, move: Move) -> Bool {
  move is :gauge(step, _) | :report(step, _) and 0 <= step < @replays_before
}

pub fn Seat.check_replayable(self, outflow: Flow, step: Int) {
  oldest = outflow.receipts.oldest()
  if step < oldest {
    when = if oldest < @replays_before { "" } else { ", after another resume" }
    fail Refusal(:limit, "the oldest step that can be replayed is {oldest}{when}")
  }
}
