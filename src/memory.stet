// All the rules on memory: what's refused at which level, and why.
//
// The runtime has limits of its own, which end a connection with no reply. Every change to a run
// panics once the runs fill 80% of memory, even leaving it, and is rejected once 90% is in use. So
// the relay refuses a request before it meets those, and gives up nothing that it has kept.
import runtime
import serving
import shared_state
import tasks
import ./move { Move }
import ./refusal { Refusal }
import ./run { Run }
import ./seat { Side }
import ./state { Pass, Shared }

// ## The levels
// Each percentage is of the relay's whole memory. NOTES.md gives the same numbers.

// How a request adds to a run, and how much the runs may fill before that's refused. Taking may
// free the memory that reports took, so it goes on after they're refused.
table Growth    | max_percent: Int {
  booking       | 70  // a join, a gauge or a report
  another_input | 73  // a take whose input is kept beside any earlier ones
  newer_input   | 75  // a take whose input replaces the oldest
}

// A large line or reply is refused if it would take all that's in use past this. Unread replies can
// pile up, so it's well short of the runtime's limit.
const max_percent_in_use = 80

// A held model's later requests are read ahead freely only while less than this is in use, so that
// they don't take the memory that runs and requests need.
const free_reading_percent = 25

// Reading ahead shows that a model has left, so even a full relay spares this much for it, among
// all of its connections.
const spare_reading_percent = 4

// A line or a reply of up to this size needs no check. The runtime always lets a task have 64 KB.
pub const small_size = 16 << 10

// The most that one connection can need.
pub const per_connection = 64 << 20

// What each connection is taken to need, when the listener works out how many fit.
pub const typical_connection = 1 << 20

fn percent_of(limit: Int, percent: Int) -> Int { limit / 100 * percent }

// ## Refusing

// There's no room for a request, and nothing has changed.
pub data Shortage {}

// Runs that have been left keep their memory, and no request lists them, so this names one.
pub fn refusal() -> Refusal {
  run_to_drop = shared_state.read(Shared, state => state.longest_left())
  advice = if run_to_drop is some(run_name) { ", try: drop {run_name}" } else { "" }
  Refusal(:limit, "the relay is short of memory{advice}")
}

// ## What the runs keep

pub fn check_join() { check_growth(:booking) }

// Call this before every attempt, since memory may have run short while the move was held back.
pub fn check_move(pass: Pass, move: Move) {
  growth = shared_state.read(Shared, state => growth_of(try state.run_for(pass), pass.side, move))
  if growth is some(kind) { check_growth(kind) }
}

// How the move's next attempt may add to the run, or none if it needs no room.
fn growth_of(run: Run, side: Side, move: Move) -> Growth? {
  seat = run.seats[side]

  // Its wait has ended in a circle or in its partner's absence, and only an attempt tells it so.
  if seat.untold_circle is not none or run.is_held(side) { return none }
  match move {
    :gauge(_, _) | :report(_, _) if not seat.is_replay(move) => :booking
    :take_input(step) if step == seat.history.steps => if step < seat.history.limit {
      :another_input
    } else {
      :newer_input
    }
    else => none
  }
}

fn check_growth(growth: Growth) {
  limit = runtime.read(:memory_limit) else return
  by_runs = runtime.read(:memory_long_lived) else return
  if by_runs > percent_of(limit, growth.max_percent) { fail Shortage {} }
}

// ## What a connection holds

// How many more bytes a connection may take.
pub fn room() -> Int {
  limit = runtime.read(:memory_limit) else return per_connection
  used = runtime.read(:memory) else return per_connection
  max(min(serving.may_hold(used, limit), percent_of(limit, max_percent_in_use) - used), small_size)
}

// Pass the room that there was before the reply was worked out.
pub fn check_reply(reply: Str, room_before: Int) {
  if reply.size > room_before { fail Shortage {} }
}

// A long line is read in stages, each a quarter longer than the last. This returns the next stage's
// size, or none if there's no room for it.
pub fn next_line_stage(size: Int, max_size: Int) -> Int? {
  next = min(size + size / 4, max_size)
  if fits_buffer(next) { next } else { none }
}

// Whether a held model's buffer may grow past this size.
pub fn allows_reading_ahead(buffered: Int) -> Bool {
  limit = runtime.read(:memory_limit) else return true
  runtime.read(:memory) is some(used)
    and runtime.read(:memory_long_lived) is some(by_runs)
    and (used < percent_of(limit, free_reading_percent)
      or used - by_runs < percent_of(limit, spare_reading_percent))
    and fits_buffer(buffered)
}

// A buffer needs room to double, and so does a line to be copied out of it.
fn fits_buffer(size: Int) -> Bool { 2 * size <= room() }

// If memory may run out, this does the work in a task of its own, so that the runtime stops just
// that. Any change to the runs has to be the last thing that takes memory.
pub fn if_it_lasts<R: Copy + Owned, E: Copy>(work: concurrent fn() -> R fails E) -> R
    fails E | Shortage {
  if room() >= per_connection { return work() }
  tasks.isolated(work) catch tasks.StopReport(report) {
    if report.reason is :memory and not report.had_side_effect { fail Shortage {} }
    panic("a request was stopped, and can't be refused")
  }
}
