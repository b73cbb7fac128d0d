// How much of its memory the relay may use, and for what. The runtime has limits of its own, which
// end a connection with no reply, so the relay has to refuse a request before it meets them.
import runtime
import serving
import tasks
import server/config

// The most that one connection can need.
pub const per_connection = 64 << 20

// A line or a reply of up to this size needs no check. The runtime always lets a task have 64 KB.
pub const small_size = 16 << 10

// There's no room for a request, and nothing has changed.
pub data Shortage {}

// ## What the runs keep

// How a request adds to a run.
pub type Growth =
  | booking        // a join, a gauge or a report
  | another_input  // a take whose input is kept beside any earlier ones
  | newer_input    // a take whose input replaces the oldest

// Taking may free the memory that reports took, so it goes on after they're refused, at 70%. But
// the runs must stay well short of 80%, where every change to one panics, even leaving it.
pub fn allows(growth: Growth) -> Bool {
  match growth {
    :booking => config.has_memory_for_growth()
    :another_input => not are_runs_past(73)
    :newer_input => not are_runs_past(75)
  }
}

fn are_runs_past(percent: Int) -> Bool {
  limit = runtime.read(:memory_limit) else return false
  runtime.read(:memory_long_lived) is some(used) and used > limit / 100 * percent
}

// ## What a connection holds

// How many more bytes a connection may take. Unread replies can pile up, so these stop well short
// of 90%, where the runtime rejects changes to the runs.
pub fn room() -> Int {
  limit = runtime.read(:memory_limit) else return per_connection
  used = runtime.read(:memory) else return per_connection
  max(min(serving.may_hold(used, limit), limit / 100 * 80 - used), small_size)
}

// A buffer needs room to double, and so does a line to be copied out of it.
pub fn fits_buffer(size: Int) -> Bool { 2 * size <= room() }

// If memory may run out, this does the work in a task of its own, so that the runtime stops just
// that. Any change to the runs has to be the last thing that takes memory.
pub fn if_it_lasts<R: Copy + Owned, E: Copy>(work: concurrent fn() -> R fails E) -> R
    fails E | Shortage {
  if room() >= per_connection { return work() }
  tasks.isolated(work) catch tasks.StopReport(report) {
    if report.reason is :memory and not report.had_side_effect { fail Shortage {} }
    panic("a request was stopped, and can't be refused")
  }
}

// Whether a held model's buffer may grow past this size. Reading ahead mustn't take the memory that
// runs and requests need. But it shows that a model has left, so even a full relay spares a little.
pub fn allows_reading_ahead(buffered: Int) -> Bool {
  limit = runtime.read(:memory_limit) else return true
  runtime.read(:memory) is some(used)
    and runtime.read(:memory_long_lived) is some(by_runs)
    and (used < limit / 4 or used - by_runs < limit / 25)
    and fits_buffer(buffered)
}
