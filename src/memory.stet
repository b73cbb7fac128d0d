// How much of its memory the relay may use, and for what. The runtime has limits of its own, which
// end a connection with no reply, so the relay has to refuse a request before it meets them.
import runtime
import server/config

// How a request adds to a run.
pub type Growth =
  | booking        // a join, a gauge or a report
  | another_input  // a take whose input is kept beside any earlier ones
  | newer_input    // a take whose input replaces the oldest

// Taking may free the memory that reports took, so it goes on after they're refused, at 70%. But
// the runs must stay well short of 80%, where every change to one panics, even leaving it.
pub fn allows(growth: Growth) -> Bool {
  match growth {
    :booking => config.has_memory_for_growth()
    :another_input => not are_runs_past(73)
    :newer_input => not are_runs_past(75)
  }
}

fn are_runs_past(percent: Int) -> Bool {
  limit = runtime.read(:memory_limit) else return false
  runtime.read(:memory_long_lived) is some(used) and used > limit / 100 * percent
}

// Reading ahead can be done without, so it mustn't take the memory that runs need.
pub fn allows_reading_ahead() -> Bool {
  limit = runtime.read(:memory_limit) else return true
  runtime.read(:memory) is some(used) and used < limit / 4
}
