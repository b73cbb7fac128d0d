// The levels that one model has given, for as long as its partner can look at them.
import ./model { Model }
import ./refusal { Refusal }
import ./surface { Level, project }
import ./units { Time }

// A gauge is kept on the cells of whichever model has fewer. The sender's cells limit how far it
// can be ahead, and the receiver's how far back it can look, so both limits then bound the memory.
type Stored = given(Frozen<List<Level>>) | projected(List<Level?>)

data Kept { time: Time, levels: Stored }

pub data Gauge { time: Time, levels: Frozen<List<Level>> }

// What the receiver sees at the start of a step. The time is that of the gauge.
pub data Reading { step: Int, time: Time, levels: List<Level?> }

pub type Gauges {
  pub readonly sender: Model,
  pub readonly receiver: Model,
  pub readonly latest: Gauge? = none,  // just as it was given, so that a repeat can be recognized
  pub readonly oldest: Size = 0,  // the receiver's first step that can still be read
  kept: Frozen<List<Frozen<Kept>>> = Frozen.of([]),  // oldest first
}

pub fn Gauges.new(take sender: Model, take receiver: Model) -> Gauges {
  Gauges { sender, receiver }
}

// ## Giving

pub spec fn Gauges.accepts(self, time: Int, levels: [Level]) -> Bool {
  levels.size == @sender.boundary.cells.size
    and not (@latest is some(latest) and latest.time == time and latest.levels.value != levels)
}

// Adds the level in each of the sender's cells at `time`, unless it's a repeat of the latest.
pub fn Gauges.add(edit self, time: Time, levels: [Level]) {
  require (@latest?.time else 0) <= time

  if levels.size != @sender.boundary.cells.size {
    count = @sender.boundary.cells.size.with_noun("level", "levels")
    fail Refusal(:bad_request, "a gauge needs {count}, one for each cell")
  }

  if @latest is some(latest) and latest.time == time {
    if latest.levels.value == levels { return }
    fail Refusal(:exists, "this step has already been gauged, with other levels")
  }

  given = Frozen.of(copy levels)
  stored: Stored = if levels.size <= @receiver.boundary.cells.size {
    :given(given)
  } else {
    :projected(project(levels, @sender.boundary.value, @receiver.boundary.value))
  }

  // No look can reach the last gauge if the same step is the first to see this one.
  is_hidden = @kept.last() is some(last) and @first_to_see(last.time) == @first_to_see(time)
  @kept.edit_value(kept => {
    if is_hidden { _ = kept.pop() }
    kept.push(Frozen.of(Kept { time, levels: stored }))
  })

  @latest = Gauge { time, levels: given }
}

// The receiver's first step that starts at or after `time`.
fn Gauges.first_to_see(self, time: Time) -> Int { time.ceil_div(@receiver.step_length) }

// Gives up what only the receiver's steps before this one could see.
pub fn Gauges.forget_before(edit self, step: Size) {
  require step >= @oldest

  count = @count_until(step)
  if count > 1 { @kept = Frozen.of(copy @kept[count - 1..]) }
  @oldest = step
}

// How many of the kept gauges are from no later than the start of the receiver's step.
fn Gauges.count_until(self, step: Int) -> Int {
  @kept.partition_point(kept => @first_to_see(kept.time) <= step)
}

// ## Looking

// Returns none if no gauge is from the start of the step or earlier.
pub fn Gauges.read(self, step: Int) -> Reading? {
  require step >= @oldest

  kept = try @kept.get(@count_until(step) - 1)
  levels = match kept.levels {
    :given(given) => project(given.value, @sender.boundary.value, @receiver.boundary.value)
    :projected(projected) => projected
  }

  Reading { step, time: kept.time, levels }
}
