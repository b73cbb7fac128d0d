// The levels that one model has given, for as long as its partner can look at them.
import ./model { Model }
import ./refusal { Refusal }
import ./surface { Level, is_projection, project }
import ./units { StepLength, Time }

// A gauge is kept on the cells of whichever model has fewer. The sender's cells limit how far it
// can be ahead, and the receiver's how far back it can look, so both limits then bound the memory.
type Stored = given(Frozen<List<Level>>) | projected(List<Level?>)

data Kept { time: Time, levels: Stored }

pub data Gauge { time: Time, levels: Frozen<List<Level>> }

// What the receiver sees at the start of a step. The time is that of the gauge.
pub data Reading { step: Int, time: Time, levels: List<Level?> }

pub type Gauges {
  pub readonly sender: Model,
  pub readonly receiver: Model,
  pub readonly latest: Gauge? = none,  // just as it was given, so that a repeat can be recognized
  pub readonly oldest: Size = 0,  // the receiver's first step that can still be read
  kept: Frozen<List<Frozen<Kept>>> = Frozen.of([]),  // oldest first
  pub readonly all: ProofOnly<SpecMap<Int, List<Level>>> = proof_only(SpecMap()),  // by time
}
  claim every time: Int {
    if @all.has(time) { @latest is some(latest) and 0 <= time <= latest.time }
  }
  claim if @latest is some(latest) { @all.get(latest.time) == latest.levels.value }
  // What's kept of a gauge shows the same as what was given.
  claim every kept in @kept.value {
    @all.get(kept.time) is some(levels) and match kept.levels {
      :given(given) => given.value == levels and levels.size == @sender.boundary.cells.size
      :projected(seen) =>
        is_projection(seen, levels, @sender.boundary.cells, @receiver.boundary.cells)
    }
  }
  // At most one gauge is kept for each of the receiver's steps.
  claim every later in 0..@kept.size {
    every earlier in 0..later {
      first_to_see(@kept[earlier].time, @receiver.step_length)
        < first_to_see(@kept[later].time, @receiver.step_length)
    }
  }
  // A gauge that isn't kept is hidden by a later one that is, from every step that can be read.
  claim every next in 0..=@kept.size {
    every time: Time {
      if @all.has(time) and (next == 0 or @kept[next - 1].time < time) {
        next < @kept.size
          and (first_to_see(@kept[next].time, @receiver.step_length)
              <= first_to_see(time, @receiver.step_length)
            or (next == 0 and first_to_see(@kept[0].time, @receiver.step_length) <= @oldest))
      }
    }
  }

pub fn Gauges.new(take sender: Model, take receiver: Model) -> Gauges {
  Gauges { sender, receiver }
}

// ## Giving

pub spec fn Gauges.accepts(self, time: Int, levels: [Level]) -> Bool {
  levels.size == @sender.boundary.cells.size and (not @all.has(time) or @all.get(time) == levels)
}

// Adds the level in each of the sender's cells at `time`, unless it's a repeat of the latest.
pub fn Gauges.add(edit self, time: Time, levels: [Level]) {
  proved require (@latest?.time else 0) <= time
  claim succeeds == (old self).accepts(time, levels)
  claim if fails { self == old self }
  claim if succeeds {
    @all == (old @all).with_entry(time, levels) and @latest?.time == time
  }

  @check_count(levels)
  if @latest is some(latest) and latest.time == time {
    if latest.levels.value == levels { return }
    fail Refusal(:exists, "this step has already been gauged, with other levels")
  }

  given = Frozen.of(copy levels)
  stored: Stored = if levels.size <= @receiver.boundary.cells.size {
    :given(given)
  } else {
    :projected(project(levels, @sender.boundary.value, @receiver.boundary.value))
  }

  // No look can reach the last gauge if the same step is the first to see this one.
  is_hidden = @kept.last() is some(last)
    and first_to_see(last.time, @receiver.step_length) == first_to_see(time, @receiver.step_length)
  @kept.edit_value(kept => {
    if is_hidden { _ = kept.pop() }
    kept.push(Frozen.of(Kept { time, levels: stored }))
  })

  @latest = Gauge { time, levels: given }
  @all = proof_only(@all.with_entry(time, levels))
}

pub fn Gauges.check_count(self, levels: [Level]) {
  if levels.size != @sender.boundary.cells.size {
    count = @sender.boundary.cells.size.with_noun("level", "levels")
    fail Refusal(:bad_request, "a gauge needs {count}, one for each cell")
  }
}

// The first step that starts at or after `time`.
fn first_to_see(time: Time, step_length: StepLength) -> Int { time.ceil_div(step_length) }

// Gives up what only the receiver's steps before this one could see.
pub fn Gauges.forget_before(edit self, step: Size) {
  proved require step >= @oldest
  claim @oldest == step

  count = @count_until(step)
  if count > 1 { @kept = Frozen.of(copy @kept[count - 1..]) }
  @oldest = step
}

// How many of the kept gauges are from no later than the start of the receiver's step.
fn Gauges.count_until(self, step: Int) -> Int {
  claim 0 <= result <= @kept.size
  claim every at, kept in @kept.value {
    (at < result) == (first_to_see(kept.time, @receiver.step_length) <= step)
  }

  @kept.partition_point(kept => first_to_see(kept.time, @receiver.step_length) <= step)
}

// ## Looking

pub spec fn Gauges.has_none_by(self, moment: Int) -> Bool {
  every time: Int {
    if time <= moment { not @all.has(time) }
  }
}

// Whether this is the right reading for its step, going by all the gauges that were given.
pub spec fn Gauges.shows(self, reading: Reading) -> Bool {
  moment = reading.step * @receiver.step_length
  reading.time <= moment
    and @all.get(reading.time) is some(levels)
    and is_projection(reading.levels, levels, @sender.boundary.cells, @receiver.boundary.cells)
    and every time: Int {
      if reading.time < time <= moment { not @all.has(time) }
    }
}

// Returns none if no gauge is from the start of the step or earlier.
pub fn Gauges.read(self, step: Int) -> Reading? {
  proved require step >= @oldest
  claim (result is none) == @has_none_by(step * @receiver.step_length)
  claim if result is some(reading) { reading.step == step and @shows(reading) }

  count = @count_until(step)
  prove every time: Time {
    if @all.has(time) and (count == 0 or @kept[count - 1].time < time) {
      first_to_see(time, @receiver.step_length) > step
    }
  }

  kept = try @kept.get(count - 1)
  levels = match kept.levels {
    :given(given) => project(given.value, @sender.boundary.value, @receiver.boundary.value)
    :projected(projected) => projected
  }

  Reading { step, time: kept.time, levels }
}

// **Either pace.** A step's reading depends only on the gauges from no later than its start.
pub proof fn same_gauges_give_same_reading(
  slow: Gauges,
  fast: Gauges,
  first: Reading,
  second: Reading,
) {
  require slow.sender == fast.sender and slow.receiver == fast.receiver
  require every time: Int {
    if time <= first.step * slow.receiver.step_length { slow.all.get(time) == fast.all.get(time) }
  }

  require slow.shows(first) and fast.shows(second) and first.step == second.step

  claim first == second
}
