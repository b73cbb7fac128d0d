// Apportions water in time. It keeps what one model has reported until its partner's steps reach
// it. A report's water is taken to flow evenly through its step.
import ./units { Liters, StepLength, Time }

// The water that left each cell during one period.
data Parcel { from: Time, to: Time, liters: Frozen<List<Liters>> } where from < to

// The lists have a total for each of the sender's cells, since the run began.
pub type Backlog {
  pub readonly reported_until: Time = 0,
  pub readonly reported: Frozen<List<Liters>>,
  pub readonly released_until: Time = 0,
  pub readonly released: Frozen<List<Liters>>,
  parcels: List<Parcel> = [],   // those that haven't been released in full, oldest first
  spent: Frozen<List<Liters>>,  // the totals of those that have
}
  claim @released_until <= @reported_until
  claim @released.size == @spent.size == @reported.size
  claim every parcel in @parcels {
    parcel.liters.size == @reported.size and parcel.to <= @reported_until
  }
  claim every later in 0..@parcels.size {
    every earlier in 0..later { @parcels[earlier].to <= @parcels[later].from }
  }
  claim every cell in 0..@reported.size {
    @reported[cell] == @spent[cell] + flowed(@parcels, cell, @reported_until)
  }
  claim every cell in 0..@reported.size {
    @released[cell] == @spent[cell] + flowed(@parcels, cell, @released_until)
  }

// ## The rule

// How much of a volume that flows evenly from `from` to `to` has gone by at `time`, rounded down.
pub spec fn portion(liters: Int, from: Int, to: Int, time: Int) -> Int {
  if time <= from { 0 } else if time >= to { liters } else { liters * (time - from) / (to - from) }
}

spec fn flowed(parcels: [Parcel], cell: Int, time: Int) -> Int {
  parcels.sum(parcel => portion(parcel.liters.get(cell) else 0, parcel.from, parcel.to, time))
}

// How much water has left a cell by `time`, for any time that hasn't been released yet.
pub spec fn Backlog.sent_by(self, cell: Int, time: Int) -> Int {
  (@spent.get(cell) else 0) + flowed(@parcels, cell, time)
}

proof fn flow_is_forward(parcels: [Parcel], cell: Int, earlier: Int, later: Int) {
  require earlier <= later
  claim flowed(parcels, cell, earlier) <= flowed(parcels, cell, later)
}

// No cell releases more than it has reported, and it has released all of that once time catches up.
pub proof fn releases_what_was_reported(backlog: Backlog) {
  claim every cell, liters in backlog.released.value { liters <= backlog.reported[cell] }
  claim if backlog.released_until == backlog.reported_until {
    backlog.released.value == backlog.reported.value
  }
}

// ## Adding and releasing

pub fn Backlog.new(cell_count: Size) -> Backlog {
  claim result.reported_until == 0 and result.reported.size == cell_count
  claim every cell in 0..cell_count { result.reported[cell] == 0 and result.released[cell] == 0 }
  claim every cell in 0..cell_count {
    every time: Time { result.sent_by(cell, time) == 0 }
  }

  zeros = Frozen.of(List.filled(cell_count, Liters(0)))
  Backlog { reported: zeros, released: zeros, spent: zeros }
}

// Adds the water for the period from `reported_until` to `to`.
//
// Reports that fall inside the same step of the receiver are merged, since it can't tell them
// apart. So a model with very short steps doesn't use more memory than one with long ones.
pub fn Backlog.add(edit self, liters: [Liters], to: Time, receiver_step: StepLength) {
  proved require liters.size == @reported.size and to > @reported_until
  claim @reported_until == to and @released_until == old @released_until
  claim @released == old @released and @reported.size == liters.size
  claim every cell in 0..liters.size { @reported[cell] == old @reported[cell] + liters[cell] }

  // As seen at the end of any step of the receiver, the water flows evenly through its period.
  claim every cell in 0..liters.size {
    every time: Time {
      if time % receiver_step == 0 or time >= to {
        @sent_by(cell, time)
          == (old self).sent_by(cell, time) + portion(liters[cell], old @reported_until, to, time)
      }
    }
  }

  from = @reported_until
  if @parcels.last() is some(last)
      and last.to == from
      and last.from >= @released_until
      and is_inside_one_step(last.from, to, receiver_step) {
    @parcels[@parcels.size - 1] = Parcel {
      from: last.from,
      to,
      liters: plus(last.liters.value, liters),
    }
  } else {
    @parcels.push(Parcel { from, to, liters: Frozen.of(copy liters) })
  }

  @reported = plus(@reported.value, liters)
  @reported_until = to
}

fn is_inside_one_step(from: Time, to: Time, step: StepLength) -> Bool {
  claim if result {
    every time: Time {
      if from < time < to { time % step != 0 }
    }
  }

  to - from <= step - from % step
}

// Brings `released` up to `time`.
pub fn Backlog.release(edit self, time: Time) {
  proved require @released_until <= time <= @reported_until
  claim @released_until == time and @reported_until == old @reported_until
  claim @reported == old @reported
  claim every cell in 0..@reported.size { @released[cell] == (old self).sent_by(cell, time) }
  claim every cell in 0..@reported.size { @released[cell] >= old @released[cell] }
  claim every cell in 0..@reported.size {
    every later: Time {
      if later >= time { @sent_by(cell, later) == (old self).sent_by(cell, later) }
    }
  }

  prove every cell in 0..@reported.size { @released[cell] <= @sent_by(cell, time) } by {
    flow_is_forward(@parcels, cell, @released_until, time)
  }

  while @parcels.first() is some(first) and first.to <= time {
    invariant @spent.size == @reported.size
    invariant every parcel in @parcels {
      parcel.liters.size == @reported.size and parcel.to <= @reported_until
    }

    invariant every later in 0..@parcels.size {
      every earlier in 0..later { @parcels[earlier].to <= @parcels[later].from }
    }

    invariant every cell in 0..@reported.size {
      every later: Time {
        if later >= time {
          @spent[cell] + flowed(@parcels, cell, later) == (old self).sent_by(cell, later)
        }
      }
    }

    @spent = plus(@spent.value, first.liters.value)
    _ = @parcels.remove(0)
  }

  @released = match @parcels.first() {
    some(first) if first.from < time => plus(@spent.value, first.part_by(time))
    else => @spent
  }

  @released_until = time
}

fn Parcel.part_by(self, time: Time) -> List<Liters> {
  require @from < time < @to
  claim result.size == @liters.size
  claim every cell, part in result { part == portion(@liters[cell], @from, @to, time) }

  @liters.map(liters => {
    Liters(
      liters.mul_div(time - @from, @to - @from, :floor) else panic("a part fits if the whole does")
    )
  })
}

fn plus(a: [Liters], b: [Liters]) -> Frozen<List<Liters>> {
  require a.size == b.size
  claim result.size == a.size
  claim every cell in 0..a.size { result[cell] == a[cell] + b[cell] }

  Frozen.of(List.filled_by(a.size, cell => Liters(a[cell] + b[cell])))
}
