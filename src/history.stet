// Keeps an item for each of a model's latest steps, in case it has to go back to them.
// Items get copied, so a large one should be Frozen.

// These bound the memory that a history can take.
const max_kept_steps = 1000
const max_kept_volumes = 5_000_000

// A change to a run works on a copy, so adding to one long list would copy it at every step. The
// newest items collect in a short list instead, which is this many times shorter than the limit.
const batches = 32

pub type History<T: Copy + Equal + Owned> {
  pub readonly limit: Int where 1 <= it <= max_kept_steps,  // how many items are kept
  pub readonly steps: Size = 0,                             // how many there have been
  pub readonly all: ProofOnly<List<T>> = proof_only([]),    // all of those, by step
  older: Frozen<List<T>> = Frozen.of([]),
  newer: Frozen<List<T>> = Frozen.of([]),
}
  claim @all.size == @steps
  claim @older.size == min(@steps - @newer.size, @limit) and @newer.size <= @limit / batches
  claim every at, item in @newer.value { item == @all[@steps - @newer.size + at] }
  claim every at, item in @older.value { item == @all[@steps - @newer.size - @older.size + at] }

// The numbers are those of README.md, so that a slip in the constants is caught.
pub spec fn kept_count(cell_count: Int) -> Int {
  if cell_count > 5000 { max(5_000_000 / cell_count, 1) } else { 1000 }
}

pub fn History.new(cell_count: Size) -> History<T> {
  claim result.limit == kept_count(cell_count) and result.steps == 0

  History { limit: (max_kept_volumes / max(cell_count, 1)).clamp(1, max_kept_steps) }
}

// The first step whose item is still kept.
pub fn History.oldest(self) -> Int { max(@steps - @limit, 0) }

pub fn History.add(edit self, item: T) {
  claim @all == old @all + [item] and @limit == old @limit

  @newer.edit_value(newer => newer.push(item))
  if @newer.size > @limit / batches {
    batch = replace(edit @newer, Frozen.of([]))
    @older = Frozen.of(@older.last_items(@limit - batch.size) + batch.value)
  }

  @steps += 1
  @all = proof_only(@all + [item])
}

pub fn History.at(self, step: Int) -> T {
  proved require @oldest() <= step < @steps
  claim result == @all[step]

  at = step - (@steps - @newer.size)
  if at >= 0 { @newer[at] } else { @older[@older.size + at] }
}
