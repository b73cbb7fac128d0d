// Keeps the latest inputs that a model has been handed, in case it never read them.
import ./flow { Input }

// These bound the memory that a history can take.
const max_kept_inputs = 1000
const max_kept_volumes = 5_000_000

// A change to a run works on a copy, so adding to one long list would copy it at every step. The
// newest inputs collect in a short list instead, which is this many times shorter than the limit.
const batches = 32

pub type History {
  pub readonly limit: Int where 1 <= it <= max_kept_inputs,      // how many inputs are kept
  pub readonly steps: Size = 0,                                  // how many there have been
  pub readonly inputs: ProofOnly<List<Input>> = proof_only([]),  // all of those, by step
  older: Frozen<List<Frozen<Input>>> = Frozen.of([]),
  newer: Frozen<List<Frozen<Input>>> = Frozen.of([]),
}
  claim @inputs.size == @steps
  claim @older.size == min(@steps - @newer.size, @limit) and @newer.size <= @limit / batches
  claim every at, input in @newer.value { input.value == @inputs[@steps - @newer.size + at] }
  claim every at, input in @older.value {
    input.value == @inputs[@steps - @newer.size - @older.size + at]
  }

// The numbers are those of README.md, so that a slip in the constants is caught.
pub spec fn kept_count(cell_count: Int) -> Int {
  if cell_count > 5000 { max(5_000_000 / cell_count, 1) } else { 1000 }
}

pub fn History.new(cell_count: Size) -> History {
  claim result.limit == kept_count(cell_count) and result.steps == 0

  History { limit: (max_kept_volumes / max(cell_count, 1)).clamp(1, max_kept_inputs) }
}

// The first step whose input is still kept.
pub fn History.oldest(self) -> Int { max(@steps - @limit, 0) }

// Whether another input would be kept beside the earlier ones. It isn't so of the first, nor of one
// that replaces the oldest.
pub fn History.is_growing(self) -> Bool { 0 < @steps < @limit }

pub fn History.add(edit self, input: Input) {
  claim @inputs == old @inputs + [input] and @limit == old @limit

  @newer.edit_value(newer => newer.push(Frozen.of(input)))
  if @newer.size > @limit / batches {
    batch = replace(edit @newer, Frozen.of([]))
    @older = Frozen.of(@older.last_items(@limit - batch.size) + batch.value)
  }

  @steps += 1
  @inputs = proof_only(@inputs + [input])
}

pub fn History.at(self, step: Int) -> Input {
  proved require @oldest() <= step < @steps
  claim result == @inputs[step]

  at = step - (@steps - @newer.size)
  if at >= 0 { @newer[at].value } else { @older[@older.size + at].value }
}
