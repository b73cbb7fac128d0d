// Reads a line as a request, and writes the replies.
import ./dike { Boundary, Stretch }
import ./flow { Input }
import ./gauges { Reading }
import ./model { Model }
import ./move { Move, Outcome }
import ./refusal { Refusal, beyond_time_limit }
import ./run { Progress }
import ./surface { Level }
import ./units {
  Height, Liters, Position, StepLength, max_liters, meters, parse_thousandths, seconds,
}

const max_cells = 100_000
const max_name_size = 64

// This leaves room for `max_cells` of the longest stretches.
pub const max_line_size = 4 << 20

pub type Request =
  | join(run_name: Text, model: Model)
  | resume(run_name: Text, model_name: Text, is_forced: Bool)
  | move(Move)
  | status(run_name: Text)
  | drop(run_name: Text)

// ## Requests

// Returns none if the line doesn't begin with a command.
pub fn parse_request(line: [u8]) -> Request? {
  var words = (try line.utf8()).words()
  command = try words.next()

  // One word too many is enough to refuse the line, so the rest needn't take up memory.
  var arguments = List<Str>()
  while arguments.size <= max_cells + 3 and words.next() is some(word) { arguments.push(word) }

  match command {
    "join" => parse_join(arguments)
    "resume" => match arguments {
      [run_name, model_name] => :resume(parse_name(run_name), parse_name(model_name), false)
      [run_name, model_name, "force"] => :resume(parse_name(run_name), parse_name(model_name), true)
      else => fail usage("resume RUN MODEL [force]")
    }
    "gauge" => :move(parse_gauge(arguments))
    "look" => {
      [step] = arguments else fail usage("look STEP")
      if step.to_int() is none and step.bytes.all(byte => byte.is_digit()) {
        fail beyond_time_limit()
      }

      :move(:look(parse_step(step)))
    }
    "report" => :move(parse_report(arguments))
    "take" => {
      [step] = arguments else fail usage("take STEP")
      :move(:take_input(parse_step(step)))
    }
    "finish" => {
      [steps] = arguments else fail usage("finish STEPS")
      :move(:finish(parse_step(steps)))
    }
    "status" => {
      [run_name] = arguments else fail usage("status RUN")
      :status(parse_name(run_name))
    }
    "drop" => {
      [run_name] = arguments else fail usage("drop RUN")
      :drop(parse_name(run_name))
    }
    else => none
  }
}

fn parse_join(arguments: [Str]) -> Request {
  [run_name, name, step_length, _, ..] =
    arguments else fail usage("join RUN MODEL SECONDS FROM-TO ...")
  model = Model {
    name: parse_name(name),
    step_length: parse_step_length(step_length),
    boundary: Frozen.of(parse_boundary(arguments[3..])),
  }

  :join(parse_name(run_name), model)
}

fn parse_gauge(arguments: [Str]) -> Move {
  // Each word is read as the level of the cell in its place.
  claim if succeeds {
    result is :gauge(step, levels)
      and arguments.size == levels.size + 1
      and parsed_int(arguments[0]) == step
      and every cell, level in levels {
        match level {
          :dry => arguments[cell + 1] == "dry"
          :wet(height) => parse_thousandths(arguments[cell + 1]) == Int(height)
        }
      }
  }

  [step, _, ..] = arguments else fail usage("gauge STEP LEVEL ...")
  :gauge(parse_step(step), arguments[1..].map(parse_level))
}

fn parse_report(arguments: [Str]) -> Move {
  // Each word is read as the volume of the cell in its place.
  claim if succeeds {
    result is :report(step, liters)
      and arguments.size == liters.size + 1
      and parsed_int(arguments[0]) == step
      and every cell, volume in liters { parsed_int(arguments[cell + 1]) == volume }
  }

  [step, _, ..] = arguments else fail usage("report STEP LITERS ...")
  :report(parse_step(step), arguments[1..].map(parse_liters))
}

fn usage(form: Str) -> Refusal { Refusal(:bad_request, "write: {form}") }

fn parse_name(word: Str) -> Text {
  is_plain = word.bytes.all(byte => byte.is_letter() or byte.is_digit() or byte is '-' | '_' | '.')
  if not is_plain or word.size > max_name_size {
    fail Refusal(:bad_request, "a name is up to {max_name_size} of A-Z a-z 0-9 - _ .")
  }

  word
}

fn parse_step(word: Str) -> Int {
  if word.to_int() is some(step) and step >= 0 { return step }
  fail Refusal(:bad_request, "steps are numbered from 0")
}

fn parse_level(word: Str) -> Level {
  if word == "dry" { return :dry }
  if parse_thousandths(word) is some(mm) and Height.of(mm) is some(height) { return :wet(height) }
  fail Refusal(:bad_request, "a level is dry, or -10000 to 10000 meters, with up to three decimals")
}

fn parse_liters(word: Str) -> Liters {
  if word.to_int() is some(number) and Liters.of(number) is some(liters) { return liters }
  fail Refusal(:bad_request, "a volume is a whole number of liters, from 0 to {max_liters}")
}

fn parse_step_length(word: Str) -> StepLength {
  if parse_thousandths(word) is some(ms) and StepLength.of(ms) is some(length) { return length }
  fail Refusal(:bad_request, "a time step is 0.001 to 1000000 seconds, with up to three decimals")
}

fn parse_boundary(words: [Str]) -> Boundary {
  if words.size > max_cells {
    fail Refusal(:limit, "a model can have {max_cells} cells at most")
  }

  var cells = List<Stretch>()
  for cell, word in words {
    stretch = parse_stretch(word) else {
      form = "0 <= FROM < TO <= 1000000000 meters, with up to three decimals"
      fail Refusal(:bad_request, "cell {cell} isn't FROM-TO, where {form}")
    }

    cells.push(stretch)
  }

  Boundary(cells) catch e {
    fail Refusal(:bad_request, "cell {e.cell} begins before cell {e.cell - 1} ends")
  }
}

fn parse_stretch(word: Str) -> Stretch? {
  (start, end) = word.cut('-')
  from = try Position.of(try parse_thousandths(start))
  to = try Position.of(try parse_thousandths(try end))
  if from < to { Stretch { from, to } } else { none }
}

// ## Replies

pub fn joined_line() -> Text { "joined\n" }

pub fn resumed_line(progress: Progress) -> Text {
  "resumed report={progress.next_report} take={progress.next_input}\n"
}

// Returns none if the model is held back, since it's told nothing until its wait ends.
pub fn outcome_line(outcome: Outcome) -> Text? {
  match outcome {
    :gauged(step) => "gauged {step}\n"
    :levels(reading) => levels_line(reading)
    :reported(step) => "reported {step}\n"
    :input(input) => input_line(input)
    :finished => "finished\n"
    :refused(refusal) => refusal_line(refusal)
    :held(_) => none
  }
}

spec fn spaced(volumes: [Int]) -> [u8] {
  volumes.flat_map(liters => [' '] + signed_decimal(liters))
}

fn input_line(input: Input) -> Text {
  // The line has each cell's volume, in order.
  claim result.bytes
    == "input ".bytes
      + signed_decimal(input.step)
      + [' ']
      + seconds(input.from).bytes
      + [' ']
      + seconds(input.to).bytes
      + spaced(input.liters)
      + ['\n']

  var line = "input {input.step} {seconds(input.from)} {seconds(input.to)}"
  spec heading = line.bytes
  for cell, liters in input.liters {
    invariant line.bytes == heading + spaced(input.liters[..cell])

    line.add(" {liters}")
  }

  line + "\n"
}

fn levels_line(reading: Reading) -> Text {
  var line = "levels {reading.step} {seconds(reading.time)}"
  for level in reading.levels { line.add(" {level_word(level)}") }
  line + "\n"
}

fn level_word(level: Level?) -> Text {
  match level {
    none => "none"
    some(:dry) => "dry"
    some(:wet(height)) => meters(height)
  }
}

pub fn listing(lines: [Text]) -> Text { "{lines.join("\n")}\nend\n" }

pub fn refusal_line(refusal: Refusal) -> Text { "error {refusal.code.name} {refusal.reason}\n" }
