// A plain model of the relay, for tests to compare it with. It keeps every report, walks through
// time one millisecond at a time, and compares cells one millimeter at a time.
import ./dike { Boundary, Stretch }
import ./model { Model }
import ./surface { Level }
import ./units { Height, Liters, Position }

// ## Sharing water

pub type Small = Int where 1 <= it <= 7
pub data Cell { gap: Bool, length: Small }
pub data Layout { step_length: Small, first: Cell, second: Cell?, third: Cell? }

pub fn Layout.to_model(self) -> Model {
  var cells = List<Stretch>(), at: Position = 0
  for slot in [some(@first), @second, @third] {
    cell = slot else continue
    if cell.gap { at += 3 }
    cells.push(Stretch { from: at, to: at + cell.length })
    at += cell.length
  }

  boundary = Boundary(cells) catch _ { panic("the cells are in order") }
  Model { name: "m", step_length: @step_length, boundary: Frozen.of(boundary) }
}

// What had left one of the sender's cells by `time`.
fn plain_outflow(sender: Model, reports: [List<Liters>], cell: Int, time: Int) -> Int {
  var scaled = 0
  for moment in 0..time { scaled += reports[moment / sender.step_length][cell] }
  scaled / sender.step_length
}

// The receiver's cell at each millimeter of the source that has one.
fn cells_beside(source: Stretch, receiver: Model) -> List<Int> {
  var beside = List<Int>()
  for place in source.from..source.to {
    for index, target in receiver.boundary.cells {
      if target.from <= place < target.to { beside.push(index) }
    }
  }

  beside
}

// What each of the receiver's cells should have had by `time`.
pub fn plain_totals(
  sender: Model,
  receiver: Model,
  reports: [List<Liters>],
  time: Int,
) -> List<Int> {
  var totals = List.filled(receiver.boundary.cells.size, 0)
  for cell, source in sender.boundary.cells {
    liters = plain_outflow(sender, reports, cell, time)
    beside = cells_beside(source, receiver)
    for index in Set.of(beside) {
      totals[index] += liters * beside.count(i => i == index) / beside.size
    }
  }

  totals
}

// ## Sharing levels

// What each of the receiver's cells should see of the sender's levels.
pub fn plain_levels(sender: Model, receiver: Model, levels: [Level]) -> List<Level?> {
  receiver.boundary.cells.map(
    target => plain_mean(cells_beside(target, sender).map(i => levels[i]))
  )
}

fn plain_mean(levels: [Level]) -> Level? {
  if levels.is_empty() { return none }
  heights = levels.filter_map(level => if level is :wet(height) { Int(height) } else { none })
  if heights.is_empty() { return :dry }
  below = heights.sum().floor_div(heights.size)
  is_nearer_below = 2 * (heights.sum() - below * heights.size) < heights.size
  :wet(Height(if is_nearer_below { below } else { below + 1 }))
}

// ## A run, as its models hear it
// It's for runs too short to meet a limit, or to give up on a model that has disconnected.

pub type Wait = input | levels(step: Int)

pub data Player {
  name: Text,
  model: Model,
  reports: List<List<Liters>> = [],
  gauges: Map<Int, List<Level>> = Map(),  // by step
  replayable: Set<Int> = Set(),           // the steps that it had reported when it resumed
  steps_taken: Int = 0,
  next_take: Int = 0,  // less than `steps_taken` while it's taking inputs again
  is_finished: Bool = false,
  is_connected: Bool = true,
  takeovers: Int = 0,
  wait: Wait? = none,
  may_choose: Bool = false,  // It has had no input since it resumed.
  unread: List<Text> = [],   // the replies that it should have been sent
}

pub data PlainRun { players: List<Player>, circle: Text? = none }

fn decimal(thousandths: Int) -> Text {
  "{thousandths / 1000}.{(thousandths % 1000).zero_pad(3)}".without_trailing_zeros()
}

pub fn plain_word(level: Level?) -> Text {
  match level {
    none => "none"
    some(:dry) => "dry"
    some(:wet(height)) => if height < 0 { "-{decimal(-height)}" } else { decimal(height) }
  }
}

pub fn Player.declaration(self) -> Text {
  cells = @model.boundary.cells.map(cell => "{decimal(cell.from)}-{decimal(cell.to)}")
  "{@name} {decimal(@model.step_length)} {cells.join(" ")}"
}

// The name of the connection that acts for it.
pub fn Player.connection(self) -> Text { "{@name}{@takeovers}" }

fn Player.reported_until(self) -> Int { @reports.size * @model.step_length }

fn Player.wanted_until(self) -> Int { (@steps_taken + 1) * @model.step_length }

fn PlainRun.taken_until(self, side: Int) -> Int {
  player = @players[side]
  min(player.steps_taken * player.model.step_length, @players[1 - side].reported_until())
}

fn PlainRun.tell(edit self, side: Int, take line: Text) {
  if not line.starts_with("error") { @circle = none }
  @players[side].unread.push(line)
}

// Tells the model if it can't gauge or report this step.
fn PlainRun.refuses(edit self, side: Int, step: Int) -> Bool {
  next = @players[side].reports.size
  if @players[side].is_finished {
    @tell(side, "error ended {@players[side].name} has finished reporting")
    return true
  }

  if step != next {
    @tell(side, "error out_of_step the next step to report is {next}")
  }

  step != next
}

pub fn PlainRun.gauge(edit self, side: Int, step: Int, levels: [Level]) {
  if @players[side].replayable.has(step) { return @tell(side, "gauged {step}") }
  if @refuses(side, step) { return }
  if @players[side].gauges.get(step) is some(earlier) and earlier != levels {
    return @tell(side, "error exists this step has already been gauged, with other levels")
  }

  @players[side].gauges[step] = copy levels
  @tell(side, "gauged {step}")
  @answer_wait(1 - side)
}

pub fn PlainRun.look(edit self, side: Int, step: Int) { @begin_wait(side, :levels(step)) }

pub fn PlainRun.report(edit self, side: Int, step: Int, liters: [Liters]) {
  if @players[side].replayable.has(step) {
    first = @players[side].reports[step]
    if liters == first { return @tell(side, "reported {step}") }
    sum = first.sum(volume => Int(volume))
    return @tell(side, "error exists this step was reported with other volumes, whose sum is {sum}")
  }

  if @refuses(side, step) { return }
  @players[side].reports.push(copy liters)
  @tell(side, "reported {step}")
  @answer_wait(1 - side)
}

pub fn PlainRun.finish(edit self, side: Int) {
  @players[side].is_finished = true
  @tell(side, "finished")
  @answer_wait(1 - side)
}

pub fn PlainRun.take_input(edit self, side: Int, step: Int) {
  taker = @players[side]
  is_allowed = if taker.may_choose { step <= taker.steps_taken } else { step == taker.next_take }
  if not is_allowed {
    return @tell(side, "error out_of_step the next step to take is {taker.next_take}")
  }

  if step < taker.steps_taken { return @hand_over(side, step) }
  @begin_wait(side, :input)
}

fn PlainRun.begin_wait(edit self, side: Int, wait: Wait) {
  @players[side].wait = wait
  @answer_wait(side)
  if @players.all(player => player.wait is not none) {
    when = if @players.all(player => player.wait == :input) { " before taking input" } else { "" }
    circle = "{@wait_of(0)}; {@wait_of(1)}. To go on, {@cure_by(0)}, or {@cure_by(1)}{when}."
    @circle = circle
    for edit player in @players {
      player.wait = none
      player.unread.push("error circular_wait {circle}")
    }
  }
}

pub fn PlainRun.leave(edit self, side: Int) {
  @players[side].is_connected = false
  @players[side].wait = none
}

pub fn PlainRun.resume(edit self, side: Int) {
  edit player = @players[side]
  player.is_connected = true
  player.may_choose = true
  player.next_take = player.steps_taken
  for step in 0..player.reports.size { player.replayable.add(step) }
  player.unread.push("resumed report={player.reports.size} take={player.steps_taken}")
}

pub fn PlainRun.take_over(edit self, side: Int) {
  @players[side].takeovers += 1
  @players[side].wait = none
  @resume(side)
}

fn PlainRun.answer_wait(edit self, side: Int) {
  match @players[side].wait {
    none => {}
    some(:input) => @answer_take(side)
    some(:levels(step)) => @answer_look(side, step)
  }
}

// The partner's step in which this one starts.
fn PlainRun.step_beside(self, side: Int, step: Int) -> Int {
  var beside = 0
  while (beside + 1) * @players[1 - side].model.step_length
      <= step * @players[side].model.step_length {
    beside += 1
  }

  beside
}

fn PlainRun.answer_look(edit self, side: Int, step: Int) {
  partner = @players[1 - side]
  beside = @step_beside(side, step)
  if not (partner.is_finished or partner.gauges.has(beside) or beside < partner.reports.size) {
    return
  }

  @players[side].wait = none
  for gauged in reverse 0..=beside {
    levels = partner.gauges.get(gauged) else continue
    words = plain_levels(partner.model, @players[side].model, levels).map(plain_word)
    time = decimal(gauged * partner.model.step_length)
    return @tell(side, "levels {step} {time} {words.join(" ")}")
  }

  start = decimal(step * @players[side].model.step_length)
  @tell(side, "error no_levels {partner.name} gave no levels at or before {start} s")
}

fn PlainRun.answer_take(edit self, side: Int) {
  partner = @players[1 - side]
  end = partner.reported_until()
  is_known = partner.is_finished or end >= @players[side].wanted_until()
  if not is_known { return }
  @players[side].wait = none
  if @taken_until(side) == end {
    reason = "{partner.name} finished at {decimal(end)} s, so there's no more input"
    return @tell(side, "error ended {reason}")
  }

  @hand_over(side, @players[side].steps_taken)
  @players[side].steps_taken += 1
}

fn PlainRun.received_by(self, side: Int, time: Int) -> List<Int> {
  plain_totals(@players[1 - side].model, @players[side].model, @players[1 - side].reports, time)
}

fn PlainRun.hand_over(edit self, side: Int, step: Int) {
  from = step * @players[side].model.step_length
  to = min(from + @players[side].model.step_length, @players[1 - side].reported_until())
  earlier = @received_by(side, from)
  var line = "input {step} {decimal(from)} {decimal(to)}"
  for cell, total in @received_by(side, to) { line.add(" {total - earlier[cell]}") }
  @players[side].may_choose = false
  @players[side].next_take = step + 1
  @tell(side, line)
}

fn PlainRun.wait_of(self, side: Int) -> Text {
  player = @players[side]
  partner = @players[1 - side]
  if player.wait is some(:levels(step)) {
    return "{player.name} waits for levels at {decimal(step * player.model.step_length)} s, "
      + "but {partner.name} hasn't gauged or reported step {@step_beside(side, step)}"
  }

  "{player.name} waits for input up to {decimal(player.wanted_until())} s, "
    + "but {partner.name} has reported up to {decimal(partner.reported_until())} s"
}

fn PlainRun.cure_by(self, side: Int) -> Text {
  player = @players[side]
  if @players[1 - side].wait is some(:levels(step)) {
    beside = @step_beside(1 - side, step)
    missing = beside - player.reports.size
    first = if missing > 0 { "report {more_steps(missing)} and " } else { "" }
    return "{player.name} has to {first}gauge step {beside}"
  }

  var more = 0
  while (player.reports.size + more) * player.model.step_length
      < @players[1 - side].wanted_until() {
    more += 1
  }

  "{player.name} has to report {more_steps(more)}"
}

fn more_steps(count: Int) -> Text { "{count} more {if count == 1 { "step" } else { "steps" }}" }

pub fn PlainRun.status(self) -> Text {
  var lines = [0, 1].map(side => @model_line(side)) + [0, 1].map(side => @flow_line(side))
  if @circle is some(circle) { lines.push("circular_wait {circle}") }
  "{lines.join("\n")}\nend"
}

table activity(is_connected: Bool, wait: Wait?, is_finished: Bool) -> Str {
  false | _                | _    => "disconnected"
  _     | some(:input)     | _    => "waiting_for_input"
  _     | some(:levels(_)) | _    => "waiting_for_levels"
  _     | _                | true => "finished"
  _     | _                | _    => "running"
}

fn PlainRun.model_line(self, side: Int) -> Text {
  player = @players[side]
  "model {player.name} reported={decimal(player.reported_until())} "
    + "taken={decimal(@taken_until(side))} "
    + "state={activity(player.is_connected, player.wait, player.is_finished)}"
}

fn PlainRun.flow_line(self, side: Int) -> Text {
  sender = @players[side]
  receiver = @players[1 - side]
  time = @taken_until(1 - side)
  sent = sender.reports.sum(liters => liters.sum(volume => Int(volume)))
  delivered = @received_by(1 - side, time).sum()
  var queued = sent, stranded = 0
  for cell, source in sender.model.boundary.cells {
    liters = plain_outflow(sender.model, sender.reports, cell, time)
    queued -= liters
    if cells_beside(source, receiver.model).is_empty() { stranded += liters }
  }

  held = sent - delivered
  "flow {sender.name} {receiver.name} sent={sent} delivered={delivered} held={held} "
    + "queued={queued} rounding={held - queued - stranded} stranded={stranded}"
}
