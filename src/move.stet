// What each of a model's moves does to the water and the levels of its run.
import ./flow { Flow, Input }
import ./gauges { Gauges, Reading }
import ./refusal { Refusal, beyond_time_limit }
import ./seat { Seat, Side, other }
import ./surface { Level }
import ./units { Liters, Time, max_time, seconds }
import ./waiting { Need, is_level_pending }

// What a model can ask of its run.
pub type Move =
  | gauge(step: Int, levels: List<Level>)
  | look(step: Int)
  | report(step: Int, liters: List<Liters>)
  | take_input(step: Int)
  | finish(steps: Int)

pub type Outcome =
  | gauged(step: Int)
  | levels(Reading)
  | reported(step: Int)
  | input(Input)
  | finished
  | refused(Refusal)
  | held(Need)

// This and `take_input` are `inline` for the prover, and not for speed. Each makes calls whose
// `proved require` only Run's claims can meet, and inline code is proved inside its caller, where
// those are known.
pub inline fn make_move(
  edit flows: List<Flow>,
  edit gauges: List<Frozen<Gauges>>,
  edit seat: Seat,
  side: Side,
  move: Move,
) -> Outcome {
  match move {
    :gauge(step, levels) if seat.is_replay(move) => {
      seat.check_replayable(flows[side], step)
      gauges[side].check_count(levels)
      :gauged(step)
    }
    :report(step, liters) if seat.is_replay(move) => {
      seat.check_replayable(flows[side], step)
      flows[side].check_same_report(step, liters)
      :reported(step)
    }
    :gauge(step, levels) => {
      flows[side].check_open_step(step)
      gauges[side].edit_value(own => own.add(flows[side].backlog.reported_until, levels))
      :gauged(step)
    }
    :look(step) => look(seat, flows[other(side)], gauges[other(side)].value, step)
    :report(step, liters) => {
      if flows[side].is_full() {
        flows[side].check_report(step, liters)  // A mistake is refused at once.
        return :held(:room)
      }

      flows[side].report(step, liters)
      :reported(step)
    }
    :take_input(step) =>
      take_input(edit seat, edit flows[other(side)], edit gauges[other(side)], step)
    :finish(steps) => {
      flows[side].finish(steps)
      :finished
    }
  }
}

inline fn take_input(
  edit seat: Seat,
  edit inflow: Flow,
  edit gauges: Frozen<Gauges>,
  step: Int,
) -> Outcome {
  seat.check_next_take(step)
  if step < seat.history.steps {
    seat.check_kept(step)
    seat.next_take = step + 1
    return :input(seat.history.at(step).value)
  }

  if inflow.has_ended() {
    end = seconds(inflow.backlog.reported_until)
    fail Refusal(:ended, "{inflow.sender.name} finished at {end} s, so there's no more input")
  }

  input = inflow.deliver() else return :held(:input)
  seat.history.add(Frozen.of(input))
  seat.next_take = step + 1
  forget_levels_before(edit gauges, seat.history.oldest())
  :input(input)
}

fn look(seat: Seat, inflow: Flow, gauges: Gauges, step: Int) -> Outcome {
  proved require gauges.oldest <= seat.history.oldest()

  seat.check_kept(step)
  if step > max_time / seat.model.step_length { fail beyond_time_limit() }
  moment = Time(step * seat.model.step_length)
  if is_level_pending(inflow, gauges, moment) { return :held(:levels(moment)) }
  reading = gauges.read(step) else fail Refusal(
    :no_levels,
    "{inflow.sender.name} gave no levels at or before {seconds(moment)} s",
  )

  :levels(reading)
}

// An edit copies the gauges, which a run that has none needn't pay for.
fn forget_levels_before(edit gauges: Frozen<Gauges>, step: Size) {
  proved require gauges.oldest <= step

  if gauges.latest is not none { gauges.edit_value(given => given.forget_before(step)) }
}
