// Carries out a request on the shared runs, and holds its model back for as long as it has to.
import shared_state
import server/listener
import ./member { Member }
import ./memory
import ./model { Model }
import ./move { Move }
import ./protocol { Request }
import ./refusal { Refusal }
import ./state { Pass, Shared, run_changed }
import ./wire

// Returns the reply. A `join` or a `resume` gives the connection its member.
pub fn carry_out(
  edit connection: listener.Connection,
  edit member: Member?,
  request: Request,
) -> Text {
  match request {
    :join(run_name, model) => {
      check_no_model(member)
      member = join(run_name, model)
      protocol.joined_line()
    }
    :resume(run_name, model_name, is_forced) => {
      check_no_model(member)
      (pass, progress) = shared_state.change(
        Shared,
        (state, tx) => state.resume(edit tx, run_name, model_name, is_forced),
      )
      member = Member(pass)
      protocol.resumed_line(progress)
    }
    :move(move) => {
      if member is some(mover) { return reply_when_ready(edit connection, mover, move) }
      fail Refusal(:bad_request, "join a run first")
    }
    :status(run_name) =>
      protocol.listing(shared_state.read(Shared, state => state.status(run_name)))
    :drop(run_name) =>
      protocol.listing(shared_state.change(Shared, (state, tx) => state.drop(edit tx, run_name)))
  }
}

fn check_no_model(member: Member?) {
  if member is not none {
    fail Refusal(:bad_request, "this connection already has a model")
  }
}

fn join(run_name: Str, model: Model) -> Member {
  pass = memory.if_it_lasts(() => {
    memory.check_join()
    shared_state.change(Shared, (state, tx) => state.join(edit tx, run_name, model))
  })

  Member(pass)
}

fn reply_when_ready(edit connection: listener.Connection, member: Member, move: Move) -> Text {
  loop {
    if memory.if_it_lasts(() => reply_if_ready(member.pass, move)) is some(reply) { return reply }
    hold_back(edit connection, member)
  }
}

// Tries the move once, and returns none if the model is held back.
fn reply_if_ready(pass: Pass, move: Move) -> Text? {
  memory.check_move(pass, move)

  // The reply is written inside the change, so no move is made whose reply there's no room for.
  room = memory.room()
  shared_state.change(Shared, (state, tx) => {
    outcome = state.attempt(edit tx, pass, move) else fail listener.EndReason.closed
    reply = protocol.outcome_line(outcome) else return none
    memory.check_reply(reply, room)
    reply
  })
}

fn hold_back(edit connection: listener.Connection, member: Member) {
  loop {
    // Nothing wakes this wait for a shutdown or for a partner's absence, so it looks every second.
    waited = connection.wait_for(
      run_changed(member.pass.run_name),
      1s,
      () => shared_state.read(Shared, state => state.is_due(member.pass)),
    )

    match waited {
      :condition_met => return
      :peer_closed => fail listener.EndReason.closed
      :timed_out if listener.is_draining() => fail listener.EndReason.draining
      :timed_out => wire.read_ahead(edit connection)
    }
  }
}
