// Handles one connection: it reads each request, carries it out, and sends the reply.
import net
import shared_state
import tasks
import server/listener
import ./member { Member, check_not_lapsed, wait_until_lapsed }
import ./memory { Shortage }
import ./model { Model }
import ./move { Move }
import ./protocol { Request, max_line_size }
import ./refusal { Refusal }
import ./state { Pass, Shared, model_resumed, run_changed }

pub const options: listener.Options = listener.Options {
  shutdown_timeout: 4s,
  read_timeout: 60s,
  files_per_connection: 0,
  memory_per_connection: 1 << 20,
  limits: tasks.Limits { cpu: :per_slice(10s), memory: memory.per_connection },
}

// How many bytes of later requests the relay takes in, while a connection waits on an earlier one.
const max_read_ahead = max_line_size

pub fn handle_connection(edit connection: listener.Connection) {
  var member: Member? = none
  answer_requests(edit connection, edit member) catch reason {
    if reason is not :aborted {
      see_off(connection.socket, member, has_goodbye: goodbye(reason) is not none)
    }

    fail reason
  }

  see_off(connection.socket, member, has_goodbye: false)
}

// The model leaves its run, but its socket stays open until its system has taken every reply. Ours
// would give up on them a few minutes after a close. Its pass has lapsed by then, and a plain
// `resume` mustn't cost it those replies, so only one with `force` ends the wait.
// A goodbye is written after this returns, so the sending side stays open if there's one.
fn see_off(socket: net.ConnId, take member: Member?, has_goodbye: Bool) {
  pass = copy (member?.pass else return)
  member = none  // This runs its cleanup.
  if not has_goodbye { Net.shutdown(socket) }
  while Net.unacked_bytes(socket) > 0
      and Net.peek(socket) is not :broken
      and not listener.is_draining()
      and not tasks.is_canceled()
      and not shared_state.read(Shared, state => state.was_forced_since(pass)) {
    // Later requests are dropped, since the model may not read until it has sent them all.
    var dropped = List<u8>()
    outcome = tasks.limit_waits(1s, () => Net.read(socket, edit dropped, 64 << 10))
    if outcome is not :ok(_) | :timed_out { _ = tasks.sleep(1s) }
  }
}

fn answer_requests(edit connection: listener.Connection, edit member: Member?) {
  loop {
    connection.mark_idle()  // A shutdown doesn't wait for a connection that is between requests.
    reply = {
      // Anything else closes the connection, since the client may be speaking some other protocol.
      request = read_request(edit connection, member) else {
        refusal = Refusal(:bad_request, "no such command")
        return send(edit connection, member, protocol.refusal_line(refusal))
      }

      answer(edit connection, edit member, request)
    } catch failure {
      match failure {
        Refusal(refusal) => protocol.refusal_line(refusal)
        Shortage(_) => protocol.refusal_line(short_of_memory())
        listener.EndReason(reason) => fail reason
      }
    }

    // A model may compute for hours before it sends or reads anything. TCP drops a dead one.
    if member is not none {
      connection.idle_timeout = forever
      connection.write_timeout = forever
    }

    send(edit connection, member, reply)
  }
}

// Returns none if the line doesn't begin with a command.
fn read_request(edit connection: listener.Connection, member: Member?) -> Request? {
  line = read_line(edit connection, member)
  if line.size <= memory.small_size { return protocol.parse_request(line) }
  request = memory.if_it_lasts(() => protocol.parse_request(line))
  check_not_lapsed(member)  // Other connections may have had a turn meanwhile.
  request
}

// A long line is taken in stages, and skipped if there's no room for the next.
fn read_line(edit connection: listener.Connection, member: Member?) -> List<u8> {
  var size = memory.small_size
  while size < max_line_size {
    return read_line_up_to(edit connection, member, size) catch :too_long {
      size = min(size + size / 4, max_line_size)
      if memory.fits_buffer(size) { continue }
      tasks.cancel_when(() => connection.skip_line(), () => wait_until_lapsed(member))
      fail Shortage {}
    }
  }

  read_line_up_to(edit connection, member, max_line_size)
}

fn read_line_up_to(edit connection: listener.Connection, member: Member?, size: Int) -> List<u8> {
  speaker = member else return connection.read_line(size)
  line =
    connection.read_line_or(size, model_resumed(speaker.pass.run_name), () => speaker.has_lapsed())
  check_not_lapsed(member)  // A line that had already arrived is returned even after a takeover.
  line else panic("only a takeover ends the read, and that's final")
}

// A model may send its next report before it reads this reply, so the relay reads while it sends.
// This fails with `:aborted` if the model is taken over while it waits.
fn send(edit connection: listener.Connection, member: Member?, reply: Str) {
  tasks.cancel_when(
    () => connection.send_while_reading(reply, max_read_ahead),
    () => wait_until_lapsed(member),
  )
}

fn answer(edit connection: listener.Connection, edit member: Member?, request: Request) -> Text {
  match request {
    :join(run_name, model) => {
      check_no_model(member)
      member = join(run_name, model)
      protocol.joined_line()
    }
    :resume(run_name, model_name, is_forced) => {
      check_no_model(member)
      (pass, progress) = shared_state.change(
        Shared,
        (state, tx) => state.resume(edit tx, run_name, model_name, is_forced),
      )
      member = Member(pass)
      protocol.resumed_line(progress)
    }
    :move(move) => {
      if member is some(mover) { return make_move(edit connection, mover, move) }
      fail Refusal(:bad_request, "join a run first")
    }
    :status(run_name) =>
      protocol.listing(shared_state.read(Shared, state => state.status(run_name)))
    :drop(run_name) =>
      protocol.listing(shared_state.change(Shared, (state, tx) => state.drop(edit tx, run_name)))
  }
}

fn check_no_model(member: Member?) {
  if member is not none {
    fail Refusal(:bad_request, "this connection already has a model")
  }
}

fn join(run_name: Str, model: Model) -> Member {
  pass = memory.if_it_lasts(() => {
    if not memory.allows(:booking) { fail Shortage {} }
    shared_state.change(Shared, (state, tx) => state.join(edit tx, run_name, model))
  })

  Member(pass)
}

// Returns the reply, after holding the model back for as long as it has to.
fn make_move(edit connection: listener.Connection, member: Member, move: Move) -> Text {
  loop {
    if memory.if_it_lasts(() => attempt(member.pass, move)) is some(reply) { return reply }
    hold_back(edit connection, member)
  }
}

// Returns the reply, or none if the model is held back.
fn attempt(pass: Pass, move: Move) -> Text? {
  if shared_state.read(Shared, state => state.growth(pass, move)) is some(growth)
      and not memory.allows(growth) {
    fail Shortage {}
  }

  // The reply is written inside the change, so no move is made whose reply there's no room for.
  room = memory.room()
  shared_state.change(Shared, (state, tx) => {
    outcome = state.attempt(edit tx, pass, move) else fail listener.EndReason.closed
    reply = protocol.outcome_line(outcome) else return none
    if reply.size > room { fail Shortage {} }
    reply
  })
}

fn hold_back(edit connection: listener.Connection, member: Member) {
  loop {
    // Nothing wakes this wait for a shutdown or for a partner's absence, so it looks every second.
    waited = connection.wait_for(
      run_changed(member.pass.run_name),
      1s,
      () => shared_state.read(Shared, state => state.is_due(member.pass)),
    )

    match waited {
      :condition_met => return
      :peer_closed => fail listener.EndReason.closed
      :timed_out if listener.is_draining() => fail listener.EndReason.draining
      :timed_out => read_ahead(edit connection)
    }
  }
}

// A model's close arrives behind all that it has sent. This fails with `:closed` if it gets there.
fn read_ahead(edit connection: listener.Connection) {
  while connection.buffered_size() < max_read_ahead
      and memory.allows_reading_ahead(connection.buffered_size())
      and Net.peek(connection.socket) is :has_input {
    connection.fill_buffer()
  }
}

fn short_of_memory() -> Refusal {
  run_to_drop = shared_state.read(Shared, state => state.longest_left())
  advice = if run_to_drop is some(run_name) { ", try: drop {run_name}" } else { "" }
  Refusal(:limit, "the relay is short of memory{advice}")
}

pub fn forget_old_runs() {
  while tasks.sleep(1m) is :woke {
    tasks.isolated(
      () => shared_state.change(Shared, (state, tx) => state.forget_old_runs(edit tx))
    ) catch why {
      Log.line("couldn't forget old runs: {why}")
    }
  }
}

fn goodbye(reason: listener.EndReason) -> Refusal? {
  match reason {
    :full => Refusal(:limit, "the relay has no room for this connection")
    :too_long => Refusal(:limit, "a line can have {max_line_size} bytes at most")
    :draining | :idle | :stopped(_) | :closed | :aborted => none
  }
}

// The listener calls this whenever a connection ends, unless handle_connection returned normally.
pub fn send_goodbye(socket: net.Conn, reason: listener.EndReason) {
  refusal = goodbye(reason) else return
  _ = Net.write(socket, protocol.refusal_line(refusal))
}
