// Serves one connection from start to end: it answers each request in turn, and then closes.
import net
import shared_state
import tasks
import server/listener
import ./member { Member }
import ./memory { Shortage }
import ./protocol { max_line_size }
import ./refusal { Refusal }
import ./requests
import ./state { Shared }
import ./wire

pub const options: listener.Options = listener.Options {
  shutdown_timeout: 4s,
  read_timeout: 60s,
  files_per_connection: 0,
  memory_per_connection: memory.typical_connection,
  limits: tasks.Limits { cpu: :per_slice(10s), memory: memory.per_connection },
}

pub fn handle_connection(edit connection: listener.Connection) {
  var member: Member? = none
  answer_requests(edit connection, edit member) catch reason {
    if reason is not :aborted {
      see_off(connection.socket, member, has_goodbye: goodbye(reason) is not none)
    }

    fail reason
  }

  see_off(connection.socket, member, has_goodbye: false)
}

// The model leaves its run, but its socket stays open until its system has taken every reply. Ours
// would give up on them a few minutes after a close. Its pass has lapsed by then, and a plain
// `resume` mustn't cost it those replies, so only one with `force` ends the wait.
// A goodbye is written after this returns, so the sending side stays open if there's one.
fn see_off(socket: net.ConnId, take member: Member?, has_goodbye: Bool) {
  pass = copy (member?.pass else return)
  member = none  // This runs its cleanup.
  if not has_goodbye { Net.shutdown(socket) }
  while Net.unacked_bytes(socket) > 0
      and Net.peek(socket) is not :broken
      and not listener.is_draining()
      and not tasks.is_canceled()
      and not shared_state.read(Shared, state => state.was_forced_since(pass)) {
    // Later requests are dropped, since the model may not read until it has sent them all.
    var dropped = List<u8>()
    outcome = tasks.limit_waits(1s, () => Net.read(socket, edit dropped, 64 << 10))
    if outcome is not :ok(_) | :timed_out { _ = tasks.sleep(1s) }
  }
}

fn answer_requests(edit connection: listener.Connection, edit member: Member?) {
  loop {
    connection.mark_idle()  // A shutdown doesn't wait for a connection that is between requests.
    reply = {
      // Anything else closes the connection, since the client may be speaking some other protocol.
      request = wire.read_request(edit connection, member) else {
        refusal = Refusal(:bad_request, "no such command")
        return wire.send(edit connection, member, protocol.refusal_line(refusal))
      }

      requests.carry_out(edit connection, edit member, request)
    } catch failure {
      match failure {
        Refusal(refusal) => protocol.refusal_line(refusal)
        Shortage(_) => protocol.refusal_line(memory.refusal())
        listener.EndReason(reason) => fail reason
      }
    }

    // A model may compute for hours before it sends or reads anything. TCP drops a dead one.
    if member is not none {
      connection.idle_timeout = forever
      connection.write_timeout = forever
    }

    wire.send(edit connection, member, reply)
  }
}

fn goodbye(reason: listener.EndReason) -> Refusal? {
  match reason {
    :full => Refusal(:limit, "the relay has no room for this connection")
    :too_long => Refusal(:limit, "a line can have {max_line_size} bytes at most")
    :draining | :idle | :stopped(_) | :closed | :aborted => none
  }
}

// The listener calls this whenever a connection ends, unless handle_connection returned normally.
pub fn send_goodbye(socket: net.Conn, reason: listener.EndReason) {
  refusal = goodbye(reason) else return
  _ = Net.write(socket, protocol.refusal_line(refusal))
}
