// Reads a connection's requests, and sends its replies. A takeover ends any wait here.
import net
import tasks
import server/listener
import ./member { Member, check_not_lapsed, wait_until_lapsed }
import ./memory { Shortage }
import ./protocol { Request, max_line_size }
import ./state { model_resumed }

// How many bytes of later requests the relay takes in, while a connection waits on an earlier one.
const max_read_ahead = max_line_size

// Returns none if the line doesn't begin with a command.
pub fn read_request(edit connection: listener.Connection, member: Member?) -> Request? {
  line = read_line(edit connection, member)
  if line.size <= memory.small_size { return protocol.parse_request(line) }
  request = memory.if_it_lasts(() => protocol.parse_request(line))
  check_not_lapsed(member)  // Other connections may have had a turn meanwhile.
  request
}

// A long line is taken in stages, and skipped if there's no room for the next.
fn read_line(edit connection: listener.Connection, member: Member?) -> List<u8> {
  var size = memory.small_size
  while size < max_line_size {
    return read_line_up_to(edit connection, member, size) catch :too_long {
      size = memory.next_line_stage(size, max_line_size) else {
        tasks.cancel_when(() => connection.skip_line(), () => wait_until_lapsed(member))
        fail Shortage {}
      }

      continue
    }
  }

  read_line_up_to(edit connection, member, max_line_size)
}

fn read_line_up_to(edit connection: listener.Connection, member: Member?, size: Int) -> List<u8> {
  speaker = member else return connection.read_line(size)
  line =
    connection.read_line_or(size, model_resumed(speaker.pass.run_name), () => speaker.has_lapsed())
  check_not_lapsed(member)  // A line that had already arrived is returned even after a takeover.
  line else panic("only a takeover ends the read, and that's final")
}

// A model may send its next report before it reads this reply, so the relay reads while it sends.
// This fails with `:aborted` if the model is taken over while it waits.
pub fn send(edit connection: listener.Connection, member: Member?, reply: Str) {
  tasks.cancel_when(
    () => connection.send_while_reading(reply, max_read_ahead),
    () => wait_until_lapsed(member),
  )
}

// A model's close arrives behind all that it has sent. This fails with `:closed` if it gets there.
pub fn read_ahead(edit connection: listener.Connection) {
  while connection.buffered_size() < max_read_ahead
      and memory.allows_reading_ahead(connection.buffered_size())
      and Net.peek(connection.socket) is :has_input {
    connection.fill_buffer()
  }
}
