// Ties a connection to the model that it acts for. A connection with no model has no Member.
import shared_state
import tasks
import server/listener
import ./state { Pass, Shared, model_resumed }

// The model leaves its run however the connection ends.
pub unique type Member { pub readonly pass: Pass } cleanup leave(pass)

pub fn Member.new(take pass: Pass) -> Member { Member { pass } }

fn leave(pass: Pass) { shared_state.change(Shared, (state, _) => state.leave(pass)) }

// While a Member exists, only a takeover can make its pass lapse. Each of its connection's waits
// ends when that happens.
pub fn Member.has_lapsed(self) -> Bool {
  not shared_state.read(Shared, state => state.honors(@pass))
}

pub fn check_not_lapsed(member: Member?) {
  if member is some(speaker) and speaker.has_lapsed() { fail listener.EndReason.closed }
}

pub fn wait_until_lapsed(member: Member?) {
  if member is some(speaker) {
    _ = model_resumed(speaker.pass.run_name).wait_until(forever, () => speaker.has_lapsed())
  } else {
    _ = tasks.sleep(forever)
  }
}
