// Stopping the relay.
import server/scenarios { checkpoint, send_sigterm }
import ../main { ask, rhine, with_run }

test "a shutdown doesn't wait for a model that's computing" with scenarios {
  with_run(["m 60 0-1"], () => {
    since = checkpoint()
    send_sigterm()
    expect since.exit_codes() == [0]
    expect checkpoint().at - since.at < 1000
  })
}

test "a shutdown ends a wait" with scenarios {
  with_run(rhine, () => {
    expect ask("fields", "take 0") == ""
    since = checkpoint()
    send_sigterm()
    expect since.exit_codes() == [0]
    expect checkpoint().at - since.at < 2000
  })
}
