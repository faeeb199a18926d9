// Starting and stopping the server. These tests run the real main on a simulated network and clock,
// and so do those in scenes/, which has a file for each subject.
import server/scenarios { checkpoint, send_sigterm, start }
import ./scenes/clients { sign_in }

with scenarios

const tokens =
  "TOKENS=east:east-0123456789abcdef,west:west-0123456789abcdef,north:north-0123456789abcdef"

// Without a timeout, the server uses its default.
pub fn with_server(timeout: Str? = none, scenario: fn()) {
  var settings: List<Str> = ["--listen", "127.0.0.1:8090", tokens]
  if timeout is some(given) { settings.extend(["--timeout", given]) }
  scenarios.run(main, settings: settings, scenario)
}

test "a shard's name has to be one word" {
  scenarios.run(main, autostart: false, settings: ["TOKENS=far east:east-0123456789abcdef"], () => {
    since = checkpoint()
    start(["--listen", "127.0.0.1:8090"])
    expect since.exit_codes() == [2]
  })
}

test "the exit code is 2 for a bad option, and 1 if the port is in use" {
  scenarios.run(main, autostart: false, settings: [tokens], () => {
    since = checkpoint()
    start(["--timeout", "1m"])
    start(["--listen", "127.0.0.1:8090", "--timeout", "0s"])
    scenarios.listen_at("another program", 8090)
    start(["--listen", "127.0.0.1:8090"])
    expect since.exit_codes() == [2, 2, 1]
  })
}

test "a shutdown doesn't wait for an idle shard" {
  with_server(() => {
    sign_in("east")
    since = checkpoint()
    send_sigterm()
    expect since.exit_codes() == [0]
    expect checkpoint().at - since.at < 1000
  })
}
