// These tests run the real main on a simulated network and clock.
import server/scenarios { checkpoint, send_sigterm, start, write_bytes }

with scenarios

const tokens =
  "TOKENS=east:east-0123456789abcdef,west:west-0123456789abcdef,north:north-0123456789abcdef"

fn with_server(scenario: fn()) {
  scenarios.run(main, settings: ["--listen", "127.0.0.1:8090", tokens], scenario)
}

// Sends lines on the named connection, which stays open, and returns the reply. That takes 100 ms.
fn send(connection: Str, lines: Str) -> Text {
  write_bytes(connection, "{lines}\n", 1s).bytes().utf8_lossy().trim_end()
}

fn sign_in(shard: Str) {
  expect send(shard, "HELLO {shard}-0123456789abcdef") == "OK {shard}"
}

// Returns the new session.
fn join(shard: Str) -> Text {
  send(shard, "JOIN").strip_prefix("OK ") else panic("the shard couldn't join")
}

test "a shard signs in by its token, and gets a new session each time that it joins" {
  with_server(() => {
    sign_in("east")
    first = join("east")
    expect first.to_int() is not none
    expect join("east") != first
  })
}

test "a stranger is turned away before any of its commands run" {
  with_server(() => {
    reply = write_bytes("stranger", each("JOIN\nJOIN\n", "HELLO guess\nJOIN\n"), 1s)
    expect reply.bytes() == "ERR denied\n"
    expect reply.is_closed()
  })
}

test "a line that isn't a command closes the connection" {
  with_server(() => {
    sign_in("east")
    line = each("", "LEAVE", "JOIN now", "HELLO west-0123456789abcdef", "x".repeat(600))
    reply = write_bytes("east", "{line}\nJOIN\n", 1s)
    expect reply.bytes() == "ERR malformed\n"
    expect reply.is_closed()
  })
}

test "a shard's name has to be one word" {
  scenarios.run(main, autostart: false, settings: ["TOKENS=far east:east-0123456789abcdef"], () => {
    since = checkpoint()
    start(["--listen", "127.0.0.1:8090"])
    expect since.exit_codes() == [2]
  })
}

test "a shutdown doesn't wait for an idle shard" {
  with_server(() => {
    sign_in("east")
    since = checkpoint()
    send_sigterm()
    expect since.exit_codes() == [0]
    expect checkpoint().at - since.at < 1000
  })
}
