// The calls that are refused, and what the log says about them.
import random
import runtime
import server/scenarios { checkpoint, close, wait, write_bytes }
import /src/main { with_server }
import ./clients { Client, join, logged, send, sign_in }

with scenarios

// ## Reports that come late, or break the rules

test "a late report is refused, even on another connection, and the next one is accepted" {
  with_server(() => {
    sign_in("east")
    session = join("east")
    expect send("east", "REPORT {session} 2\nEND") == "OK"

    expect send("spare", "HELLO east-0123456789abcdef") == "OK east"
    expect send("spare", "REPORT {session} 1\nWAIT 1 a/1 b/1\nEND") == "ERR late"
    expect send("spare", "REPORT {session} 3\nWAIT 2 a/1 b/1\nWORK a/1 5\nEND") == "OK"
  })
}

test "a late report doesn't complete a cycle" {
  with_server(() => {
    var east = Client("east"), west = Client("west")
    east.number = 1
    expect east.report("") == "OK"
    expect send("east", "REPORT {east.session} 1\nWAIT 1 a/1 b/1\nEND") == "ERR late"
    for _ in 0..3 { expect west.report("WAIT 1 b/1 a/1") == "OK" }
  })
}

test "a report that's late, quotes an unsent ticket or reuses an id changes nothing" {
  with_server(timeout: "1m", () => {
    session = Client("east").session
    log = logged([])
    expect send("east", "REPORT {session} 1\nWAIT 1 a/1 b/1\nEND") == "OK"
    expect send("east", "REPORT {session} 2\nEND") == "OK"
    expect send("east", "REPORT {session} 2 1\nWAIT 1 a/1 b/1\nEND") == "ERR late"
    expect send("east", "REPORT {session} 3 1\nWAIT 1 a/1 b/1\nEND") == "ERR ticket"
    expect send("east", "REPORT {session} 3\nWAIT 1 a/1 b/1\nEND") == "ERR reused"
    expect send("east", "SAME {session} 3") == "OK"
    expect logged([]) == log
  })
}

test "a wait is the same wait whatever its line endings, spaces and leading zeros" {
  with_server(timeout: "1m", () => {
    session = Client("east").session
    expect send("east", "REPORT  {session}  01\r\n WAIT 007 a/01 b/1 \r\nEND\r") == "OK"
    expect send("east", "REPORT {session} 2\nWAIT 7 a/1 b/1\nEND") == "OK"
    expect send("east", "REPORT {session} 3\nWAIT 7 a/2 b/1\nEND") == "ERR reused"
  })
}

test "a report that's cut off counts for nothing" {
  with_server(() => {
    sign_in("east")
    session = join("east")
    expect send("east", "REPORT {session} 1\nWAIT 1 a/1 b/1") == ""
    close("east")
    sign_in("east")
    expect send("east", "REPORT {session} 1\nEND") == "OK"
  })
}

// ## Refusals that close the connection

test "a line that isn't a command closes the connection" {
  with_server(() => {
    sign_in("east")
    line = each("", "LEAVE", "JOIN now", "HELLO west-0123456789abcdef", "x".repeat(600))
    reply = write_bytes("east", "{line}\nJOIN\n", 1s)
    expect reply.bytes() == "ERR malformed\n"
    expect reply.is_closed()
  })
}

test "a report that protects a transaction twice is malformed" {
  with_server(() => {
    var north = Client("north")
    expect north.report("PROTECT a/1\nPROTECT a/2") == "OK"
    expect north.report("PROTECT a/1\nPROTECT a/1") == "ERR malformed"
  })
}

test "protections count as lines when memory is short" {
  with_server(() => {
    var north = Client("north")
    expect north.report("PROTECT a/1") == "OK"
    runtime.simulate_memory_shortage(true)
    expect north.report("PROTECT b/1") == "OK"
    expect north.report("PROTECT a/1\nPROTECT b/1") == "ERR busy"
    runtime.simulate_memory_shortage(false)
  })
}

// ## The log

// Signs in on a new connection, and sends a report with one wait too many.
fn send_too_much(shard: Str) {
  var client = Client(shard)
  waits = List.filled_by(100_001, n => "WAIT {n + 1} a/1 b/1")
  expect client.report(waits.join("\n")) == "ERR too_large"
  close(shard)
}

fn send_to_full_server(shard: Str, session: Str) {
  runtime.simulate_memory_shortage(true)
  expect send(shard, "REPORT {session} 1\nWAIT 1 a/1 b/1\nEND") == "ERR busy"
  runtime.simulate_memory_shortage(false)
  close(shard)
}

// Makes a call that ends the connection, and returns the reason that the shard is given.
fn send_refused_call(shard: Str, session: Str, edit rng: random.Rng) -> Text {
  if rng.below(3) == 0 {
    send_to_full_server(shard, session)
    return "busy"
  }

  token = "{shard}-0123456789abcdef"
  bad_lines: List<Text> = [
    "",
    token,
    token.repeat(50),
    "HELLO {token}",
    "JOIN {token}",
    "REPORT {session} {token}",
    "SAME {session} {token}",
    "WAIT 1 {token} b/1",
    "WORK a/1 {token}",
    "PROTECT {token}/1\nPROTECT {token}/1",
  ]

  heading = if rng.below(2) == 0 { "REPORT {session} 1\n" } else { "" }
  expect send(shard, heading + bad_lines[rng.below(bad_lines.size)]) == "ERR malformed"
  close(shard)
  "malformed"
}

test "the log names each shard whose report is too large, but not each time" {
  set_time_limit(120s)
  with_server(timeout: "1m", () => {
    for shard in ["east", "east", "east", "west"] { send_too_much(shard) }
    expect logged(["east", "too_large"]).size == 1
    expect logged(["west", "too_large"]).size == 1
  })
}

test "a shard that's refused for both reasons still gets one line per timeout" {
  with_server(timeout: "1m", () => {
    send_too_much("east")
    send_to_full_server("east", Client("east").session)
    expect logged(["refused"]) == ["a report from shard east was refused as too_large"]
  })
}

test "the log says that a shard's reports are malformed, but never what they said" {
  with_server(timeout: "2s", () => {
    var east = Client("east")
    began = checkpoint().at
    while checkpoint().at - began < 3_000 {
      expect east.report("WAIT 1 job@7/1 b/1") == "ERR malformed"
      close("east")
      sign_in("east")
    }

    refused = "a report from shard east was refused as malformed"
    dropped = "shard east has stopped answering, so its waits are dropped"
    expect logged(["east"]) == [refused, dropped, refused]
    expect logged(["job@7"]).is_empty()

    var west = Client("west")
    expect west.report("x".repeat(1_000)) == "ERR malformed"
    expect logged(["west"]) == ["a report from shard west was refused as malformed"]

    log = logged([])
    expect send("stranger", "x".repeat(1_000)) == "ERR malformed"
    expect logged([]) == log
  })
}

test "however shards come and go, each one's refusals are logged once per timeout" {
  with_server(timeout: "2s", () => {
    var rng = random.new(each(0..12)), logged_at = Map<Text, Int>(), expected = List<Text>()
    for _ in 0..60 {
      shard = if rng.below(2) == 0 { "east" } else { "west" }
      wait(100ms * rng.below(15))
      sign_in(shard)
      session = if rng.below(2) == 0 { join(shard) } else { "1" }
      expect send(shard, "REPORT 1 1\nEND") == "ERR session"  // This kind isn't logged.

      // A call takes a little while to arrive, so the exact moment is in refusal_log.tests.
      if logged_at.get(shard) is some(last) and (checkpoint().at - last - 2_000).abs() < 100 {
        wait(200ms)
      }

      now = checkpoint().at
      reason = send_refused_call(shard, session, edit rng)
      if not (logged_at.get(shard) is some(last) and now - last < 2_000) {
        logged_at[shard] = now
        expected.push("a report from shard {shard} was refused as {reason}")
      }

      expect logged(["refused"]) == expected
    }

    expect logged(["0123456789abcdef"]).is_empty()
  })
}
