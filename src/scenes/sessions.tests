// Signing in, joining, and being dropped.
import server/scenarios { checkpoint, close, kill, start, wait, write_bytes }
import /src/main { with_server }
import ./clients { Client, join, send, sign_in }

with scenarios

// ## Signing in

test "a shard signs in by its token, and gets a new session each time that it joins" {
  with_server(() => {
    sign_in("east")
    first = join("east")
    expect first.to_int() is not none
    expect join("east") != first
  })
}

test "a stranger is turned away before any of its commands run" {
  with_server(() => {
    reply = write_bytes("stranger", each("JOIN\nJOIN\n", "HELLO guess\nJOIN\n"), 1s)
    expect reply.bytes() == "ERR denied\n"
    expect reply.is_closed()
  })
}

test "a guess that's close gets the same answer as any other, and no token is ever logged" {
  with_server(() => {
    since = checkpoint()
    guess = each("east", "east-0123456789abcde", "east-0123456789abcdeF", "east-0123456789abcdef0")
    expect send("stranger", "HELLO {guess}") == "ERR denied"

    sign_in("east")
    expect send("east", "HELLO east-0123456789abcdef") == "ERR malformed"
    expect not since.was_logged("0123456789") and not since.output().contains("0123456789")
  })
}

// ## Sessions

test "a shard can't report in another's session" {
  with_server(() => {
    for shard in ["east", "west"] { sign_in(shard) }
    session = join("east")
    _ = join("west")
    expect send("west", "REPORT {session} 1\nEND") == "ERR session"
  })
}

test "a report from before the shard or the server restarted is refused" {
  with_server(() => {
    sign_in("east")
    session = join("east")
    if each(false, true) {
      kill()
      close("east")
      start(["--listen", "127.0.0.1:8090"])
      sign_in("east")
      expect send("east", "REPORT {session} 1\nWAIT 1 a/1 b/1\nEND") == "ERR session"
    }

    _ = join("east")
    expect send("east", "REPORT {session} 1\nWAIT 1 a/1 b/1\nEND") == "ERR session"
  })
}

// ## Being dropped

test "--timeout sets how long a shard may be silent" {
  with_server(timeout: "2s", () => {
    var east = Client("east")
    wait(1.5s)
    expect east.report("") == "OK"
    wait(2.5s)
    expect east.report("") == "ERR session"
  })
}

test "a shard that stops answering holds up the others only until the timeout" {
  with_server(() => {
    keeps_calling = each(false, true)
    var north = Client("north"), east = Client("east")
    east_waits = "WAIT 1 a/1 b/1\nWAIT 2 b/1 a/1\nWAIT 3 b/1 c/1"
    expect north.report("WAIT 1 c/1 a/1") == "OK"
    expect east.report(east_waits) == "OK"
    expect east.report(east_waits) == "CONFIRM 3 1 2 3\nOK"
    for _ in 0..2 {
      expect east.report(east_waits, ticket: 3) == "OK"
      if keeps_calling { expect north.report("WAIT 1 c/1 a/1") == "CONFIRM 1 1\nOK" }
      wait(4s)
    }

    wait(3s)
    expect east.report(east_waits, ticket: 3).starts_with("ABORT b/1 2 2\n")
    expect north.report("WAIT 1 c/1 a/1", ticket: 1) == "ERR session"
  })
}
