// Lists that haven't changed.
import runtime
import server/scenarios { checkpoint, close, wait, write_bytes }
import /src/main { with_server }
import ./clients { Client, Reporter, join, logged, send, sign_in }
import ./trio { Trio, a_list, b_list, confirm_a_and_b, has_order_for_b, story_of_a }

with scenarios

// ## What SAME does

test "a deadlock is confirmed and broken by SAME alone" {
  with_server(timeout: "1m", () => {
    var east = Client("east"), west = Client("west")
    expect west.report(a_list) == "OK" and east.report(b_list) == "OK"
    expect west.same() == "CONFIRM 1 1\nOK" and east.same() == "CONFIRM 1 1\nOK"
    expect west.same(ticket: 1) == "OK" and east.same(ticket: 1) == "OK"

    order = """
      ABORT a/1 1 2
      BECAUSE a/1 work 0 aborts 0 cost 1 waits for b/1 on west
      BECAUSE b/1 work 5 aborts 0 cost 6 waits for a/1 on east
      OK
      """
    for _ in 0..2 {
      expect west.same(ticket: 1) == order and east.same(ticket: 1) == "OK"
    }

    expect story_of_a() == ["the victim is a/1"]
    expect west.report("", ticket: 1) == "OK" and west.same(ticket: 1) == "OK"
  })
}

test "SAME keeps a shard and its protections for longer than the timeout" {
  with_server(timeout: "2s", () => {
    var north = Reporter { client: Client("north"), list: "PROTECT a/1", uses_same: true }
    began = checkpoint().at
    while checkpoint().at - began < 5_000 { north.call() }

    var shards = Trio {
      west: Reporter { client: Client("west"), list: a_list, uses_same: true },
      east: Reporter { client: Client("east"), list: b_list, uses_same: true },
      north,
    }

    expect shards.run_until(2s, has_order_for_b)
  })
}

test "a shard whose SAME never quotes its ticket is dropped" {
  with_server(timeout: "2s", () => {
    var east = Client("east")
    var west = Reporter { client: Client("west"), list: a_list, uses_same: true }
    began = checkpoint().at
    expect east.report(b_list) == "OK"
    west.call()
    while logged(["east has stopped answering"]).is_empty() {
      expect checkpoint().at - began < 4_000
      reply = east.same()
      was_dropped = not logged(["east has stopped answering"]).is_empty()
      expect reply == "CONFIRM 1 1\nOK" or (was_dropped and reply == "ERR session")
      west.call()
    }

    expect east.same() == "ERR session"
    for _ in 0..5 { west.call() }
    expect west.victims.is_empty()
  })
}

test "a full server takes SAME, but not for a refusal that it had no room for" {
  with_server(() => {
    var (_, west) = confirm_a_and_b()
    runtime.simulate_memory_shortage(true)
    expect west.same(ticket: 1).starts_with("ABORT a/1 1 2\n")
    expect west.report("{a_list}\nPROTECT a/1", ticket: 1) == "ERR busy"
    runtime.simulate_memory_shortage(false)

    close("west")
    sign_in("west")
    expect west.same(ticket: 1) == "ERR resend"
    expect west.report(a_list, ticket: 1).starts_with("ABORT a/1 1 2\n")  // The order stood.
  })
}

// ## When it's refused

test "SAME needs a list from its own session, and its refusals aren't logged" {
  with_server(timeout: "1m", () => {
    sign_in("east")
    first = join("east")
    log = logged([])
    expect send("east", "SAME {first} 1") == "ERR resend"
    expect send("east", "REPORT {first} 2\nEND") == "OK"
    expect send("east", "SAME {first} 3") == "OK"

    second = join("east")
    expect send("east", "SAME {first} 4") == "ERR session"
    expect send("east", "SAME {second} 1 1") == "ERR ticket"
    expect send("east", "SAME {second} 1") == "ERR resend"
    expect logged([]) == log
  })
}

test "SAME is numbered with the reports, on any connection, and a bad one closes its connection" {
  with_server(timeout: "1m", () => {
    sign_in("east")
    session = join("east")
    expect send("east", "REPORT {session} 1\nEND") == "OK"
    expect send("east", "SAME {session} 2") == "OK"
    expect send("east", "SAME {session} 2") == "ERR late"
    expect send("east", "REPORT {session} 2\nEND") == "ERR late"
    expect send("east", "SAME {session} 3 1") == "ERR ticket"

    expect send("spare", "HELLO east-0123456789abcdef") == "OK east"
    expect send("spare", "SAME {session} 3 0") == "OK"
    rest = each("", " x", " 4 0 0", " -4", " 4 x", " 9223372036854775808")
    reply = write_bytes("spare", "SAME {session}{rest}\n", 1s)
    expect reply.bytes() == "ERR malformed\n" and reply.is_closed()
  })
}

test "nobody can send SAME for another shard" {
  with_server(() => {
    var east = Client("east"), west = Client("west")
    expect east.report("") == "OK" and west.report("") == "OK"
    expect send("west", "SAME {east.session} 2") == "ERR session"
    expect send("stranger", "SAME {east.session} 2") == "ERR denied"
    expect east.same() == "OK"
  })
}

test "SAME doesn't confirm a wait whose end was in a report that never arrived" {
  with_server(() => {
    var east = Client("east"), west = Client("west")
    expect west.report(a_list) == "OK" and east.report(b_list) == "OK"
    expect west.same() == "CONFIRM 1 1\nOK" and west.same(ticket: 1) == "OK"
    expect east.same() == "CONFIRM 1 1\nOK"

    east.number += 1  // This list was empty, and is lost.
    for _ in 0..3 {
      expect east.same(ticket: 1) == "ERR resend" and west.same(ticket: 1) == "OK"
    }

    expect east.report("", ticket: 1) == "OK" and east.same(ticket: 1) == "OK"
    expect west.same(ticket: 1) == "OK" and logged(["victim"]).is_empty()
  })
}

test "a refused SAME doesn't keep its shard from being dropped" {
  with_server(timeout: "2s", () => {
    var east = Client("east")
    expect east.report("") == "OK"
    wait(1.5s)
    (heading, refusal) = each(("1", "late"), ("2 1", "ticket"), ("3", "resend"))
    expect send("east", "SAME {east.session} {heading}") == "ERR {refusal}"
    wait(1s)
    expect east.same() == "ERR session"
  })
}
