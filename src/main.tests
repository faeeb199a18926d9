// These tests run the real main on a simulated network and clock.
import random
import runtime
import tasks
import server/scenarios {
  checkpoint, Checkpoint, close, kill, send_sigterm, start, wait, write_bytes,
}

with scenarios

const tokens =
  "TOKENS=east:east-0123456789abcdef,west:west-0123456789abcdef,north:north-0123456789abcdef"

// Without a timeout, the server uses its default.
fn with_server(timeout: Str? = none, scenario: fn()) {
  var settings: List<Str> = ["--listen", "127.0.0.1:8090", tokens]
  if timeout is some(given) { settings.extend(["--timeout", given]) }
  scenarios.run(main, settings: settings, scenario)
}

// The lines of the log that have all of these words.
fn logged(words: [Str]) -> List<Text> {
  Checkpoint {}.log_lines().filter(line => words.all(word => line.contains(word)))
}

// Sends lines on the named connection, which stays open, and returns the reply. That takes 100 ms.
fn send(connection: Str, lines: Str) -> Text {
  write_bytes(connection, "{lines}\n", 1s).bytes().utf8_lossy().trim_end()
}

fn sign_in(shard: Str) {
  expect send(shard, "HELLO {shard}-0123456789abcdef") == "OK {shard}"
}

// Returns the new session.
fn join(shard: Str) -> Text {
  send(shard, "JOIN").strip_prefix("OK ") else panic("the shard couldn't join")
}

// A shard's end of the protocol.
type Client { name: Text, session: Text, number: Int = 0 }

fn Client.new(name: Str) -> Client {
  sign_in(name)
  Client { name, session: join(name) }
}

fn Client.report(edit self, lines: Str, ticket: Int = 0) -> Text {
  @number += 1
  send(@name, "REPORT {@session} {@number} {ticket}\n{lines}\nEND".replace("\n\n", "\n"))
}

fn Client.same(edit self, ticket: Int = 0) -> Text {
  @number += 1
  send(@name, "SAME {@session} {@number} {ticket}")
}

test "the shards of a cycle are asked about its waits on their next call, and no others are" {
  with_server(() => {
    var east = Client("east"), west = Client("west"), north = Client("north")
    expect east.report("WAIT 1 x/1 a/1\nWAIT 2 a/1 b/1") == "OK"
    expect north.report("WAIT 1 y/1 b/1") == "OK"
    expect west.report("WAIT 5 b/1 a/1") == "OK"

    expect east.report("WAIT 1 x/1 a/1\nWAIT 2 a/1 b/1") == "CONFIRM 1 2\nOK"
    expect west.report("WAIT 5 b/1 a/1") == "CONFIRM 1 5\nOK"
    expect north.report("WAIT 1 y/1 b/1") == "OK"
    expect north.report("WAIT 1 y/1 b/1", ticket: 1) == "ERR ticket"
  })
}

const east_list = "WAIT 1 pay/1 ship/2\nWAIT 2 audit/1 pay/1\nWORK pay/1 30\nWORK ship/2 4"
const west_list = "WAIT 1 ship/2 pay/1\nWORK pay/1 10\nWORK ship/2 5"

test "a confirmed cycle's victim is named and explained, until its wait is gone" {
  with_server(() => {
    since = checkpoint()
    var east = Client("east"), west = Client("west")
    expect east.report(east_list) == "OK"
    expect west.report(west_list) == "OK"
    expect east.report(east_list) == "CONFIRM 1 1\nOK"
    expect east.report(east_list, ticket: 1) == "OK"
    expect west.report(west_list) == "CONFIRM 1 1\nOK"
    expect west.report(west_list, ticket: 1) == "OK"

    order = """
      ABORT ship/2 1 2
      BECAUSE ship/2 work 9 aborts 1 cost 40 waits for pay/1 on west
      BECAUSE pay/1 work 40 aborts 0 cost 41 waits for ship/2 on east
      OK
      """
    for _ in 0..2 { expect west.report(west_list, ticket: 1) == order }
    expect east.report(east_list, ticket: 1) == "OK"
    expect west.report("", ticket: 1) == "OK"
    expect since.was_logged("the victim is ship/2")
  })
}

test "a transaction that waits for itself is a victim, and a reply's request comes before orders" {
  with_server(timeout: "1m", () => {
    var east = Client("east")
    expect east.report("WAIT 1 a/1 a/1") == "OK"
    expect east.same() == "CONFIRM 1 1\nOK"
    expect east.same(ticket: 1) == "OK"

    order = """
      ABORT a/1 1 1
      BECAUSE a/1 work 0 aborts 0 cost 1 waits for a/1 on east
      OK
      """
    expect east.report("WAIT 1 a/1 a/1\nWAIT 2 b/1 b/1", ticket: 1) == order
    expect east.same(ticket: 1) == "CONFIRM 2 2\n{order}"
  })
}

test "a queue behind a deadlock doesn't keep it from being broken" {
  with_server(() => {
    var east = Client("east"), west = Client("west")
    var lines: List<Text> = ["WAIT 1 a/1 b/1", "WORK a/1 1", "WORK b/1 5"]
    for n in 1..=141 {
      lines.push("WAIT {lines.size} q{n}/1 b/1")
      for ahead in 1..n { lines.push("WAIT {lines.size} q{n}/1 q{ahead}/1") }
    }

    queue = lines.join("\n")
    expect east.report(queue) == "OK"
    expect west.report("WAIT 1 b/1 a/1") == "OK"
    expect east.report(queue) == "CONFIRM 1 1\nOK"
    expect east.report(queue, ticket: 1) == "OK"
    expect west.report("WAIT 1 b/1 a/1") == "CONFIRM 1 1\nOK"
    expect west.report("WAIT 1 b/1 a/1", ticket: 1) == "OK"

    order = """
      ABORT a/1 1 2
      BECAUSE a/1 work 1 aborts 0 cost 2 waits for b/1 on east
      BECAUSE b/1 work 5 aborts 0 cost 6 waits for a/1 on west
      OK
      """
    expect east.report(queue, ticket: 1) == order
    expect west.report("WAIT 1 b/1 a/1", ticket: 1) == "OK"
  })
}

test "the log has all of the explanation that the shard gets, even for a long cycle" {
  with_server(() => {
    since = checkpoint()
    var east = Client("east")
    names = List.filled_by(100, n => "{n.zero_pad(64)}/1000000")
    ring = List.filled_by(100, n => "WAIT {n + 1} {names[n]} {names[(n + 1) % 100]}").join("\n")
    for _ in 0..2 { _ = east.report(ring) }
    expect east.report(ring, ticket: 100) == "OK"

    reply = east.report(ring, ticket: 100)
    reasons = reply.lines().filter_map(line => line.strip_prefix("BECAUSE "))
    expect reasons.size == 100
    expect reasons.count(reason => since.was_logged(reason)) == 100
  })
}

test "a shard that calls late isn't told to abort for a cycle that a later victim breaks" {
  with_server(() => {
    var west = Client("west"), east = Client("east"), north = Client("north")
    east_waits = "WAIT 1 b/1 a/1\nWORK b/1 5\nWORK c/1 50"
    expect west.report("WAIT 1 a/1 b/1") == "OK"
    expect east.report(east_waits) == "OK"
    expect west.report("WAIT 1 a/1 b/1") == "CONFIRM 1 1\nOK"
    expect west.report("WAIT 1 a/1 b/1", ticket: 1) == "OK"
    expect east.report(east_waits) == "CONFIRM 1 1\nOK"
    expect east.report(east_waits, ticket: 1) == "OK"

    north_waits = "WAIT 1 b/1 c/1\nWAIT 2 c/1 b/1"
    expect north.report(north_waits) == "OK"
    expect north.report(north_waits) == "CONFIRM 2 1 2\nOK"
    expect north.report(north_waits, ticket: 2) == "OK"
    expect north.report(north_waits, ticket: 2).starts_with("ABORT b/1 1 2\n")
    expect west.report("WAIT 1 a/1 b/1", ticket: 1) == "OK"
  })
}

const a_list = "WAIT 1 a/1 b/1"
const b_list = "WAIT 1 b/1 a/1\nWORK b/1 5"

// Returns east and west, once `a` has been chosen as a victim. West has yet to hear of it.
fn confirm_a_and_b() -> (Client, Client) {
  var east = Client("east"), west = Client("west")
  expect west.report(a_list) == "OK"
  expect east.report(b_list) == "OK"
  expect east.report(b_list) == "CONFIRM 1 1\nOK"
  expect east.report(b_list, ticket: 1) == "OK"
  expect west.report(a_list) == "CONFIRM 1 1\nOK"
  expect west.report(a_list, ticket: 1) == "OK"
  (east, west)
}

test "the log names no victim whose order was withdrawn before any reply had it" {
  with_server(() => {
    var (east, west) = confirm_a_and_b()
    wait(200ms)
    expect east.report("", ticket: 1) == "OK"
    expect west.report(a_list, ticket: 1) == "OK"
    expect logged(["a/1"]).is_empty()
  })
}

test "an order that's never carried out is logged as overdue, once, and is still repeated" {
  with_server(timeout: "2s", () => {
    var (east, west) = confirm_a_and_b()
    began = checkpoint().at
    while checkpoint().at - began < 7_000 {
      expect west.report(a_list, ticket: 1).starts_with("ABORT a/1 1 2\n")
      expect east.report(b_list, ticket: 1) == "OK"
      expect logged(["the victim is a/1"]).size == 1

      // The first call takes a little while to arrive, and rounds are 20 ms apart.
      (elapsed, lines) = (checkpoint().at - began, logged(["overdue", "a/1", "west"]))
      if elapsed <= 2_000 { expect lines.is_empty() }
      if elapsed >= 2_100 { expect lines.size == 1 }
    }
  })
}

test "an order is overdue just if it outlasts the timeout from its first reply, however it ends" {
  with_server(timeout: "2s", () => {
    var (east, west) = confirm_a_and_b()
    wait(each(0s, 1s))  // The time before any reply has the order doesn't count.
    (began, lasts_ms) = (checkpoint().at, each(100, 1_600, 2_200, 5_000))
    while checkpoint().at - began < lasts_ms {
      expect west.report(a_list, ticket: 1).starts_with("ABORT a/1 1 2\n")
      expect east.report(b_list, ticket: 1) == "OK"
    }

    match each("is carried out", "comes apart", "loses its session") {
      "is carried out" => expect west.report("", ticket: 1) == "OK"
      "comes apart" => expect east.report("", ticket: 1) == "OK"
      else => _ = join("west")
    }

    wait(5s)
    line = "the order to abort a/1 is overdue on shard west"
    expect logged(["overdue"]) == if lasts_ms > 2_000 { [line] } else { [] }
  })
}

// Now and then adds a wait to a shard's list, which has two at most, whatever the shard was told.
fn wander(edit shard: Reporter, edit rng: random.Rng) {
  if rng.below(4) > 0 { return }

  var waits = shard.list.lines().map(line => copy line)
  if waits.size == 2 { _ = waits.remove(rng.below(2)) }
  waits.push("WAIT {shard.client.number + 1} t{rng.below(3)}/1 t{rng.below(3)}/1")
  shard.list = waits.join("\n")
}

// The orders in a shard's last reply, each worded as the log should have it.
fn orders_as_logged(shard: Reporter) -> List<Text> {
  var orders = List<Text>()
  for line in shard.orders {
    match line.words().list() {
      ["ABORT", victim, ..] => orders.push("the victim is {victim}:")
      else => orders[orders.size - 1].add(" \"{line.trim_prefix("BECAUSE ")}\"")
    }
  }

  orders
}

test "whatever the traffic, the log explains each order once, when a reply first has it" {
  with_server(timeout: "2s", () => {
    var rng = random.new(each(0..4)), sent = List<Text>()
    var shards = [Reporter { client: Client("east") }, Reporter { client: Client("west") }]
    for _ in 0..300 {
      edit shard = shards[rng.below(2)]
      wander(edit shard, edit rng)
      before = orders_as_logged(shard)
      shard.call()
      sent += orders_as_logged(shard).filter(order => not before.has(order))
      expect logged(["the victim is"]) == sent
    }

    expect sent.size > 10  // So the check wasn't idle.
  })
}

test "shards that report and confirm at the same time get one victim between them" {
  with_server(() => {
    var clients = [Client("east"), Client("west"), Client("north")], orders = List<Text>()
    lists = ["WAIT 1 a/1 b/1", "WAIT 1 b/1 c/1", "WAIT 1 c/1 a/1"]
    simulate(only: [], () => tasks.each(edit clients, (at, client) => {
      expect client.report(lists[at]) == "OK"
      expect client.report(lists[at]) == "CONFIRM 1 1\nOK"
      expect client.report(lists[at], ticket: 1) == "OK"
    }))

    for at in 0..3 {
      orders.push(clients[at].report(lists[at], ticket: 1).lines()[0])
    }

    expect orders == ["OK", "OK", "ABORT c/1 1 3"]
  })
}

test "a shard that stops answering holds up the others only until the timeout" {
  with_server(() => {
    keeps_calling = each(false, true)
    var north = Client("north"), east = Client("east")
    east_waits = "WAIT 1 a/1 b/1\nWAIT 2 b/1 a/1\nWAIT 3 b/1 c/1"
    expect north.report("WAIT 1 c/1 a/1") == "OK"
    expect east.report(east_waits) == "OK"
    expect east.report(east_waits) == "CONFIRM 3 1 2 3\nOK"
    for _ in 0..2 {
      expect east.report(east_waits, ticket: 3) == "OK"
      if keeps_calling { expect north.report("WAIT 1 c/1 a/1") == "CONFIRM 1 1\nOK" }
      wait(4s)
    }

    wait(3s)
    expect east.report(east_waits, ticket: 3).starts_with("ABORT b/1 2 2\n")
    expect north.report("WAIT 1 c/1 a/1", ticket: 1) == "ERR session"
  })
}

test "--timeout sets how long a shard may be silent" {
  with_server(timeout: "2s", () => {
    var east = Client("east")
    wait(1.5s)
    expect east.report("") == "OK"
    wait(2.5s)
    expect east.report("") == "ERR session"
  })
}

// Signs in on a new connection, and sends a report with one wait too many.
fn send_too_much(shard: Str) {
  var client = Client(shard)
  waits = List.filled_by(100_001, n => "WAIT {n + 1} a/1 b/1")
  expect client.report(waits.join("\n")) == "ERR too_large"
  close(shard)
}

fn send_to_full_server(shard: Str, session: Str) {
  runtime.simulate_memory_shortage(true)
  expect send(shard, "REPORT {session} 1\nWAIT 1 a/1 b/1\nEND") == "ERR busy"
  runtime.simulate_memory_shortage(false)
  close(shard)
}

test "the log names each shard whose report is too large, but not each time" {
  set_time_limit(120s)
  with_server(timeout: "1m", () => {
    for shard in ["east", "east", "east", "west"] { send_too_much(shard) }
    expect logged(["east", "too_large"]).size == 1
    expect logged(["west", "too_large"]).size == 1
  })
}

// Makes a call that ends the connection, and returns the reason that the shard is given.
fn send_refused_call(shard: Str, session: Str, edit rng: random.Rng) -> Text {
  if rng.below(3) == 0 {
    send_to_full_server(shard, session)
    return "busy"
  }

  token = "{shard}-0123456789abcdef"
  bad_lines: List<Text> = [
    "",
    token,
    token.repeat(50),
    "HELLO {token}",
    "JOIN {token}",
    "REPORT {session} {token}",
    "SAME {session} {token}",
    "WAIT 1 {token} b/1",
    "WORK a/1 {token}",
    "PROTECT {token}/1\nPROTECT {token}/1",
  ]

  heading = if rng.below(2) == 0 { "REPORT {session} 1\n" } else { "" }
  expect send(shard, heading + bad_lines[rng.below(bad_lines.size)]) == "ERR malformed"
  close(shard)
  "malformed"
}

test "however shards come and go, each one's refusals are logged once per timeout" {
  with_server(timeout: "2s", () => {
    var rng = random.new(each(0..12)), logged_at = Map<Text, Int>(), expected = List<Text>()
    for _ in 0..60 {
      shard = if rng.below(2) == 0 { "east" } else { "west" }
      wait(100ms * rng.below(15))
      sign_in(shard)
      session = if rng.below(2) == 0 { join(shard) } else { "1" }
      expect send(shard, "REPORT 1 1\nEND") == "ERR session"  // This kind isn't logged.

      // A call takes a little while to arrive, so the exact moment is in refusal_log.tests.
      if logged_at.get(shard) is some(last) and (checkpoint().at - last - 2_000).abs() < 100 {
        wait(200ms)
      }

      now = checkpoint().at
      reason = send_refused_call(shard, session, edit rng)
      if not (logged_at.get(shard) is some(last) and now - last < 2_000) {
        logged_at[shard] = now
        expected.push("a report from shard {shard} was refused as {reason}")
      }

      expect logged(["refused"]) == expected
    }

    expect logged(["0123456789abcdef"]).is_empty()
  })
}

test "a shard that's refused for both reasons still gets one line per timeout" {
  with_server(timeout: "1m", () => {
    send_too_much("east")
    send_to_full_server("east", Client("east").session)
    expect logged(["refused"]) == ["a report from shard east was refused as too_large"]
  })
}

test "the log says that a shard's reports are malformed, but never what they said" {
  with_server(timeout: "2s", () => {
    var east = Client("east")
    began = checkpoint().at
    while checkpoint().at - began < 3_000 {
      expect east.report("WAIT 1 job@7/1 b/1") == "ERR malformed"
      close("east")
      sign_in("east")
    }

    refused = "a report from shard east was refused as malformed"
    dropped = "shard east has stopped answering, so its waits are dropped"
    expect logged(["east"]) == [refused, dropped, refused]
    expect logged(["job@7"]).is_empty()

    var west = Client("west")
    expect west.report("x".repeat(1_000)) == "ERR malformed"
    expect logged(["west"]) == ["a report from shard west was refused as malformed"]

    log = logged([])
    expect send("stranger", "x".repeat(1_000)) == "ERR malformed"
    expect logged([]) == log
  })
}

test "a report that protects a transaction twice is malformed" {
  with_server(() => {
    var north = Client("north")
    expect north.report("PROTECT a/1\nPROTECT a/2") == "OK"
    expect north.report("PROTECT a/1\nPROTECT a/1") == "ERR malformed"
  })
}

test "protections count as lines when memory is short" {
  with_server(() => {
    var north = Client("north")
    expect north.report("PROTECT a/1") == "OK"
    runtime.simulate_memory_shortage(true)
    expect north.report("PROTECT b/1") == "OK"
    expect north.report("PROTECT a/1\nPROTECT b/1") == "ERR busy"
    runtime.simulate_memory_shortage(false)
  })
}

test "a late report doesn't complete a cycle" {
  with_server(() => {
    var east = Client("east"), west = Client("west")
    east.number = 1
    expect east.report("") == "OK"
    expect send("east", "REPORT {east.session} 1\nWAIT 1 a/1 b/1\nEND") == "ERR late"
    for _ in 0..3 { expect west.report("WAIT 1 b/1 a/1") == "OK" }
  })
}

test "a shard signs in by its token, and gets a new session each time that it joins" {
  with_server(() => {
    sign_in("east")
    first = join("east")
    expect first.to_int() is not none
    expect join("east") != first
  })
}

test "a stranger is turned away before any of its commands run" {
  with_server(() => {
    reply = write_bytes("stranger", each("JOIN\nJOIN\n", "HELLO guess\nJOIN\n"), 1s)
    expect reply.bytes() == "ERR denied\n"
    expect reply.is_closed()
  })
}

test "a guess that's close gets the same answer as any other, and no token is ever logged" {
  with_server(() => {
    since = checkpoint()
    guess = each("east", "east-0123456789abcde", "east-0123456789abcdeF", "east-0123456789abcdef0")
    expect send("stranger", "HELLO {guess}") == "ERR denied"

    sign_in("east")
    expect send("east", "HELLO east-0123456789abcdef") == "ERR malformed"
    expect not since.was_logged("0123456789") and not since.output().contains("0123456789")
  })
}

test "a line that isn't a command closes the connection" {
  with_server(() => {
    sign_in("east")
    line = each("", "LEAVE", "JOIN now", "HELLO west-0123456789abcdef", "x".repeat(600))
    reply = write_bytes("east", "{line}\nJOIN\n", 1s)
    expect reply.bytes() == "ERR malformed\n"
    expect reply.is_closed()
  })
}

test "a late report is refused, even on another connection, and the next one is accepted" {
  with_server(() => {
    sign_in("east")
    session = join("east")
    expect send("east", "REPORT {session} 2\nEND") == "OK"

    expect send("spare", "HELLO east-0123456789abcdef") == "OK east"
    expect send("spare", "REPORT {session} 1\nWAIT 1 a/1 b/1\nEND") == "ERR late"
    expect send("spare", "REPORT {session} 3\nWAIT 2 a/1 b/1\nWORK a/1 5\nEND") == "OK"
  })
}

test "a report that's late, quotes an unsent ticket or reuses an id changes nothing" {
  with_server(timeout: "1m", () => {
    session = Client("east").session
    log = logged([])
    expect send("east", "REPORT {session} 1\nWAIT 1 a/1 b/1\nEND") == "OK"
    expect send("east", "REPORT {session} 2\nEND") == "OK"
    expect send("east", "REPORT {session} 2 1\nWAIT 1 a/1 b/1\nEND") == "ERR late"
    expect send("east", "REPORT {session} 3 1\nWAIT 1 a/1 b/1\nEND") == "ERR ticket"
    expect send("east", "REPORT {session} 3\nWAIT 1 a/1 b/1\nEND") == "ERR reused"
    expect send("east", "SAME {session} 3") == "OK"
    expect logged([]) == log
  })
}

test "a wait is the same wait whatever its line endings, spaces and leading zeros" {
  with_server(timeout: "1m", () => {
    session = Client("east").session
    expect send("east", "REPORT  {session}  01\r\n WAIT 007 a/01 b/1 \r\nEND\r") == "OK"
    expect send("east", "REPORT {session} 2\nWAIT 7 a/1 b/1\nEND") == "OK"
    expect send("east", "REPORT {session} 3\nWAIT 7 a/2 b/1\nEND") == "ERR reused"
  })
}

test "a report from before the shard or the server restarted is refused" {
  with_server(() => {
    sign_in("east")
    session = join("east")
    if each(false, true) {
      kill()
      close("east")
      start(["--listen", "127.0.0.1:8090"])
      sign_in("east")
      expect send("east", "REPORT {session} 1\nWAIT 1 a/1 b/1\nEND") == "ERR session"
    }

    _ = join("east")
    expect send("east", "REPORT {session} 1\nWAIT 1 a/1 b/1\nEND") == "ERR session"
  })
}

test "a shard can't report in another's session" {
  with_server(() => {
    for shard in ["east", "west"] { sign_in(shard) }
    session = join("east")
    _ = join("west")
    expect send("west", "REPORT {session} 1\nEND") == "ERR session"
  })
}

test "a report that's cut off counts for nothing" {
  with_server(() => {
    sign_in("east")
    session = join("east")
    expect send("east", "REPORT {session} 1\nWAIT 1 a/1 b/1") == ""
    close("east")
    sign_in("east")
    expect send("east", "REPORT {session} 1\nEND") == "OK"
  })
}

test "a shard's name has to be one word" {
  scenarios.run(main, autostart: false, settings: ["TOKENS=far east:east-0123456789abcdef"], () => {
    since = checkpoint()
    start(["--listen", "127.0.0.1:8090"])
    expect since.exit_codes() == [2]
  })
}

test "the exit code is 2 for a bad option, and 1 if the port is in use" {
  scenarios.run(main, autostart: false, settings: [tokens], () => {
    since = checkpoint()
    start(["--timeout", "1m"])
    start(["--listen", "127.0.0.1:8090", "--timeout", "0s"])
    scenarios.listen_at("another program", 8090)
    start(["--listen", "127.0.0.1:8090"])
    expect since.exit_codes() == [2, 2, 1]
  })
}

test "a shutdown doesn't wait for an idle shard" {
  with_server(() => {
    sign_in("east")
    since = checkpoint()
    send_sigterm()
    expect since.exit_codes() == [0]
    expect checkpoint().at - since.at < 1000
  })
}

// ## Transactions that can't be aborted

// A shard that quotes each ticket that it gets, and carries out no order.
type Reporter {
  client: Client,
  list: Text = "",
  ticket: Int = 0,
  orders: List<Text> = [],   // The ABORT and BECAUSE lines of its last reply.
  victims: List<Text> = [],  // All that it has been told of.
  uses_same: Bool = false,
  last_list: Text? = none,
  is_quiet: Bool = false,  // Whether a Trio leaves it out.
}

fn Reporter.call(edit self) {
  is_same = @uses_same and @last_list == @list
  reply = if is_same { @client.same(@ticket) } else { @client.report(@list, @ticket) }
  @last_list = @list
  @orders.clear()
  for line in reply.lines() {
    match line.words().list() {
      ["CONFIRM", ticket, ..] => @ticket = ticket.to_int() else panic("it's a number")
      ["ABORT", victim, ..] => {
        @victims.push_unique(victim)
        @orders.push(line)
      }
      ["BECAUSE", ..] => @orders.push(line)
      else => expect line == "OK"
    }
  }
}

type Trio { west: Reporter, east: Reporter, north: Reporter }

// `a` and `b` wait for each other, and `a` is cheaper. Each test runs twice, since it must
// make no difference whether the shards send SAME for a list that hasn't changed.
fn Trio.new() -> Trio {
  uses_same = each(false, true)
  Trio {
    west: Reporter { client: Client("west"), list: a_list, uses_same },
    east: Reporter { client: Client("east"), list: b_list, uses_same },
    north: Reporter { client: Client("north"), uses_same },
  }
}

// Has all three report at the same time, every 100 ms. Returns whether they were done in time.
fn Trio.run_until(edit self, limit: Duration, is_done: fn(Trio) -> Bool) -> Bool {
  began = checkpoint().at
  while checkpoint().at - began < limit.ms() {
    if is_done(self) { return true }
    var callers = [@west, @east, @north]
    tasks.each(edit callers, (_, caller) => if not caller.is_quiet { caller.call() })
    self = Trio { west: callers[0], east: callers[1], north: callers[2] }
  }

  false
}

fn Trio.run_for(edit self, time: Duration) { _ = @run_until(time, _ => false) }

fn Trio.victims(self) -> List<Text> { @west.victims + @east.victims + @north.victims }

const order_for_b: List<Text> = [
  "ABORT b/1 1 2",
  "BECAUSE b/1 work 5 aborts 0 cost 6 waits for a/1 on east",
  "BECAUSE a/1 work 0 aborts 0 cost 1 waits for b/1 on west protected",
]

fn has_any_order(shards: Trio) -> Bool {
  not (shards.west.orders + shards.east.orders + shards.north.orders).is_empty()
}

fn has_order_for_a(shards: Trio) -> Bool { shards.west.orders.has("ABORT a/1 1 2") }
fn has_order_for_b(shards: Trio) -> Bool { shards.east.orders == order_for_b }

test "the largest costs are exact, so one unit of work decides" {
  with_server(timeout: "1m", () => {
    var shards = Trio()
    shards.west.list = """
      WAIT 1 a/1000000 b/1000000
      WORK a/1000000 1000000000000
      WORK b/1000000 1000000000000
      """
    shards.east.list = """
      WAIT 1 b/1000000 a/1000000
      WORK a/1000000 999999999999
      WORK b/1000000 1000000000000
      """
    expect shards.run_until(2s, has_any_order) and shards.victims() == ["a/1000000"]
    expect shards.west.orders == [
      "ABORT a/1000000 1 2",
      "BECAUSE a/1000000 work 1999999999999 aborts 999999 cost 2000000000000000000000000"
        + " waits for b/1000000 on west",
      "BECAUSE b/1000000 work 2000000000000 aborts 999999 cost 2000000000001000000000000"
        + " waits for a/1000000 on east",
    ]
  })
}

test "a transaction that any shard protects is passed over, and the order outlasts that" {
  with_server(timeout: "1m", () => {
    var shards = Trio()
    shards.north.list = "PROTECT a/1"
    expect shards.run_until(2s, has_order_for_b)

    shards.north.list = ""
    expect not shards.run_until(2s, now => not has_order_for_b(now))
    expect shards.victims() == ["b/1"]
  })
}

test "protecting one attempt doesn't protect another" {
  with_server(timeout: "1m", () => {
    var shards = Trio()
    shards.north.list = "PROTECT a/2"
    expect shards.run_until(2s, has_order_for_a)
  })
}

test "where cycles share transactions, the protected are spared first and then the dearest" {
  with_server(timeout: "1m", () => {
    var shards = Trio()
    shards.west.list += "\nWAIT 2 a/1 e/2"
    shards.east.list += "\nWAIT 2 b/1 c/1\nWAIT 3 c/1 a/1\nWAIT 4 e/2 a/1\nWAIT 5 d/1 a/1\nWORK c/1 2"
    is_protected = each(false, true)
    if is_protected { shards.west.list += "\nPROTECT a/1" }
    shards.run_for(3s)
    expect shards.victims().join(" ") == if is_protected { "b/1 e/2" } else { "a/1" }
    if is_protected {
      expect shards.east.orders.has("ABORT b/1 1 2") and shards.east.orders.has("ABORT e/2 4 2")
    }
  })
}

fn withdrawn_by(shard: Str) -> Text {
  "the order to abort a/1 is withdrawn, as shard {shard} protects it"
}

// The log's lines about `a`, without their explanations.
fn story_of_a() -> List<Text> { logged(["a/1"]).map(line => copy line.cut(':').0) }

test "an order that's refused goes to the next cheapest at once" {
  with_server(timeout: "1m", () => {
    var shards = Trio()
    expect shards.run_until(2s, has_order_for_a)
    shards.west.list += "\nPROTECT a/1"
    shards.west.call()
    expect shards.west.orders.is_empty()

    expect shards.run_until(2s, has_order_for_b)
    expect shards.west.ticket == 2 and shards.east.ticket == 2
    expect story_of_a() == ["the victim is a/1", withdrawn_by("west"), "the victim is b/1"]
  })
}

test "an order that another shard withdraws is waited for, until the timeout or its refusal" {
  with_server(timeout: "3s", () => {
    var shards = Trio()
    expect shards.run_until(2s, has_order_for_a)
    shards.north.list = "PROTECT a/1"
    shards.north.call()
    shards.west.call()

    is_refused = each(false, true)
    expect not shards.run_until(if is_refused { 300ms } else { 2.8s }, has_any_order)
    if is_refused { shards.west.list += "\nPROTECT a/1" }
    expect shards.run_until(1.5s, has_order_for_b)
    expect story_of_a() == ["the victim is a/1", withdrawn_by("north"), "the victim is b/1"]
  })
}

test "an order that's withdrawn before any reply has it isn't waited for, or logged" {
  with_server(timeout: "1m", () => {
    var shards = Trio()
    shards.west.call()
    for _ in 0..3 { shards.east.call() }
    for _ in 0..2 { shards.west.call() }
    wait(200ms)
    shards.north.list = "PROTECT a/1"
    shards.north.call()

    expect shards.run_until(2s, has_order_for_b)
    expect shards.west.ticket == 2 and shards.east.ticket == 2
    expect shards.victims() == ["b/1"] and story_of_a() == ["the victim is b/1"]
  })
}

test "an attempt that's no longer protected gets a new order, which is logged and timed anew" {
  with_server(timeout: "3s", () => {
    var shards = Trio()
    shards.run_for(4s)
    shards.west.list += "\nPROTECT a/1"
    shards.west.call()
    shards.west.list = a_list
    expect shards.run_until(2s, has_order_for_a)

    (named, overdue) = ("the victim is a/1", "the order to abort a/1 is overdue on shard west")
    shards.run_for(2.5s)
    expect story_of_a() == [named, overdue, withdrawn_by("west"), named]
    shards.run_for(1s)
    expect story_of_a() == [named, overdue, withdrawn_by("west"), named, overdue]
  })
}

const stalemate_of_a_and_b: List<Text> = [
  "a/1 work 0 aborts 0 cost 1 waits for b/1 on west protected",
  "b/1 work 5 aborts 0 cost 6 waits for a/1 on east protected",
]

fn with_stalemate() -> Trio {
  var shards = Trio()
  shards.west.list += "\nPROTECT a/1"
  shards.east.list += "\nPROTECT b/1\nWAIT 2 d/1 a/1"
  for id in 1..=25 {
    shards.north.list = "WAIT {id} x{id}/1 y/1"
    shards.run_for(200ms)
  }

  lines = logged(["no victim"])
  expect lines.size == 1 and stalemate_of_a_and_b.all(reason => lines[0].contains(reason))
  expect shards.victims().is_empty() and logged(["d/1"]).is_empty()
  shards
}

test "a cycle that's all protected is logged once, and is broken when a protection goes" {
  with_server(timeout: "1m", () => {
    var shards = with_stalemate()
    shards.north.list = ""
    shards.run_for(1s)
    shards.east.list = shards.east.list.replace("\nPROTECT b/1", "")
    expect shards.run_until(2s, has_order_for_b)
    expect logged(["no victim"]).size == 1
  })
}

test "a cycle that's all protected doesn't keep one that shares its wait from being broken" {
  with_server(timeout: "1m", () => {
    var shards = with_stalemate()
    shards.north.list = "WAIT 31 b/1 c/1\nWAIT 32 c/1 a/1\nWORK c/1 50"
    expect shards.run_until(2s, has_any_order)
    expect shards.north.orders == [
      "ABORT c/1 32 3",
      "BECAUSE c/1 work 50 aborts 0 cost 51 waits for a/1 on north",
      "BECAUSE a/1 work 0 aborts 0 cost 1 waits for b/1 on west protected",
      "BECAUSE b/1 work 5 aborts 0 cost 6 waits for c/1 on north protected",
    ]

    shards.north.list = ""
    shards.run_for(3s)
    expect shards.victims() == ["c/1"] and logged(["no victim"]).size == 1
  })
}

test "a transaction that's queued inside an all-protected deadlock is aborted, and nobody else" {
  with_server(timeout: "1m", () => {
    var shards = Trio()
    lasting = "WAIT 2 a/1 b/1\nPROTECT a/1\nPROTECT b/1"
    shards.east.list = "WAIT 1 q/1 b/1\n{lasting}\nWAIT 3 a/1 q/1"
    shards.west.list = "WAIT 1 b/1 a/1"
    expect shards.run_until(2s, now => now.east.orders.has("ABORT q/1 1 3"))

    shards.east.list = lasting
    shards.east.call()
    expect not shards.run_until(2s, has_any_order)
    expect shards.victims() == ["q/1"] and logged(["no victim"]).size == 1
  })
}

test "a deadlock that's all protected gets another line if it outlasts the cycle in its first" {
  with_server(() => {
    var shards = Trio()
    pairs = [("a/1", "b/1"), ("b/1", "c/1"), ("c/1", "d/1")]
    out = List.filled_by(3, at => "WAIT {at + 1} {pairs[at].0} {pairs[at].1}")
    back = List.filled_by(3, at => "WAIT {at + 1} {pairs[at].1} {pairs[at].0}")
    protections = "\nPROTECT a/1\nPROTECT b/1\nPROTECT c/1\nPROTECT d/1"
    shards.west.list = out.join("\n")
    shards.east.list = back.join("\n") + protections
    shards.run_for(2s)
    expect logged(["no victim"]).size == 1
    first = pairs.find_where(pair => lines_on(pair) == 1) else panic("it explains a pair")

    left = each(0..3)
    shards.west.list = out[left]
    shards.east.list = back[left] + protections
    for time in [2s, 3s] {
      shards.run_for(time)
      expect lines_on(pairs[left]) == 1
      expect logged(["no victim"]).size == if left == first { 1 } else { 2 }
    }

    expect shards.victims().is_empty()
  })
}

fn lines_on(pair: (Str, Str)) -> Int {
  logged(["no victim", "waits for {pair.1} on west", "waits for {pair.0} on east"]).size
}

fn Reporter.join_again(edit self) {
  @client = Client { name: @client.name, session: join(@client.name) }
  @ticket = 0
  @last_list = none
}

// North has protected `a` and joined again, and now makes no calls. East protects `b`.
fn with_stalemate_after_join() -> Trio {
  var shards = Trio()
  shards.north.list = "PROTECT a/1"
  shards.north.call()
  shards.east.list += "\nPROTECT b/1"
  expect shards.run_until(2s, _ => logged(["no victim"]).size == 1)
  shards.north.join_again()
  shards.north.is_quiet = true
  shards
}

test "protections are kept through several JOINs, until the next report" {
  with_server(timeout: "1m", () => {
    var shards = with_stalemate_after_join()
    shards.north.join_again()
    expect shards.north.client.same() == "ERR resend"
    shards.run_for(3s)
    expect shards.victims().is_empty() and logged(["no victim"]).size == 1

    shards.north.list = ""
    shards.north.call()
    expect shards.run_until(2s, has_order_for_a)
  })
}

test "a JOIN keeps a shard's protections, but not its work" {
  with_server(timeout: "1m", () => {
    var shards = Trio()
    expect shards.north.client.report("PROTECT a/1\nWORK b/1 100") == "OK"
    shards.north.join_again()
    shards.north.is_quiet = true
    expect shards.run_until(2s, has_order_for_b) and shards.victims() == ["b/1"]
  })
}

test "protections that a JOIN kept go when their shard is dropped" {
  with_server(timeout: "3s", () => {
    var shards = with_stalemate_after_join()
    expect not shards.run_until(2.5s, has_any_order)
    expect shards.run_until(2.5s, has_order_for_a)
    expect logged(["shard north has stopped answering"]).size == 1
  })
}

test "a shard that only joins is kept, with its protections, until it goes silent" {
  with_server(timeout: "2s", () => {
    var shards = Trio()
    expect shards.north.client.report("PROTECT a/1") == "OK"
    shards.north.is_quiet = true
    shards.east.list += "\nPROTECT b/1"
    for _ in 0..12 {
      shards.north.join_again()
      shards.run_for(400ms)
    }

    expect shards.victims().is_empty() and logged(["stopped answering"]).is_empty()
    expect logged(["no victim"]).size == 1

    expect shards.run_until(3.5s, has_order_for_a)
    expect logged(["shard north has stopped answering"]).size == 1
  })
}

// ## Lists that haven't changed

test "SAME needs a list from its own session, and its refusals aren't logged" {
  with_server(timeout: "1m", () => {
    sign_in("east")
    first = join("east")
    log = logged([])
    expect send("east", "SAME {first} 1") == "ERR resend"
    expect send("east", "REPORT {first} 2\nEND") == "OK"
    expect send("east", "SAME {first} 3") == "OK"

    second = join("east")
    expect send("east", "SAME {first} 4") == "ERR session"
    expect send("east", "SAME {second} 1 1") == "ERR ticket"
    expect send("east", "SAME {second} 1") == "ERR resend"
    expect logged([]) == log
  })
}

test "SAME is numbered with the reports, on any connection, and a bad one closes its connection" {
  with_server(timeout: "1m", () => {
    sign_in("east")
    session = join("east")
    expect send("east", "REPORT {session} 1\nEND") == "OK"
    expect send("east", "SAME {session} 2") == "OK"
    expect send("east", "SAME {session} 2") == "ERR late"
    expect send("east", "REPORT {session} 2\nEND") == "ERR late"
    expect send("east", "SAME {session} 3 1") == "ERR ticket"

    expect send("spare", "HELLO east-0123456789abcdef") == "OK east"
    expect send("spare", "SAME {session} 3 0") == "OK"
    rest = each("", " x", " 4 0 0", " -4", " 4 x", " 9223372036854775808")
    reply = write_bytes("spare", "SAME {session}{rest}\n", 1s)
    expect reply.bytes() == "ERR malformed\n" and reply.is_closed()
  })
}

test "nobody can send SAME for another shard" {
  with_server(() => {
    var east = Client("east"), west = Client("west")
    expect east.report("") == "OK" and west.report("") == "OK"
    expect send("west", "SAME {east.session} 2") == "ERR session"
    expect send("stranger", "SAME {east.session} 2") == "ERR denied"
    expect east.same() == "OK"
  })
}

test "SAME doesn't confirm a wait whose end was in a report that never arrived" {
  with_server(() => {
    var east = Client("east"), west = Client("west")
    expect west.report(a_list) == "OK" and east.report(b_list) == "OK"
    expect west.same() == "CONFIRM 1 1\nOK" and west.same(ticket: 1) == "OK"
    expect east.same() == "CONFIRM 1 1\nOK"

    east.number += 1  // This list was empty, and is lost.
    for _ in 0..3 {
      expect east.same(ticket: 1) == "ERR resend" and west.same(ticket: 1) == "OK"
    }

    expect east.report("", ticket: 1) == "OK" and east.same(ticket: 1) == "OK"
    expect west.same(ticket: 1) == "OK" and logged(["victim"]).is_empty()
  })
}

test "a refused SAME doesn't keep its shard from being dropped" {
  with_server(timeout: "2s", () => {
    var east = Client("east")
    expect east.report("") == "OK"
    wait(1.5s)
    (heading, refusal) = each(("1", "late"), ("2 1", "ticket"), ("3", "resend"))
    expect send("east", "SAME {east.session} {heading}") == "ERR {refusal}"
    wait(1s)
    expect east.same() == "ERR session"
  })
}

test "a full server takes SAME, but not for a refusal that it had no room for" {
  with_server(() => {
    var (_, west) = confirm_a_and_b()
    runtime.simulate_memory_shortage(true)
    expect west.same(ticket: 1).starts_with("ABORT a/1 1 2\n")
    expect west.report("{a_list}\nPROTECT a/1", ticket: 1) == "ERR busy"
    runtime.simulate_memory_shortage(false)

    close("west")
    sign_in("west")
    expect west.same(ticket: 1) == "ERR resend"
    expect west.report(a_list, ticket: 1).starts_with("ABORT a/1 1 2\n")  // The order stood.
  })
}

test "a deadlock is confirmed and broken by SAME alone" {
  with_server(timeout: "1m", () => {
    var east = Client("east"), west = Client("west")
    expect west.report(a_list) == "OK" and east.report(b_list) == "OK"
    expect west.same() == "CONFIRM 1 1\nOK" and east.same() == "CONFIRM 1 1\nOK"
    expect west.same(ticket: 1) == "OK" and east.same(ticket: 1) == "OK"

    order = """
      ABORT a/1 1 2
      BECAUSE a/1 work 0 aborts 0 cost 1 waits for b/1 on west
      BECAUSE b/1 work 5 aborts 0 cost 6 waits for a/1 on east
      OK
      """
    for _ in 0..2 {
      expect west.same(ticket: 1) == order and east.same(ticket: 1) == "OK"
    }

    expect story_of_a() == ["the victim is a/1"]
    expect west.report("", ticket: 1) == "OK" and west.same(ticket: 1) == "OK"
  })
}

test "a shard whose SAME never quotes its ticket is dropped" {
  with_server(timeout: "2s", () => {
    var east = Client("east")
    var west = Reporter { client: Client("west"), list: a_list, uses_same: true }
    began = checkpoint().at
    expect east.report(b_list) == "OK"
    west.call()
    while logged(["east has stopped answering"]).is_empty() {
      expect checkpoint().at - began < 4_000
      reply = east.same()
      was_dropped = not logged(["east has stopped answering"]).is_empty()
      expect reply == "CONFIRM 1 1\nOK" or (was_dropped and reply == "ERR session")
      west.call()
    }

    expect east.same() == "ERR session"
    for _ in 0..5 { west.call() }
    expect west.victims.is_empty()
  })
}

test "SAME keeps a shard and its protections for longer than the timeout" {
  with_server(timeout: "2s", () => {
    var north = Reporter { client: Client("north"), list: "PROTECT a/1", uses_same: true }
    began = checkpoint().at
    while checkpoint().at - began < 5_000 { north.call() }

    var shards = Trio {
      west: Reporter { client: Client("west"), list: a_list, uses_same: true },
      east: Reporter { client: Client("east"), list: b_list, uses_same: true },
      north,
    }

    expect shards.run_until(2s, has_order_for_b)
  })
}

// ## Short-lived deadlocks

// The lines for the readers that are there after `elapsed`. One comes in each `gap`, and gets
// between `b` and `a` until it gives up.
fn readers_at(elapsed: Duration, gap: Duration, stay: Duration) -> Text {
  first = elapsed.ms() / gap.ms() + 2
  lines = List.filled_by(stay.ms() / gap.ms(), at => {
    n = first + at
    "WAIT {2 * n} b/1 r{n}/1\nWAIT {2 * n + 1} r{n}/1 a/1\nWORK r{n}/1 5"
  })

  lines.join("\n")
}

const work_of_the_rest = "WORK b/1 5\nWORK c/1 5\nWORK d/1 5"

test "a lasting deadlock is broken promptly while readers come and go" {
  with_server(() => {
    var shards = Trio()
    (gap, length) = each((50ms, 4), (10ms, 4), (50ms, 3))
    back_to_a = if length == 4 { "WAIT 1 c/1 d/1\nWAIT 2 d/1 a/1" } else { "WAIT 1 c/1 a/1" }
    shards.east.list = "{back_to_a}\n{work_of_the_rest}"
    for call in 0..20 {
      var lines: List<Text> = [a_list, "WAIT 2 b/1 c/1", readers_at(100ms * call, gap, 1s)]
      if length == 3 { lines.swap(1, 2) }
      shards.west.list = lines.join("\n")
      shards.run_for(100ms)
      if shards.west.orders.first() is some(order) {
        expect order == "ABORT a/1 1 3" or order == "ABORT a/1 1 {length}"
      }
    }

    expect shards.west.victims == ["a/1"] and shards.victims() == ["a/1"]
  })
}

test "a shard that calls once a second is told of its victim while readers come and go elsewhere" {
  with_server(() => {
    var west = Reporter { client: Client("west"), list: a_list }
    var east = Reporter { client: Client("east") }
    lasting = "WAIT 1 c/1 d/1\nWAIT 2 d/1 a/1\nWAIT 3 b/1 c/1\n{work_of_the_rest}"
    for call in 0..80 {
      east.list = "{lasting}\n{readers_at(100ms * call, 500ms, 5s)}"
      var callers = [east, west]
      tasks.each(edit callers[..if call % 10 == 0 { 2 } else { 1 }], (_, caller) => caller.call())
      east = callers[0]
      west = callers[1]
    }

    expect west.victims == ["a/1"] and east.victims.is_empty()
  })
}
