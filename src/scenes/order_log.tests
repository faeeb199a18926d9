// What the log says about orders to abort.
import random
import server/scenarios { checkpoint, wait }
import /src/main { with_server }
import ./clients { Client, Reporter, join, logged }
import ./trio { a_list, b_list, confirm_a_and_b }

with scenarios

// ## Victims

// Now and then adds a wait to a shard's list, which has two at most, whatever the shard was told.
fn wander(edit shard: Reporter, edit rng: random.Rng) {
  if rng.below(4) > 0 { return }

  var waits = shard.list.lines().map(line => copy line)
  if waits.size == 2 { _ = waits.remove(rng.below(2)) }
  waits.push("WAIT {shard.client.number + 1} t{rng.below(3)}/1 t{rng.below(3)}/1")
  shard.list = waits.join("\n")
}

// The orders in a shard's last reply, each worded as the log should have it.
fn orders_as_logged(shard: Reporter) -> List<Text> {
  var orders = List<Text>()
  for line in shard.orders {
    match line.words().list() {
      ["ABORT", victim, ..] => orders.push("the victim is {victim}:")
      else => orders[orders.size - 1].add(" \"{line.trim_prefix("BECAUSE ")}\"")
    }
  }

  orders
}

test "the log has all of the explanation that the shard gets, even for a long cycle" {
  with_server(() => {
    since = checkpoint()
    var east = Client("east")
    names = List.filled_by(100, n => "{n.zero_pad(64)}/1000000")
    ring = List.filled_by(100, n => "WAIT {n + 1} {names[n]} {names[(n + 1) % 100]}").join("\n")
    for _ in 0..2 { _ = east.report(ring) }
    expect east.report(ring, ticket: 100) == "OK"

    reply = east.report(ring, ticket: 100)
    reasons = reply.lines().filter_map(line => line.strip_prefix("BECAUSE "))
    expect reasons.size == 100
    expect reasons.count(reason => since.was_logged(reason)) == 100
  })
}

test "the log names no victim whose order was withdrawn before any reply had it" {
  with_server(() => {
    var (east, west) = confirm_a_and_b()
    wait(200ms)
    expect east.report("", ticket: 1) == "OK"
    expect west.report(a_list, ticket: 1) == "OK"
    expect logged(["a/1"]).is_empty()
  })
}

test "whatever the traffic, the log explains each order once, when a reply first has it" {
  with_server(timeout: "2s", () => {
    var rng = random.new(each(0..4)), sent = List<Text>()
    var shards = [Reporter { client: Client("east") }, Reporter { client: Client("west") }]
    for _ in 0..300 {
      edit shard = shards[rng.below(2)]
      wander(edit shard, edit rng)
      before = orders_as_logged(shard)
      shard.call()
      sent += orders_as_logged(shard).filter(order => not before.has(order))
      expect logged(["the victim is"]) == sent
    }

    expect sent.size > 10  // So the check wasn't idle.
  })
}

// ## Overdue orders

test "an order that's never carried out is logged as overdue, once, and is still repeated" {
  with_server(timeout: "2s", () => {
    var (east, west) = confirm_a_and_b()
    began = checkpoint().at
    while checkpoint().at - began < 7_000 {
      expect west.report(a_list, ticket: 1).starts_with("ABORT a/1 1 2\n")
      expect east.report(b_list, ticket: 1) == "OK"
      expect logged(["the victim is a/1"]).size == 1

      // The first call takes a little while to arrive, and rounds are 20 ms apart.
      (elapsed, lines) = (checkpoint().at - began, logged(["overdue", "a/1", "west"]))
      if elapsed <= 2_000 { expect lines.is_empty() }
      if elapsed >= 2_100 { expect lines.size == 1 }
    }
  })
}

test "an order is overdue just if it outlasts the timeout from its first reply, however it ends" {
  with_server(timeout: "2s", () => {
    var (east, west) = confirm_a_and_b()
    wait(each(0s, 1s))  // The time before any reply has the order doesn't count.
    (began, lasts_ms) = (checkpoint().at, each(100, 1_600, 2_200, 5_000))
    while checkpoint().at - began < lasts_ms {
      expect west.report(a_list, ticket: 1).starts_with("ABORT a/1 1 2\n")
      expect east.report(b_list, ticket: 1) == "OK"
    }

    match each("is carried out", "comes apart", "loses its session") {
      "is carried out" => expect west.report("", ticket: 1) == "OK"
      "comes apart" => expect east.report("", ticket: 1) == "OK"
      else => _ = join("west")
    }

    wait(5s)
    line = "the order to abort a/1 is overdue on shard west"
    expect logged(["overdue"]) == if lasts_ms > 2_000 { [line] } else { [] }
  })
}
