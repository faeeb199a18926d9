// Transactions that can't be aborted.
import server/scenarios { wait }
import /src/main { with_server }
import ./clients { logged }
import ./trio { Trio, a_list, has_any_order, has_order_for_a, has_order_for_b, story_of_a }

with scenarios

// ## Choosing a victim

test "a transaction that any shard protects is passed over, and the order outlasts that" {
  with_server(timeout: "1m", () => {
    var shards = Trio()
    shards.north.list = "PROTECT a/1"
    expect shards.run_until(2s, has_order_for_b)

    shards.north.list = ""
    expect not shards.run_until(2s, now => not has_order_for_b(now))
    expect shards.victims() == ["b/1"]
  })
}

test "protecting one attempt doesn't protect another" {
  with_server(timeout: "1m", () => {
    var shards = Trio()
    shards.north.list = "PROTECT a/2"
    expect shards.run_until(2s, has_order_for_a)
  })
}

test "where cycles share transactions, the protected are spared first and then the dearest" {
  with_server(timeout: "1m", () => {
    var shards = Trio()
    shards.west.list += "\nWAIT 2 a/1 e/2"
    shards.east.list += "\nWAIT 2 b/1 c/1\nWAIT 3 c/1 a/1\nWAIT 4 e/2 a/1\nWAIT 5 d/1 a/1\nWORK c/1 2"
    is_protected = each(false, true)
    if is_protected { shards.west.list += "\nPROTECT a/1" }
    shards.run_for(3s)
    expect shards.victims().join(" ") == if is_protected { "b/1 e/2" } else { "a/1" }
    if is_protected {
      expect shards.east.orders.has("ABORT b/1 1 2") and shards.east.orders.has("ABORT e/2 4 2")
    }
  })
}

// ## Withdrawing an order

fn withdrawn_by(shard: Str) -> Text {
  "the order to abort a/1 is withdrawn, as shard {shard} protects it"
}

test "an order that's refused goes to the next cheapest at once" {
  with_server(timeout: "1m", () => {
    var shards = Trio()
    expect shards.run_until(2s, has_order_for_a)
    shards.west.list += "\nPROTECT a/1"
    shards.west.call()
    expect shards.west.orders.is_empty()

    expect shards.run_until(2s, has_order_for_b)
    expect shards.west.ticket == 2 and shards.east.ticket == 2
    expect story_of_a() == ["the victim is a/1", withdrawn_by("west"), "the victim is b/1"]
  })
}

test "an order that another shard withdraws is waited for, until the timeout or its refusal" {
  with_server(timeout: "3s", () => {
    var shards = Trio()
    expect shards.run_until(2s, has_order_for_a)
    shards.north.list = "PROTECT a/1"
    shards.north.call()
    shards.west.call()

    is_refused = each(false, true)
    expect not shards.run_until(if is_refused { 300ms } else { 2.8s }, has_any_order)
    if is_refused { shards.west.list += "\nPROTECT a/1" }
    expect shards.run_until(1.5s, has_order_for_b)
    expect story_of_a() == ["the victim is a/1", withdrawn_by("north"), "the victim is b/1"]
  })
}

test "an order that's withdrawn before any reply has it isn't waited for, or logged" {
  with_server(timeout: "1m", () => {
    var shards = Trio()
    shards.west.call()
    for _ in 0..3 { shards.east.call() }
    for _ in 0..2 { shards.west.call() }
    wait(200ms)
    shards.north.list = "PROTECT a/1"
    shards.north.call()

    expect shards.run_until(2s, has_order_for_b)
    expect shards.west.ticket == 2 and shards.east.ticket == 2
    expect shards.victims() == ["b/1"] and story_of_a() == ["the victim is b/1"]
  })
}

test "an attempt that's no longer protected gets a new order, which is logged and timed anew" {
  with_server(timeout: "3s", () => {
    var shards = Trio()
    shards.run_for(4s)
    shards.west.list += "\nPROTECT a/1"
    shards.west.call()
    shards.west.list = a_list
    expect shards.run_until(2s, has_order_for_a)

    (named, overdue) = ("the victim is a/1", "the order to abort a/1 is overdue on shard west")
    shards.run_for(2.5s)
    expect story_of_a() == [named, overdue, withdrawn_by("west"), named]
    shards.run_for(1s)
    expect story_of_a() == [named, overdue, withdrawn_by("west"), named, overdue]
  })
}

// ## Deadlocks that are all protected

const stalemate_of_a_and_b: List<Text> = [
  "a/1 work 0 aborts 0 cost 1 waits for b/1 on west protected",
  "b/1 work 5 aborts 0 cost 6 waits for a/1 on east protected",
]

fn with_stalemate() -> Trio {
  var shards = Trio()
  shards.west.list += "\nPROTECT a/1"
  shards.east.list += "\nPROTECT b/1\nWAIT 2 d/1 a/1"
  for id in 1..=25 {
    shards.north.list = "WAIT {id} x{id}/1 y/1"
    shards.run_for(200ms)
  }

  lines = logged(["no victim"])
  expect lines.size == 1 and stalemate_of_a_and_b.all(reason => lines[0].contains(reason))
  expect shards.victims().is_empty() and logged(["d/1"]).is_empty()
  shards
}

fn lines_on(pair: (Str, Str)) -> Int {
  logged(["no victim", "waits for {pair.1} on west", "waits for {pair.0} on east"]).size
}

test "a cycle that's all protected is logged once, and is broken when a protection goes" {
  with_server(timeout: "1m", () => {
    var shards = with_stalemate()
    shards.north.list = ""
    shards.run_for(1s)
    shards.east.list = shards.east.list.replace("\nPROTECT b/1", "")
    expect shards.run_until(2s, has_order_for_b)
    expect logged(["no victim"]).size == 1
  })
}

test "a cycle that's all protected doesn't keep one that shares its wait from being broken" {
  with_server(timeout: "1m", () => {
    var shards = with_stalemate()
    shards.north.list = "WAIT 31 b/1 c/1\nWAIT 32 c/1 a/1\nWORK c/1 50"
    expect shards.run_until(2s, has_any_order)
    expect shards.north.orders == [
      "ABORT c/1 32 3",
      "BECAUSE c/1 work 50 aborts 0 cost 51 waits for a/1 on north",
      "BECAUSE a/1 work 0 aborts 0 cost 1 waits for b/1 on west protected",
      "BECAUSE b/1 work 5 aborts 0 cost 6 waits for c/1 on north protected",
    ]

    shards.north.list = ""
    shards.run_for(3s)
    expect shards.victims() == ["c/1"] and logged(["no victim"]).size == 1
  })
}

test "a transaction that's queued inside an all-protected deadlock is aborted, and nobody else" {
  with_server(timeout: "1m", () => {
    var shards = Trio()
    lasting = "WAIT 2 a/1 b/1\nPROTECT a/1\nPROTECT b/1"
    shards.east.list = "WAIT 1 q/1 b/1\n{lasting}\nWAIT 3 a/1 q/1"
    shards.west.list = "WAIT 1 b/1 a/1"
    expect shards.run_until(2s, now => now.east.orders.has("ABORT q/1 1 3"))

    shards.east.list = lasting
    shards.east.call()
    expect not shards.run_until(2s, has_any_order)
    expect shards.victims() == ["q/1"] and logged(["no victim"]).size == 1
  })
}

test "a deadlock that's all protected gets another line if it outlasts the cycle in its first" {
  with_server(() => {
    var shards = Trio()
    pairs = [("a/1", "b/1"), ("b/1", "c/1"), ("c/1", "d/1")]
    out = List.filled_by(3, at => "WAIT {at + 1} {pairs[at].0} {pairs[at].1}")
    back = List.filled_by(3, at => "WAIT {at + 1} {pairs[at].1} {pairs[at].0}")
    protections = "\nPROTECT a/1\nPROTECT b/1\nPROTECT c/1\nPROTECT d/1"
    shards.west.list = out.join("\n")
    shards.east.list = back.join("\n") + protections
    shards.run_for(2s)
    expect logged(["no victim"]).size == 1
    first = pairs.find_where(pair => lines_on(pair) == 1) else panic("it explains a pair")

    left = each(0..3)
    shards.west.list = out[left]
    shards.east.list = back[left] + protections
    for time in [2s, 3s] {
      shards.run_for(time)
      expect lines_on(pairs[left]) == 1
      expect logged(["no victim"]).size == if left == first { 1 } else { 2 }
    }

    expect shards.victims().is_empty()
  })
}

// ## Joining again

// North has protected `a` and joined again, and now makes no calls. East protects `b`.
fn with_stalemate_after_join() -> Trio {
  var shards = Trio()
  shards.north.list = "PROTECT a/1"
  shards.north.call()
  shards.east.list += "\nPROTECT b/1"
  expect shards.run_until(2s, _ => logged(["no victim"]).size == 1)
  shards.north.join_again()
  shards.north.is_quiet = true
  shards
}

test "protections are kept through several JOINs, until the next report" {
  with_server(timeout: "1m", () => {
    var shards = with_stalemate_after_join()
    shards.north.join_again()
    expect shards.north.client.same() == "ERR resend"
    shards.run_for(3s)
    expect shards.victims().is_empty() and logged(["no victim"]).size == 1

    shards.north.list = ""
    shards.north.call()
    expect shards.run_until(2s, has_order_for_a)
  })
}

test "a JOIN keeps a shard's protections, but not its work" {
  with_server(timeout: "1m", () => {
    var shards = Trio()
    expect shards.north.client.report("PROTECT a/1\nWORK b/1 100") == "OK"
    shards.north.join_again()
    shards.north.is_quiet = true
    expect shards.run_until(2s, has_order_for_b) and shards.victims() == ["b/1"]
  })
}

test "protections that a JOIN kept go when their shard is dropped" {
  with_server(timeout: "3s", () => {
    var shards = with_stalemate_after_join()
    expect not shards.run_until(2.5s, has_any_order)
    expect shards.run_until(2.5s, has_order_for_a)
    expect logged(["shard north has stopped answering"]).size == 1
  })
}

test "a shard that only joins is kept, with its protections, until it goes silent" {
  with_server(timeout: "2s", () => {
    var shards = Trio()
    expect shards.north.client.report("PROTECT a/1") == "OK"
    shards.north.is_quiet = true
    shards.east.list += "\nPROTECT b/1"
    for _ in 0..12 {
      shards.north.join_again()
      shards.run_for(400ms)
    }

    expect shards.victims().is_empty() and logged(["stopped answering"]).is_empty()
    expect logged(["no victim"]).size == 1

    expect shards.run_until(3.5s, has_order_for_a)
    expect logged(["shard north has stopped answering"]).size == 1
  })
}
