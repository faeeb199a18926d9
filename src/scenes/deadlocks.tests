// Confirming a cycle, and naming its victim.
import tasks
import server/scenarios { checkpoint }
import /src/main { with_server }
import ./clients { Client, Reporter }
import ./trio { Trio, a_list, has_any_order }

with scenarios

const east_list = "WAIT 1 pay/1 ship/2\nWAIT 2 audit/1 pay/1\nWORK pay/1 30\nWORK ship/2 4"
const west_list = "WAIT 1 ship/2 pay/1\nWORK pay/1 10\nWORK ship/2 5"

test "the shards of a cycle are asked about its waits on their next call, and no others are" {
  with_server(() => {
    var east = Client("east"), west = Client("west"), north = Client("north")
    expect east.report("WAIT 1 x/1 a/1\nWAIT 2 a/1 b/1") == "OK"
    expect north.report("WAIT 1 y/1 b/1") == "OK"
    expect west.report("WAIT 5 b/1 a/1") == "OK"

    expect east.report("WAIT 1 x/1 a/1\nWAIT 2 a/1 b/1") == "CONFIRM 1 2\nOK"
    expect west.report("WAIT 5 b/1 a/1") == "CONFIRM 1 5\nOK"
    expect north.report("WAIT 1 y/1 b/1") == "OK"
    expect north.report("WAIT 1 y/1 b/1", ticket: 1) == "ERR ticket"
  })
}

test "a confirmed cycle's victim is named and explained, until its wait is gone" {
  with_server(() => {
    since = checkpoint()
    var east = Client("east"), west = Client("west")
    expect east.report(east_list) == "OK"
    expect west.report(west_list) == "OK"
    expect east.report(east_list) == "CONFIRM 1 1\nOK"
    expect east.report(east_list, ticket: 1) == "OK"
    expect west.report(west_list) == "CONFIRM 1 1\nOK"
    expect west.report(west_list, ticket: 1) == "OK"

    order = """
      ABORT ship/2 1 2
      BECAUSE ship/2 work 9 aborts 1 cost 40 waits for pay/1 on west
      BECAUSE pay/1 work 40 aborts 0 cost 41 waits for ship/2 on east
      OK
      """
    for _ in 0..2 { expect west.report(west_list, ticket: 1) == order }
    expect east.report(east_list, ticket: 1) == "OK"
    expect west.report("", ticket: 1) == "OK"
    expect since.was_logged("the victim is ship/2")
  })
}

test "a transaction that waits for itself is a victim, and a reply's request comes before orders" {
  with_server(timeout: "1m", () => {
    var east = Client("east")
    expect east.report("WAIT 1 a/1 a/1") == "OK"
    expect east.same() == "CONFIRM 1 1\nOK"
    expect east.same(ticket: 1) == "OK"

    order = """
      ABORT a/1 1 1
      BECAUSE a/1 work 0 aborts 0 cost 1 waits for a/1 on east
      OK
      """
    expect east.report("WAIT 1 a/1 a/1\nWAIT 2 b/1 b/1", ticket: 1) == order
    expect east.same(ticket: 1) == "CONFIRM 2 2\n{order}"
  })
}

test "the largest costs are exact, so one unit of work decides" {
  with_server(timeout: "1m", () => {
    var shards = Trio()
    shards.west.list = """
      WAIT 1 a/1000000 b/1000000
      WORK a/1000000 1000000000000
      WORK b/1000000 1000000000000
      """
    shards.east.list = """
      WAIT 1 b/1000000 a/1000000
      WORK a/1000000 999999999999
      WORK b/1000000 1000000000000
      """
    expect shards.run_until(2s, has_any_order) and shards.victims() == ["a/1000000"]
    expect shards.west.orders == [
      "ABORT a/1000000 1 2",
      "BECAUSE a/1000000 work 1999999999999 aborts 999999 cost 2000000000000000000000000"
        + " waits for b/1000000 on west",
      "BECAUSE b/1000000 work 2000000000000 aborts 999999 cost 2000000000001000000000000"
        + " waits for a/1000000 on east",
    ]
  })
}

test "a queue behind a deadlock doesn't keep it from being broken" {
  with_server(() => {
    var east = Client("east"), west = Client("west")
    var lines: List<Text> = ["WAIT 1 a/1 b/1", "WORK a/1 1", "WORK b/1 5"]
    for n in 1..=141 {
      lines.push("WAIT {lines.size} q{n}/1 b/1")
      for ahead in 1..n { lines.push("WAIT {lines.size} q{n}/1 q{ahead}/1") }
    }

    queue = lines.join("\n")
    expect east.report(queue) == "OK"
    expect west.report("WAIT 1 b/1 a/1") == "OK"
    expect east.report(queue) == "CONFIRM 1 1\nOK"
    expect east.report(queue, ticket: 1) == "OK"
    expect west.report("WAIT 1 b/1 a/1") == "CONFIRM 1 1\nOK"
    expect west.report("WAIT 1 b/1 a/1", ticket: 1) == "OK"

    order = """
      ABORT a/1 1 2
      BECAUSE a/1 work 1 aborts 0 cost 2 waits for b/1 on east
      BECAUSE b/1 work 5 aborts 0 cost 6 waits for a/1 on west
      OK
      """
    expect east.report(queue, ticket: 1) == order
    expect west.report("WAIT 1 b/1 a/1", ticket: 1) == "OK"
  })
}

test "a shard that calls late isn't told to abort for a cycle that a later victim breaks" {
  with_server(() => {
    var west = Client("west"), east = Client("east"), north = Client("north")
    east_waits = "WAIT 1 b/1 a/1\nWORK b/1 5\nWORK c/1 50"
    expect west.report("WAIT 1 a/1 b/1") == "OK"
    expect east.report(east_waits) == "OK"
    expect west.report("WAIT 1 a/1 b/1") == "CONFIRM 1 1\nOK"
    expect west.report("WAIT 1 a/1 b/1", ticket: 1) == "OK"
    expect east.report(east_waits) == "CONFIRM 1 1\nOK"
    expect east.report(east_waits, ticket: 1) == "OK"

    north_waits = "WAIT 1 b/1 c/1\nWAIT 2 c/1 b/1"
    expect north.report(north_waits) == "OK"
    expect north.report(north_waits) == "CONFIRM 2 1 2\nOK"
    expect north.report(north_waits, ticket: 2) == "OK"
    expect north.report(north_waits, ticket: 2).starts_with("ABORT b/1 1 2\n")
    expect west.report("WAIT 1 a/1 b/1", ticket: 1) == "OK"
  })
}

test "shards that report and confirm at the same time get one victim between them" {
  with_server(() => {
    var clients = [Client("east"), Client("west"), Client("north")], orders = List<Text>()
    lists = ["WAIT 1 a/1 b/1", "WAIT 1 b/1 c/1", "WAIT 1 c/1 a/1"]
    simulate(only: [], () => tasks.each(edit clients, (at, client) => {
      expect client.report(lists[at]) == "OK"
      expect client.report(lists[at]) == "CONFIRM 1 1\nOK"
      expect client.report(lists[at], ticket: 1) == "OK"
    }))

    for at in 0..3 {
      orders.push(clients[at].report(lists[at], ticket: 1).lines()[0])
    }

    expect orders == ["OK", "OK", "ABORT c/1 1 3"]
  })
}

// ## Short-lived deadlocks

const work_of_the_rest = "WORK b/1 5\nWORK c/1 5\nWORK d/1 5"

// The lines for the readers that are there after `elapsed`. One comes in each `gap`, and gets
// between `b` and `a` until it gives up.
fn readers_at(elapsed: Duration, gap: Duration, stay: Duration) -> Text {
  first = elapsed.ms() / gap.ms() + 2
  lines = List.filled_by(stay.ms() / gap.ms(), at => {
    n = first + at
    "WAIT {2 * n} b/1 r{n}/1\nWAIT {2 * n + 1} r{n}/1 a/1\nWORK r{n}/1 5"
  })

  lines.join("\n")
}

test "a lasting deadlock is broken promptly while readers come and go" {
  with_server(() => {
    var shards = Trio()
    (gap, length) = each((50ms, 4), (10ms, 4), (50ms, 3))
    back_to_a = if length == 4 { "WAIT 1 c/1 d/1\nWAIT 2 d/1 a/1" } else { "WAIT 1 c/1 a/1" }
    shards.east.list = "{back_to_a}\n{work_of_the_rest}"
    for call in 0..20 {
      var lines: List<Text> = [a_list, "WAIT 2 b/1 c/1", readers_at(100ms * call, gap, 1s)]
      if length == 3 { lines.swap(1, 2) }
      shards.west.list = lines.join("\n")
      shards.run_for(100ms)
      if shards.west.orders.first() is some(order) {
        expect order == "ABORT a/1 1 3" or order == "ABORT a/1 1 {length}"
      }
    }

    expect shards.west.victims == ["a/1"] and shards.victims() == ["a/1"]
  })
}

test "a shard that calls once a second is told of its victim while readers come and go elsewhere" {
  with_server(() => {
    var west = Reporter { client: Client("west"), list: a_list }
    var east = Reporter { client: Client("east") }
    lasting = "WAIT 1 c/1 d/1\nWAIT 2 d/1 a/1\nWAIT 3 b/1 c/1\n{work_of_the_rest}"
    for call in 0..80 {
      east.list = "{lasting}\n{readers_at(100ms * call, 500ms, 5s)}"
      var callers = [east, west]
      tasks.each(edit callers[..if call % 10 == 0 { 2 } else { 1 }], (_, caller) => caller.call())
      east = callers[0]
      west = callers[1]
    }

    expect west.victims == ["a/1"] and east.victims.is_empty()
  })
}
