// The deadlock that most scenes start from: `a` waits for `b` on west, and `b` for `a` on east.
import tasks
import server/scenarios { checkpoint }
import ./clients { Client, Reporter, logged }

pub const a_list = "WAIT 1 a/1 b/1"
pub const b_list = "WAIT 1 b/1 a/1\nWORK b/1 5"

// Returns east and west, once `a` has been chosen as a victim. West has yet to hear of it.
pub fn confirm_a_and_b() -> (Client, Client) {
  var east = Client("east"), west = Client("west")
  expect west.report(a_list) == "OK"
  expect east.report(b_list) == "OK"
  expect east.report(b_list) == "CONFIRM 1 1\nOK"
  expect east.report(b_list, ticket: 1) == "OK"
  expect west.report(a_list) == "CONFIRM 1 1\nOK"
  expect west.report(a_list, ticket: 1) == "OK"
  (east, west)
}

// The log's lines about `a`, without their explanations.
pub fn story_of_a() -> List<Text> { logged(["a/1"]).map(line => copy line.cut(':').0) }

// ## Three shards that report together

pub data Trio { west: Reporter, east: Reporter, north: Reporter }

// `a` and `b` wait for each other, and `a` is cheaper. Each test runs twice, since it must
// make no difference whether the shards send SAME for a list that hasn't changed.
pub fn Trio.new() -> Trio {
  uses_same = each(false, true)
  Trio {
    west: Reporter { client: Client("west"), list: a_list, uses_same },
    east: Reporter { client: Client("east"), list: b_list, uses_same },
    north: Reporter { client: Client("north"), uses_same },
  }
}

// Has all three report at the same time, every 100 ms. Returns whether they were done in time.
pub fn Trio.run_until(edit self, limit: Duration, is_done: fn(Trio) -> Bool) -> Bool {
  began = checkpoint().at
  while checkpoint().at - began < limit.ms() {
    if is_done(self) { return true }
    var callers = [@west, @east, @north]
    tasks.each(edit callers, (_, caller) => if not caller.is_quiet { caller.call() })
    self = Trio { west: callers[0], east: callers[1], north: callers[2] }
  }

  false
}

pub fn Trio.run_for(edit self, time: Duration) { _ = @run_until(time, _ => false) }

pub fn Trio.victims(self) -> List<Text> { @west.victims + @east.victims + @north.victims }

const order_for_b: List<Text> = [
  "ABORT b/1 1 2",
  "BECAUSE b/1 work 5 aborts 0 cost 6 waits for a/1 on east",
  "BECAUSE a/1 work 0 aborts 0 cost 1 waits for b/1 on west protected",
]

pub fn has_any_order(shards: Trio) -> Bool {
  not (shards.west.orders + shards.east.orders + shards.north.orders).is_empty()
}

pub fn has_order_for_a(shards: Trio) -> Bool { shards.west.orders.has("ABORT a/1 1 2") }

pub fn has_order_for_b(shards: Trio) -> Bool { shards.east.orders == order_for_b }
