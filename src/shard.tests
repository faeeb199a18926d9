import ./samples { heading_of, list_of, report_of, transactions_of, wait_of, work_of }

const start = MonotonicTime.distant_past()

fn new_shard() -> Shard { Shard(samples.session, start, Set()) }

test "a report replaces the waiting list" {
  var shard = new_shard()
  shard.accept(report_of(1, ["1 a b", "2 b c"]), start)
  shard.accept(report_of(2, ["2 b c", "3 c d"]), start)
  expect shard.list.waits == Map.of_pairs([(2, wait_of("b", "c")), (3, wait_of("c", "d"))])
}

test "a report replaces the amounts of work, and one that it leaves out is forgotten" {
  var shard = new_shard()
  shard.accept(
    Report { heading: heading_of(1), list: WaitingList { work: work_of([("a", 5), ("b", 7)]) } },
    start,
  )
  shard.accept(
    Report { heading: heading_of(2), list: WaitingList { work: work_of([("b", 3)]) } },
    start,
  )
  expect shard.list.work == work_of([("b", 3)])
}

test "a late or repeated report doesn't revive a wait" {
  var shard = new_shard()
  shard.accept(report_of(1, ["1 a b"]), start)
  shard.accept(report_of(3, []), start)
  expect shard.accept(report_of(each(1, 2, 3), ["1 a b"]), start) fails :late
  expect shard.list.waits.is_empty()
}

test "a late report doesn't bring in a wait that the server never saw" {
  var shard = new_shard()
  shard.accept(report_of(2, []), start)
  expect shard.accept(report_of(1, ["1 a b"]), start) fails :late
  expect shard.list.waits.is_empty()
}

test "a report from another session is refused, however high its number" {
  var shard = new_shard()
  heading = Heading { session: Session(5), number: 99 }
  expect shard.accept(Report { heading, list: list_of(["1 a b"]) }, start) fails :session
}

test "a wait's id can't be used again, or for other transactions" {
  var shard = new_shard()
  shard.accept(report_of(1, ["1 a b", "2 c d"]), start)
  shard.accept(report_of(2, ["2 c d"]), start)
  expect shard.accept(report_of(3, [each("1 a b", "2 c e", "2 c/2 d")]), start) fails :reused
  shard.accept(report_of(3, ["2 c d", "3 a b"]), start)
}

test "a request is repeated until a report quotes its ticket" {
  var shard = new_shard()
  shard.accept(report_of(1, ["1 a b", "2 c d"]), start)
  expect shard.make_request() is none
  ticket = shard.ask_about(2)
  expect shard.make_request() == Request { ticket, waits: [2] }

  shard.accept(report_of(2, ["1 a b", "2 c d"]), start)
  expect shard.make_request() == Request { ticket, waits: [2] }
  shard.accept(report_of(3, ["1 a b", "2 c d"], ticket), start)
  expect shard.make_request() is none
}

test "a ticket can't be quoted before it's sent" {
  var shard = new_shard()
  shard.accept(report_of(1, ["1 a b"]), start)
  ticket = shard.ask_about(1)
  expect shard.accept(report_of(2, ["1 a b"], ticket), start) fails :ticket
}

test "a shard isn't asked about a wait that has ended" {
  var shard = new_shard()
  shard.accept(report_of(1, ["1 a b"]), start)
  _ = shard.ask_about(1)
  shard.accept(report_of(2, []), start)
  expect shard.make_request() is none
}

test "a shard counts as heard from unless its report ignores a request" {
  var shard = new_shard()
  shard.accept(report_of(1, ["1 a b", "2 c d"]), start)
  ticket = shard.ask_about(1)
  shard.accept(report_of(2, ["1 a b", "2 c d"]), start + 1s)
  _ = shard.make_request()
  shard.accept(report_of(3, ["1 a b", "2 c d"]), start + 2s)
  expect shard.last_heard == start + 1s

  // It may be a request behind.
  _ = shard.ask_about(2)
  _ = shard.make_request()
  shard.accept(report_of(4, ["1 a b", "2 c d"], ticket), start + 3s)
  expect shard.last_heard == start + 3s
}

test "a wait that's asked about again is named once, and buys its shard no more time" {
  var shard = new_shard()
  shard.accept(report_of(1, ["1 a b"]), start)
  first = shard.ask_about(1)
  _ = shard.make_request()
  second = shard.ask_about(1)
  shard.accept(report_of(2, ["1 a b"]), start + 1s)
  expect shard.last_heard == start
  expect shard.make_request() == Request { ticket: second, waits: [1] }

  shard.accept(report_of(3, ["1 a b"], ticket: first), start + 2s)
  expect shard.make_request() == Request { ticket: second, waits: [1] }
}

// ## Lists that haven't changed

test "SAME stands for all of the previous list, with its own number and ticket" {
  var shard = new_shard()
  list = WaitingList {
    ..list_of(["1 a b", "2 c d"]),
    work: work_of([("a", 5)]),
    protected: transactions_of(["c"]),
  }

  shard.accept(Report { heading: heading_of(4), list }, start)
  ticket = shard.ask_about(1)
  _ = shard.make_request()
  heading = heading_of(5, ticket)
  expect shard.expand_same(heading) == Report { heading, list }
}

test "SAME needs the list that was taken just before it" {
  var shard = new_shard()
  expect shard.expand_same(heading_of(each(1, 2))) fails :resend
  shard.accept(report_of(1, ["1 a b"]), start)
  expect shard.expand_same(heading_of(each(3, Int.max_value()))) fails :resend
}

test "SAME gets a report's refusals first, even if there's no list for it" {
  shard = new_shard()
  heading = Heading { session: Session(5), number: 0, ticket: 1 }
  expect shard.expand_same(heading) fails :session
  expect shard.expand_same(Heading { ..heading, session: samples.session }) fails :late
  expect shard.expand_same(Heading { ..heading, session: samples.session, number: 2 }) fails :ticket
}
