import ./samples { report_of, wait_of }

fn new_shard() -> Shard { Shard(samples.session) }

test "a report replaces the waiting list" {
  var shard = new_shard()
  shard.accept(report_of(1, ["1 a b", "2 b c"]))
  shard.accept(report_of(2, ["2 b c", "3 c d"]))
  expect shard.waits == Map.of_pairs([(2, wait_of("b", "c")), (3, wait_of("c", "d"))])
}

test "a late or repeated report doesn't revive a wait" {
  var shard = new_shard()
  shard.accept(report_of(1, ["1 a b"]))
  shard.accept(report_of(3, []))
  expect shard.accept(report_of(each(1, 2, 3), ["1 a b"])) fails :late
  expect shard.waits.is_empty()
}

test "a late report doesn't bring in a wait that the server never saw" {
  var shard = new_shard()
  shard.accept(report_of(2, []))
  expect shard.accept(report_of(1, ["1 a b"])) fails :late
  expect shard.waits.is_empty()
}

test "a report from another session is refused, however high its number" {
  var shard = new_shard()
  expect shard.accept(Report { ..report_of(99, ["1 a b"]), session: Session(5) }) fails :session
}

test "a wait's id can't be used again, or for other transactions" {
  var shard = new_shard()
  shard.accept(report_of(1, ["1 a b", "2 c d"]))
  shard.accept(report_of(2, ["2 c d"]))
  expect shard.accept(report_of(3, [each("1 a b", "2 c e", "2 c/2 d")])) fails :reused
  shard.accept(report_of(3, ["2 c d", "3 a b"]))
}

test "a request is repeated until a report quotes its ticket" {
  var shard = new_shard()
  shard.accept(report_of(1, ["1 a b", "2 c d"]))
  expect shard.make_request() is none
  ticket = shard.ask_about(2)
  expect shard.make_request() == Request { ticket, waits: [2] }

  shard.accept(report_of(2, ["1 a b", "2 c d"]))
  expect shard.make_request() == Request { ticket, waits: [2] }
  shard.accept(Report { ..report_of(3, ["1 a b", "2 c d"]), ticket })
  expect shard.make_request() is none
}

test "a ticket can't be quoted before it's sent" {
  var shard = new_shard()
  shard.accept(report_of(1, ["1 a b"]))
  ticket = shard.ask_about(1)
  expect shard.accept(Report { ..report_of(2, ["1 a b"]), ticket }) fails :ticket
}

test "a shard isn't asked about a wait that has ended" {
  var shard = new_shard()
  shard.accept(report_of(1, ["1 a b"]))
  _ = shard.ask_about(1)
  shard.accept(report_of(2, []))
  expect shard.make_request() is none
}
