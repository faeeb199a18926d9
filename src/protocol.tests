import ./samples { links_of, list_of, transaction_of, transactions_of }
import ./verdict { Step, Verdict }

test "a report's lines are read up to END" {
  var list = WaitingList {}, count = LineCount {}
  expect add_line(edit list, edit count, "WAIT 4 pay/2 ship/1")
  expect add_line(edit list, edit count, "PROTECT pay/2")
  expect add_line(edit list, edit count, "WORK pay/2 30")
  expect add_line(edit list, edit count, "PROTECT pay/3")
  expect not add_line(edit list, edit count, "END")
  expect list.waits == list_of(["4 pay/2 ship/1"]).waits
  expect list.work == Map.of_pairs([(transaction_of("pay/2"), 30)])
  expect list.protected == transactions_of(["pay/2", "pay/3"])
}

test "whatever a wait is, it's read as it was written" (id: WaitId, wait: Wait) {
  var list = WaitingList {}, count = LineCount {}
  expect add_line(edit list, edit count, "WAIT {id} {wait.waiter} {wait.holder}")
  expect list.waits.get(id) == wait
}

test "a line that's out of range, misspelled or repeated is refused" {
  var list = list_of(["1 a b"]), count = LineCount { waits: 1 }
  expect add_line(edit list, edit count, "WORK a/1 1000000000000")
  expect add_line(edit list, edit count, "PROTECT a/1")
  line = each(
    "WAIT 0 a/1 b/1",
    "WAIT -2 a/1 b/1",
    "WAIT 9223372036854775808 a/1 b/1",
    "WAIT 2 a b/1",
    "WAIT 2 a/0 b/1",
    "WAIT 2 a/1 b/1000001",
    "WAIT 2 /1 b/1",
    "WAIT 2 é/1 b/1",
    "WAIT 2 {"a".repeat(65)}/1 b/1",
    "WAIT 2 a/1",
    "WAIT 1 c/1 d/1",
    "WORK a/1 5",
    "WORK b/1 1000000000001",
    "PROTECT a/1",
    "PROTECT b",
    "PROTECT b/1 c/1",
    "JOIN",
    "SAME 7 2",
  )
  expect add_line(edit list, edit count, line) fails :malformed
}

test "a report holds just as many lines as its limits say" {
  var list = WaitingList {}, count = LineCount {}
  for id in 1..=100_000 { expect add_line(edit list, edit count, "WAIT {id} a/1 b/1") }

  expect add_line(edit list, edit count, "WAIT 100001 a/1 b/1") fails :too_large
  for n in 1..=200_000 { expect add_line(edit list, edit count, "WORK t{n}/1 1") }
  expect add_line(edit list, edit count, "WORK t0/1 1") fails :too_large
  for n in 1..=200_000 { expect add_line(edit list, edit count, "PROTECT t{n}/1") }
  expect add_line(edit list, edit count, "PROTECT t0/1") fails :too_large
}

test "an order gives a long cycle's length, and explains its first hundred waits" {
  pairs = List.filled_by(150, n => "t{n} t{(n + 1) % 150}")
  cycle = links_of(pairs.map(pair => pair[..])).map(link => Step { link, work: 0 })
  verdict = Verdict.of(cycle) else panic("it's a cycle")
  text = format_reply(Reply { request: none, aborts: [Frozen.of(verdict)] })
  expect text.starts_with("ABORT t0/1 1 150\n") and text.count("BECAUSE") == 100
}
