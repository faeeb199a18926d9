import ./samples { links_of, transaction_of, transactions_of }

fn steps_of(pairs: [Str]) -> List<Step> { links_of(pairs).map(link => Step { link, work: 0 }) }

expect Verdict.of(steps_of(["a b", "b c", "c a"])) is not none
expect Verdict.of(steps_of(["a a"])) is not none

expect Verdict.of([]) is none
expect Verdict.of(steps_of(["x a", "a b", "b a"])) is none
expect Verdict.of(steps_of(["a b", "c a"])) is none
expect Verdict.of(steps_of(["a/2 b", "b a/2"])) is none

test "a verdict begins with the cheapest transaction that isn't protected" {
  weights = Weights { work: Map(), protected: transactions_of(["a"]) }
  [a, b, c] = links_of(["a b/2", "b/2 c/3", "c/3 a"]).map(link => weights.weigh(link))
    else panic("there are three")
  expect Verdict.of([a, b, c]) is none
  expect Verdict.of([b, c, a]) is not none
  expect Verdict.of([c, a, b]) is none
}

expect cost_of(transaction_of("a/1"), 0) == 1
expect cost_of(transaction_of("a/3"), 9) == 90
expect cost_of(transaction_of("a/1000000"), Int.max_value()) > Int.max_value()
