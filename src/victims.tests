import ./samples { links_of, transaction_of, transactions_of }

// Returns each cycle's waiters, of which the first is the victim.
fn cycles_among(pairs: [Str], work: [(Str, Int)] = [], protected: [Str] = []) -> List<Text> {
  work_done = Map.of(work, ((name, amount)) => (transaction_of(name), amount))
  choose(links_of(pairs), Weights { work: work_done, protected: transactions_of(protected) })
    .map(verdict => verdict.cycle.map(step => step.link.wait.waiter.name).join(" "))
}

test "the transaction with the least work is the victim" {
  expect cycles_among(["a b", "b c", "c a"], [("a", 30), ("b", 10), ("c", 20)]) == ["b c a"]
}

test "earlier aborts outweigh some work, but not any amount" {
  expect cycles_among(["a/2 b", "b a/2"], [("a/2", 9), ("b", 38)]) == ["b a"]
  expect cycles_among(["a/2 b", "b a/2"], [("a/2", 9), ("b", 40)]) == ["a b"]
  expect cycles_among(["b/2 a", "a b/2"]) == ["a b"]
}

test "in a tie, the name that sorts last is the victim" {
  expect cycles_among(each(["a b", "b a"], ["b a", "a b"])) == ["b a"]
}

test "in a tie between two attempts at one transaction, the earlier is the victim" {
  links = links_of(each(["a/1 a/2", "a/2 a/1"], ["a/2 a/1", "a/1 a/2"]))
  verdicts = choose(links, Weights { work: Map.of_pairs([(transaction_of("a/1"), 3)]) })
  expect verdicts.map(verdict => "{verdict.victim()}") == ["a/1"]
}

test "a cheap transaction behind, ahead of or between cycles is spared" {
  pairs = ["x a", "a b", "b a", "b y", "y c", "c d", "d c", "d z"]
  expect cycles_among(pairs, [("a", 8), ("b", 7), ("c", 6), ("d", 5)]) == ["b a", "d c"]
}

test "a cheap transaction is spared if its cycle is broken by a dearer one that has to go" {
  expect cycles_among(["a b", "b a", "b c", "c a"], [("a", 9), ("b", 5), ("c", 1)]) == ["b a"]
}

test "a transaction that waits for itself is a victim" { expect cycles_among(["a a"]) == ["a"] }

test "a huge tangle's victims are chosen a few at a time" {
  pairs = List.filled_by(100, n => n).flat_map(n => ["hub r{n}", "r{n} hub"])
  expect cycles_among(pairs.map(pair => pair[..]), [("hub", 1)]).size == 64
}

test "a protected transaction is spared, however dear the victim is" {
  expect cycles_among(["a b", "b a"], [("b", 1_000_000_000_000)], protected: ["a"]) == ["b a"]
}

test "a cycle of protected transactions has no victim, but one that shares its waits does" {
  expect cycles_among(["a b", "b a", "x a", "a a"], protected: ["a", "b"]).is_empty()
  expect cycles_among(["a b", "b a", "b c", "c a"], protected: ["a", "b"]) == ["c a b"]
}

// ## A plain model

type Member = a | b | c | d | e | f
type Small = Int where 0 <= it <= 3

fn is_on_cycle(member: Member, pairs: [(Member, Member)], allowed: [Member]) -> Bool {
  var reached = List<Member>()
  for _ in Member.all {
    for (waiter, holder) in pairs {
      if (waiter == member or reached.has(waiter)) and allowed.has(holder) {
        reached.push_unique(holder)
      }
    }
  }

  reached.has(member)
}

test "the victims are those of a plain model, and are all needed, and enough" (
  pairs: List<(Member, Member)>,
  work: [Small; 6],
  aborts: [Small; 6],
  drawn: [Bool; 6],
) {
  protected = each([], Member.all.filter(member => drawn[Int(member)]))
  unprotected = Member.all.filter(member => not protected.has(member))
  names = Member.all.map(member => "{member.name}/{aborts[Int(member)] + 1}")
  written = pairs.map(((waiter, holder)) => "{names[Int(waiter)]} {names[Int(holder)]}")
  done = Member.all.map(member => (names[Int(member)][..], Int(work[Int(member)])))
  protected_names = protected.map(member => names[Int(member)][..])
  chosen =
    cycles_among(written.map(pair => pair[..]), done, protected_names).map(cycle => copy cycle[..1])

  costs = List.filled_by(6, at => (work[at] + 1) * (aborts[at] + 1).pow(2))
  var spared = copy protected, aborted = List<Member>()
  for member in unprotected.sorted_by(member => -costs[Int(member)]) {
    if is_on_cycle(member, pairs, spared + [member]) {
      aborted.push(member)
    } else {
      spared.push(member)
    }
  }

  expect chosen == aborted.map(member => "{member.name}")
  expect aborted.all(member => is_on_cycle(member, pairs, spared + [member]))
  expect not unprotected.any(member => is_on_cycle(member, pairs, spared))
}
