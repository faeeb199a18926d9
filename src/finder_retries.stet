// Keeps short-lived cycles from sheltering a lasting one.
//
// A victim is let off if its order is withdrawn before any reply has it. That undoes the work on
// every cycle that it was to break, and newer cycles could make it happen again and again. So if
// it's still deadlocked, its tangle is retried: the waits that it has now go ahead of any later
// ones. The retried waits only get fewer, so the lasting cycles are soon all that's left of them.
// The retry ends once replies have named the victims that break those.
part of finder

data Retries {
  waits: Map<LinkKey, Link> = Map(),
  waiters: Set<Transaction> = Set(),  // Of those waits.
  queued: Set<Transaction> = Set(),   // Those let off whose tangles touch an earlier retry.
}

fn Retries.add(edit self, tangle: [Link]) {
  for link in tangle {
    @waits[link.key()] = link
    @waiters.add(link.wait.waiter)
  }
}

// Chooses victims for the retried cycles first, and then for the rest. A retried transaction isn't
// named for one of the rest, since that order could be withdrawn too.
fn Retries.choose_victims(self, links: [Link], weights: Weights) -> List<Verdict> {
  claim every verdict in result {
    every step in verdict.cycle { links.has(step.link) }
  }

  claim every verdict in result { verdict.is_weighed_by(weights) }

  if not links.any(link => @waiters.has(link.wait.waiter)) { return victims.choose(links, weights) }

  // A victim gets the first of its shortest cycles. Waits tend to time out oldest first, so this
  // tries the newest. If that one ends, those before it have most likely gone too.
  retried = links.filter(link => @waits.has(link.key())).sorted_by(link => -link.id)
  first = victims.choose(retried, weights)
  named = Set.of(first.map(verdict => copy verdict.victim()))
  rest = victims.choose(links.filter(link => not named.has(link.wait.waiter)), weights)
  first + rest.filter(verdict => not @waiters.has(verdict.victim()))
}

// Returns what's left of the retries, with new ones for these victims.
fn Finder.next_retries(self, let_off: [Transaction]) -> Retries {
  var next = Retries {}
  if @retries.waits.is_empty() and let_off.is_empty() { return next }

  due = @victims_due()
  left = @retries.waits.values()
    .filter(link => @is_listed(link) and @is_unresolved(link.wait.waiter, due))
  for tangle in wait_graph.find_tangles(left) {
    if @is_breakable(tangle) { next.add(tangle) }
  }

  to_retry = @retries.queued.union(Set.of(let_off)).difference(next.waiters)
  if to_retry.is_empty() { return next }

  for tangle in wait_graph.find_tangles(@links_where((_, waiter) => @is_unresolved(waiter, due))) {
    theirs = tangle.filter(link => to_retry.has(link.wait.waiter))
    if theirs.is_empty() or not @is_breakable(tangle) { continue }

    // A retry that took in more waits might never end.
    if tangle.any(link => next.waiters.has(link.wait.waiter)) {
      next.queued.extend(theirs.map(link => link.wait.waiter))
    } else {
      next.add(tangle)
    }
  }

  next
}

// The victims whose orders will first be sent in their shard's next reply. A retry doesn't wait for
// any behind those, since a shard that carries out no orders would keep it going forever.
fn Finder.victims_due(self) -> Set<Transaction> {
  var due = Set<Transaction>()
  @orders.each((_, orders) => {
    for verdict in orders.first_items(max_aborts_per_reply) {
      if not @set_aside.at(verdict.victim()).was_told() { due.add(verdict.victim()) }
    }
  })

  due
}

fn Finder.is_unresolved(self, waiter: Transaction, due: Set<Transaction>) -> Bool {
  not @set_aside.has(waiter) or due.has(waiter)
}

fn Finder.is_breakable(self, tangle: [Link]) -> Bool {
  tangle.any(link => not @is_protected(link.wait.waiter))
}
