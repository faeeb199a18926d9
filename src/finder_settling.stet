// Closes the knots that the shards have answered, and names victims for the cycles that are left.
part of finder

// The knots whose waits have all been confirmed or have ended. Waiting for the whole knot lets one
// victim serve for several of its cycles.
fn Finder.answered_knots(self) -> List<Int> {
  @knots.keys_where((_, knot) => {
    knot.questions.all(question => @is_confirmed(question) or not @is_listed(question.link))
  })
}

// Closes these knots, and breaks what's left of their cycles.
fn Finder.settle_knots(edit self, answered: [Int], now: MonotonicTime) -> Findings {
  claim every id: Int {
    @knots.get(id) is none or @knots.get(id) == (old @knots).get(id)
  }

  claim every name: Text {
    every verdict in @orders_of(name) {
      (old self).orders_of(name).has(verdict)
        or ((old self).has_confirmed(verdict) and (old self).has_weighed(verdict))
    }
  }

  claim @has_added_victims(old self, now)

  if answered.is_empty() { return Findings {} }

  weights = Weights { work: @total_work(), protected: @all_protected() }
  stalemates = @note_stalemates(answered, weights)
  var verdicts = List<Verdict>()
  for id in answered.sorted() {
    invariant @has_added_victims(old self, now)
    invariant every other: Int {
      @knots.get(other) is none or @knots.get(other) == (old @knots).get(other)
    }

    invariant every name: Text {
      every verdict in @orders_of(name) {
        (old self).orders_of(name).has(verdict)
          or ((old self).has_confirmed(verdict) and (old self).has_weighed(verdict))
      }
    }

    knot = copy @knots.at(id)
    @knots.remove(id)
    verdicts.append(@settle(knot, weights, now))
  }

  oldest_open = @knots.keys().min()
  @stale_through.retain((_, last) => oldest_open is some(oldest) and oldest <= last)
  @needs_search = true  // The knots' waits may be on other cycles too.
  Findings { verdicts, stalemates }
}

fn Finder.settle(edit self, knot: Knot, weights: Weights, now: MonotonicTime) -> List<Verdict> {
  proved require every transaction: Transaction {
    if @protects(transaction) { weights.protected.has(transaction) }
  }

  claim every name: Text {
    every verdict in @orders_of(name) {
      (old self).orders_of(name).has(verdict)
        or ((old self).confirms(knot, verdict) and verdict.is_weighed_by(weights))
    }
  }

  claim @has_added_victims(old self, now)

  verdicts = @choose_victims(knot, weights)
  for verdict in verdicts {
    invariant @has_added_victims(old self, now)
    invariant every name: Text {
      every made in @orders_of(name) { (old self).orders_of(name).has(made) or verdicts.has(made) }
    }

    @order_abort(verdict, knot, now)
  }

  verdicts
}

fn Finder.choose_victims(self, knot: Knot, weights: Weights) -> List<Verdict> {
  claim every verdict in result { @confirms(knot, verdict) and verdict.is_weighed_by(weights) }
  claim every verdict in result { not @set_aside.has(verdict.victim()) }

  @retries.choose_victims(@confirmed_links(knot), weights)
}

fn Finder.confirmed_links(self, knot: Knot) -> List<Link> {
  claim every link in result {
    not @set_aside.has(link.wait.waiter)
      and any question in knot.questions { question.link == link and @is_confirmed(question) }
  }

  knot.questions
    .filter(question => @is_confirmed(question) and @counts_in(knot, question.link.wait.waiter))
    .map(question => question.link)
}

fn Finder.counts_in(self, knot: Knot, waiter: Transaction) -> Bool {
  not @set_aside.has(waiter) and not (@stale_through.get(waiter) is some(last) and knot.id <= last)
}

fn Finder.is_confirmed(self, question: Question) -> Bool {
  @is_listed(question.link) and @shards.at(question.link.shard).ticket_quoted >= question.ticket
}

// ## Weighing transactions

// What each transaction has done, on all shards together.
fn Finder.total_work(self) -> Map<Transaction, Int> {
  claim every transaction: Transaction {
    (result.get(transaction) else 0) == @work_on(@shards.keys(), transaction)
  }

  var totals = Map<Transaction, Int>()
  names = @shards.keys()
  for at, name in names {
    invariant every transaction: Transaction {
      (totals.get(transaction) else 0) == @work_on(names[..at], transaction)
    }

    spec before = totals
    shard = @shards.at(name)
    for transaction, work in shard.list.work {
      invariant every other: Transaction {
        (totals.get(other) else 0)
          == (before.get(other) else 0)
            + (if _rest.has(other) { 0 } else { Int(shard.list.work.get(other) else 0) })
      }

      totals.get_or_insert(transaction, 0) += work
    }
  }

  totals
}

fn Finder.all_protected(self) -> Set<Transaction> {
  claim every transaction: Transaction { result.has(transaction) == @protects(transaction) }

  var protected = Set<Transaction>()
  names = @shards.keys()
  prove every name: Text {
    if @shards.has(name) { names.has(name) }
  }

  for at, name in names {
    invariant every transaction in protected { @protects(transaction) }
    invariant every done in names[..at] {
      every transaction in @shards.at(done).list.protected { protected.has(transaction) }
    }

    protected.add_all(@shards.at(name).list.protected)
  }

  protected
}
