// The terms that the finder's claims use. None of this is built.
part of finder

// Whether a wait is over, or the session that it was reported in.
spec fn Finder.has_ended(self, link: Link) -> Bool {
  match @shards.get(link.shard) {
    some(shard) if shard.session == link.session => shard.has_ended(link.id)
    else => Int(link.session) <= @last_session
  }
}

// Whether the same has passed between the shards and each of these finders.
spec fn Finder.has_heard_the_same(self, other: Finder) -> Bool {
  @last_session == other.last_session and every name: Text {
    match (@shards.get(name), other.shards.get(name)) {
      (some(ours), some(theirs)) => ours.session == theirs.session
        and identical(ours.list.waits, theirs.list.waits)
        and identical(ours.list.protected, theirs.list.protected)
        and ours.highest_wait == theirs.highest_wait
        and ours.ticket_sent == theirs.ticket_sent
        and ours.ticket_quoted == theirs.ticket_quoted
      (ours, theirs) => ours is none and theirs is none
    }
  }
}

// Whether each knot is one of an earlier state's, or one that it could have opened.
spec fn Finder.has_opened_knots_from(self, earlier: Finder) -> Bool {
  every id: Int {
    if @knots.get(id) is some(knot) { earlier.knots.get(id) == knot or earlier.could_open(knot) }
  }
}

// Whether the knot with this id is open, is of this kind, and asks about this wait.
spec fn Finder.knot_holds(self, id: Int, link: Link, is_wide: Bool) -> Bool {
  @knots.get(id) is some(knot)
    and knot.is_wide == is_wide
    and any question in knot.questions { question.link == link }
}

// Whether a wait is in no open knot of this kind.
spec fn Finder.is_free(self, link: Link, is_wide: Bool) -> Bool {
  every id: Int { not @knot_holds(id, link, is_wide) }
}

spec fn Finder.could_open(self, knot: Knot) -> Bool {
  every question in knot.questions { @could_ask(question) }
}

// Whether a question is about a listed wait, and needs a ticket that no reply has had so far.
spec fn Finder.could_ask(self, question: Question) -> Bool {
  @shards.get(question.link.shard) is some(shard)
    and @is_listed(question.link)
    and question.ticket > shard.ticket_sent
}

spec fn Finder.has_confirmed(self, verdict: Verdict) -> Bool {
  any id: Int { @knots.get(id) is some(knot) and @confirms(knot, verdict) }
}

// Whether each wait of a cycle is in this knot. The same session of its shard has quoted the ticket
// that it needs, and still lists that very wait.
spec fn Finder.confirms(self, knot: Knot, verdict: Verdict) -> Bool {
  every step in verdict.cycle {
    @shards.get(step.link.shard) is some(shard)
      and shard.session == step.link.session
      and shard.list.waits.get(step.link.id) == step.link.wait
      and any question in knot.questions {
        question.link == step.link and shard.ticket_quoted >= question.ticket
      }
  }
}

spec fn Finder.orders_of(self, name: Str) -> [Frozen<Verdict>] { @orders.get(name) else [] }

// Whether an earlier state's victim is noted as told now. The first time that it was told is kept.
spec fn Finder.has_told(
  self,
  earlier: Finder,
  transaction: Transaction,
  session: Session,
  now: MonotonicTime,
) -> Bool {
  earlier.set_aside.get(transaction) is some(was)
    and @set_aside.get(transaction) is some(victim)
    and victim.last_wanted == now
    and match was.stage {
      :chosen => victim.stage == :sent(session, now)
      :sent(_, first_at) => victim.stage == :sent(session, first_at)
      :overdue(_) => victim.stage == :overdue(session)
      :protected_unsent | :protected_once_sent(_) | :refused => false
    }
}

// Whether the victims are an earlier state's, with those of these orders noted as told.
spec fn Finder.has_noted_sent(
  self,
  earlier: Finder,
  orders: [Frozen<Verdict>],
  session: Session,
  now: MonotonicTime,
) -> Bool {
  every transaction: Transaction {
    if orders.any(verdict => verdict.victim() == transaction) {
      @has_told(earlier, transaction, session, now)
    } else {
      @set_aside.get(transaction) == earlier.set_aside.get(transaction)
    }
  }
}

// Whether any shard's latest list protects a transaction.
spec fn Finder.protects(self, transaction: Transaction) -> Bool {
  any name: Text { @is_protected_by(name, transaction) }
}

spec fn Finder.is_protected_by(self, name: Str, transaction: Transaction) -> Bool {
  @shards.get(name) is some(shard) and shard.list.protected.has(transaction)
}

spec fn Finder.was_protected(self, victim: Transaction) -> Bool {
  @set_aside.get(victim) is some(row)
    and row.stage is :protected_unsent | :protected_once_sent(_) | :refused
}

// Whether an order stands, and a reply has had it.
spec fn Finder.is_under_way(self, verdict: Verdict) -> Bool {
  @set_aside.get(verdict.victim()) is some(victim) and victim.was_told() and @still_stands(verdict)
}

// What a report leaves of a transaction's record as a victim, given the orders that it withdraws.
// Only the session that was told can refuse.
spec fn after_protections(
  record: Victim?,
  transaction: Transaction,
  report: Report,
  withdrawn: [Frozen<Verdict>],
  now: MonotonicTime,
) -> Victim? {
  was = try record
  if not report.list.protected.has(transaction) { return was }
  is_withdrawn = withdrawn.any(verdict => verdict.victim() == transaction)
  stage: Stage = match was.stage {
    :chosen => :protected_unsent
    :sent(told, _) | :overdue(told) | :protected_once_sent(told)
      if told == report.heading.session => :refused
    :sent(told, _) | :overdue(told) => :protected_once_sent(told)
    :protected_unsent | :protected_once_sent(_) | :refused => was.stage
  }

  Victim { stage, last_wanted: if is_withdrawn { now } else { was.last_wanted } }
}

// Whether the victims are an earlier state's, with those of these orders noted as overdue.
spec fn Finder.has_noted_overdue(self, earlier: Finder, orders: [Frozen<Verdict>]) -> Bool {
  every transaction: Transaction {
    if earlier.set_aside.get(transaction) is some(was)
        and orders.any(verdict => verdict.victim() == transaction) {
      was.stage is :sent(session, _)
        and @set_aside.get(transaction) == Victim { ..was, stage: :overdue(session) }
    } else {
      @set_aside.get(transaction) == earlier.set_aside.get(transaction)
    }
  }
}

// Whether each told victim of an earlier state is still set aside as told, unless its order was
// refused or its time is up.
spec fn Finder.keeps_victims(self, earlier: Finder, now: MonotonicTime) -> Bool {
  every transaction: Transaction {
    if earlier.set_aside.get(transaction) is some(was)
        and was.was_told()
        and was.stage is not :refused
        and now - was.last_wanted <= earlier.timeout {
      @set_aside.get(transaction) is some(victim)
        and victim == Victim { ..was, last_wanted: victim.last_wanted }
        and (victim.last_wanted == was.last_wanted or victim.last_wanted == now)
    }
  }
}

// Whether everyone who's set aside has an order, or was named in a reply.
spec fn Finder.has_reason_for_each_victim(self) -> Bool {
  every transaction: Transaction {
    if @set_aside.get(transaction) is some(victim) {
      victim.was_told() or @has_order_for(transaction)
    }
  }
}

spec fn Finder.has_order_for(self, victim: Transaction) -> Bool {
  any name: Text { @orders_of(name).any(verdict => verdict.victim() == victim) }
}

spec fn Finder.has_renewed_victims(self, now: MonotonicTime) -> Bool {
  every name: Text {
    every verdict in @orders_of(name) { @set_aside.get(verdict.victim())?.last_wanted == now }
  }
}

// Whether the earlier state's victims are left as they were, and any new ones have orders from now.
spec fn Finder.has_added_victims(self, earlier: Finder, now: MonotonicTime) -> Bool {
  (not earlier.has_renewed_victims(now) or @has_renewed_victims(now))
    and (not earlier.has_reason_for_each_victim() or @has_reason_for_each_victim())
    and every victim: Transaction {
      if earlier.set_aside.has(victim) { @set_aside.get(victim) == earlier.set_aside.get(victim) }
    }
}

spec fn Finder.has_weighed(self, verdict: Verdict) -> Bool {
  every step in verdict.cycle {
    step.work == @work_on(@shards.keys(), step.link.wait.waiter)
      and step.is_protected == @protects(step.link.wait.waiter)
  }
}

// What the latest lists of these shards say that a transaction has done.
spec fn Finder.work_on(self, names: [Text], transaction: Transaction) -> Int {
  names.sum(name => Int(@shards.get(name)?.list.work.get(transaction) else 0))
}
