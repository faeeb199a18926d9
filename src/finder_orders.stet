// Follows an order to abort from when it's made until its victim is let go.
part of finder

// How far a victim's order has got. A victim has only one order, so it never goes back a stage.
//
//     chosen ---a reply---> sent ---the timeout---> overdue
//        |                    |                        |
//        |                    +-----------+------------+
//   a protection                     a protection
//        |                                |
//        v                                v
//     protected_unsent           protected_once_sent ---the told session protects it---> refused
//
// If the session that was told is the first to protect it, it's refused at once. At any stage, an
// order also ends if its cycle comes apart or gets another victim, which `still_stands` checks.
type Stage =
  | chosen
  | sent(session: Session, first_at: MonotonicTime)
  | overdue(session: Session)
  | protected_unsent
  | protected_once_sent(session: Session)
  | refused

data Victim {
  stage: Stage = :chosen,
  last_wanted: MonotonicTime,  // When its order was last sent, or last seen to stand.
}

// Whether a reply has had its order.
fn Victim.was_told(self) -> Bool {
  // The finder's claims use this too, so they wouldn't notice a slip in it.
  claim result == (@stage is :sent(_, _) | :overdue(_) | :protected_once_sent(_) | :refused)

  @stage is not :chosen | :protected_unsent
}

// Whether any report has protected it since it was chosen, which ends its order.
fn Victim.was_protected(self) -> Bool {
  claim result == (@stage is not :chosen | :sent(_, _) | :overdue(_))  // For the same reason.

  @stage is :protected_unsent | :protected_once_sent(_) | :refused
}

// Whether an order that no longer stands may yet take effect.
fn Victim.may_be_aborted(self, now: MonotonicTime, timeout: Timeout) -> Bool {
  @was_told() and @stage is not :refused and now - @last_wanted <= timeout
}

// ## A round makes the order

// This is the only place where an order is made. It goes to the shard where the victim waits.
fn Finder.order_abort(edit self, verdict: Verdict, knot: Knot, now: MonotonicTime) {
  // **Confirmed.** Each wait was asked about when the cycle was found. The same session of its
  // shard has quoted that ticket since, and still lists that very wait.
  proved require @confirms(knot, verdict)
  proved require not @protects(verdict.victim())
  claim @set_aside.get(verdict.victim()) == Victim { last_wanted: now }
  claim @has_order_for(verdict.victim())
  claim every other: Transaction {
    if (old self).has_order_for(other) { @has_order_for(other) }
  }

  claim every other: Transaction {
    other == verdict.victim() or @set_aside.get(other) == (old @set_aside).get(other)
  }

  claim every name: Text {
    every made in @orders_of(name) { (old self).orders_of(name).has(made) or made == verdict }
  }

  @orders.get_or_insert(verdict.link().shard, []).push(Frozen.of(verdict))
  @set_aside.put(verdict.victim(), Victim { last_wanted: now })
}

// ## Replies repeat it while it stands

fn Finder.orders_for(self, name: Str) -> List<Frozen<Verdict>> {
  claim every verdict in result { @orders_of(name).has(verdict) }

  // Nobody is told to abort for a cycle that's known to have come apart.
  claim every verdict in result {
    every step in verdict.cycle { @is_listed(step.link) }
  }

  claim every verdict in result { not @has_other_victim(verdict) }
  claim every verdict in result { not @was_protected(verdict.victim()) }

  var standing = List<Frozen<Verdict>>()
  for verdict in @orders.get(name) else return [] {
    if standing.size == max_aborts_per_reply { break }
    if @still_stands(verdict) { standing.push(verdict) }
  }

  standing
}

fn Finder.still_stands(self, verdict: Verdict) -> Bool {
  verdict.cycle.all(step => @is_listed(step.link))
    and not @has_other_victim(verdict)
    and @set_aside.get(verdict.victim()) is some(victim)
    and not victim.was_protected()
}

// A transaction that was spared in one cycle can become the victim of one that's found later.
fn Finder.has_other_victim(self, verdict: Verdict) -> Bool {
  verdict.cycle[1..].any(step => @set_aside.has(step.link.wait.waiter))
}

// Notes that a reply to this session has these orders.
fn Finder.note_sent(edit self, aborts: [Frozen<Verdict>], session: Session, now: MonotonicTime) {
  claim identical(self, Finder { ..old self, set_aside: @set_aside })
  claim @has_noted_sent(old self, aborts, session, now)

  for at, verdict in aborts {
    invariant @has_noted_sent(old self, aborts[..at], session, now)

    edit victim = @set_aside.at_to_edit(verdict.victim())
    victim = Victim { stage: victim.stage.after_reply(session, now), last_wanted: now }
  }
}

fn Stage.after_reply(self, session: Session, now: MonotonicTime) -> Stage {
  match self {
    :chosen => :sent(session, now)
    :sent(_, first_at) => :sent(session, first_at)
    :overdue(_) => :overdue(session)
    :protected_unsent | :protected_once_sent(_) | :refused => panic("its order no longer stands")
  }
}

// ## It may become overdue

// Returns the orders that still stand a whole timeout after a reply first had them, each only once.
pub fn Finder.note_overdue_orders(edit self, now: MonotonicTime) -> List<Frozen<Verdict>> {
  // Their victims are noted as overdue, and nothing else changes.
  claim identical(self, Finder { ..old self, set_aside: @set_aside })
  claim @has_noted_overdue(old self, result)

  overdue = @orders.keys().flat_map(name => {
    @orders.at(name).filter(verdict => @is_newly_overdue(verdict, now))
  })

  for at, verdict in overdue {
    invariant @has_noted_overdue(old self, overdue[..at])

    edit victim = @set_aside.at_to_edit(verdict.victim())
    if victim.stage is :sent(session, _) { victim.stage = :overdue(session) }
  }

  overdue
}

fn Finder.is_newly_overdue(self, verdict: Verdict, now: MonotonicTime) -> Bool {
  @set_aside.get(verdict.victim())?.stage is some(:sent(_, first_at))
    and now - first_at > @timeout
    and @still_stands(verdict)
}

// ## A report may protect its victim

// The standing orders to abort any of these, that a reply has had.
fn Finder.sent_orders_against(self, transactions: Set<Transaction>) -> List<Frozen<Verdict>> {
  claim every name: Text {
    every verdict in @orders_of(name) {
      if transactions.has(verdict.victim()) and @is_under_way(verdict) { result.has(verdict) }
    }
  }

  told = transactions.filter(transaction => {
    @set_aside.get(transaction)?.stage is some(:sent(_, _) | :overdue(_))
  })

  if told.is_empty() { return [] }

  var sent = List<Frozen<Verdict>>()
  names = @orders.keys()
  prove every name: Text {
    if @orders.has(name) { names.has(name) }
  }

  for at, name in names {
    invariant every done in names[..at] {
      every verdict in @orders_of(done) {
        if told.has(verdict.victim()) and @still_stands(verdict) { sent.has(verdict) }
      }
    }

    sent += @orders.at(name)
      .filter(verdict => told.has(verdict.victim()) and @still_stands(verdict))
  }

  sent
}

// Marks the victims that a report protects, since it may be replaced before any round sees it.
// Returns them.
fn note_protections(
  edit set_aside: Table<Transaction, Victim>,
  report: Report,
  withdrawn: [Frozen<Verdict>],
  now: MonotonicTime,
) -> Set<Transaction> {
  claim every transaction: Transaction {
    set_aside.get(transaction)
      == after_protections((old set_aside).get(transaction), transaction, report, withdrawn, now)
  }

  wanted_until_now = Set.of(withdrawn.map(verdict => copy verdict.victim()))
  protected = report.list.protected.filter(transaction => set_aside.has(transaction))
  for transaction in protected {
    invariant every other: Transaction {
      set_aside.get(other)
        == if _rest.has(other) {
          (old set_aside).get(other)
        } else {
          after_protections((old set_aside).get(other), other, report, withdrawn, now)
        }
    }

    edit victim = set_aside.at_to_edit(transaction)
    victim.stage = victim.stage.after_protection_by(report.heading.session)
    if wanted_until_now.has(transaction) { victim.last_wanted = now }
  }

  protected
}

fn Stage.after_protection_by(self, protector: Session) -> Stage {
  match self {
    :chosen | :protected_unsent => :protected_unsent
    :sent(told, _) | :overdue(told) | :protected_once_sent(told) => if protector == told {
      :refused
    } else {
      :protected_once_sent(told)
    }
    :refused => :refused
  }
}

// ## A round retires it

// Drops the orders that no longer stand, and lets go of the victims whose abort can't be coming.
// Returns those of them that no reply has named.
fn Finder.retire_victims(edit self, now: MonotonicTime) -> List<Transaction> {
  claim @keeps_victims(old self, now) and @has_renewed_victims(now)
  claim @has_reason_for_each_victim()
  claim every name: Text {
    every verdict in @orders_of(name) { (old self).orders_of(name).has(verdict) }
  }

  @withdraw_orders()
  wanted = @renew_victims(now)
  released = @victims_to_release(wanted, now)
  let_off = released.filter(victim => not @set_aside.at(victim).was_told())
  spec renewed = @set_aside
  for at, victim in released {
    invariant every other: Transaction {
      @set_aside.get(other) == if released[..at].has(other) { none } else { renewed.get(other) }
    }

    @set_aside.remove(victim)
  }

  // Any of them that's still waiting was never aborted.
  if not released.is_empty() { @needs_search = true }
  let_off
}

fn Finder.withdraw_orders(edit self) {
  claim every name: Text {
    every verdict in @orders_of(name) { (old self).orders_of(name).has(verdict) }
  }

  for name in @orders.keys() {
    invariant every shard: Text {
      every verdict in @orders_of(shard) { (old self).orders_of(shard).has(verdict) }
    }

    standing = @orders.at(name).filter(verdict => @still_stands(verdict))
    if standing.is_empty() { @orders.remove(name) } else { @orders.put(name, standing) }
  }
}

// Starts the timeout again for each victim that still has an order, and returns those.
fn Finder.renew_victims(edit self, now: MonotonicTime) -> Set<Transaction> {
  claim identical(self, Finder { ..old self, set_aside: @set_aside })
  claim @keeps_victims(old self, now) and @has_renewed_victims(now)
  claim every victim in result { @has_order_for(victim) }
  claim every name: Text {
    every verdict in @orders_of(name) { result.has(verdict.victim()) }
  }

  wanted = @victims_with_orders()
  for victim in wanted {
    invariant @keeps_victims(old self, now)
    invariant every done in wanted { _rest.has(done) or @set_aside.get(done)?.last_wanted == now }

    @set_aside.get_or_insert(victim, Victim { last_wanted: now }).last_wanted = now
  }

  wanted
}

fn Finder.victims_to_release(
  self,
  wanted: Set<Transaction>,
  now: MonotonicTime,
) -> List<Transaction> {
  claim every transaction in result {
    @set_aside.get(transaction) is some(victim)
      and not wanted.has(transaction)
      and (not victim.was_told() or victim.stage is :refused or now - victim.last_wanted > @timeout)
  }

  claim every transaction: Transaction {
    if @set_aside.get(transaction) is some(victim) {
      victim.was_told() or wanted.has(transaction) or result.has(transaction)
    }
  }

  @set_aside.keys_where((transaction, victim) => {
    not wanted.has(transaction) and not victim.may_be_aborted(now, @timeout)
  })
}

fn Finder.victims_with_orders(self) -> Set<Transaction> {
  claim every victim in result { @has_order_for(victim) }
  claim every name: Text {
    every verdict in @orders_of(name) { result.has(verdict.victim()) }
  }

  var wanted = Set<Transaction>()
  names = @orders.keys()
  prove every name: Text {
    if @orders.has(name) { names.has(name) }
  }

  for at, name in names {
    invariant every victim in wanted { @has_order_for(victim) }
    invariant every done in names[..at] {
      every verdict in @orders_of(done) { wanted.has(verdict.victim()) }
    }

    wanted.extend(@orders.at(name).map(verdict => verdict.victim()))
  }

  wanted
}
