// The state that all connections share, and the rounds in which cycles are found and broken. A
// change runs on a draft, so if it fails or panics, the state stays as it was.
//
// Some words have one meaning throughout:
// - A *link* is a wait, with the shard and session that listed it.
// - A *tangle* is the links of some cycles that share transactions.
// - A *knot* is a tangle that has been found, and awaits confirmation.
// - A *verdict* is a victim and its cycle. It's an *order* once it's kept for a shard to be told.
// - A *stalemate* is a cycle whose transactions are all protected.
//
// Each job has a part of its own, in the order that a deadlock meets them:
// - finder_calls takes the shards' lists, and makes the replies.
// - finder_search finds cycles, and asks the shards to confirm them.
// - finder_settling names victims for the cycles that were confirmed.
// - finder_orders follows each order to abort until it's over.
// - finder_retries keeps short-lived cycles from sheltering a lasting one.
// - finder_stalemates tracks the cycles that can't have a victim.
// - finder_terms has the terms that the claims use.
part finder_calls, finder_search, finder_settling, finder_orders
part finder_retries, finder_stalemates, finder_terms

import shared_state { SharedState, Table, Visitor }
import ./refusal { Refusal }
import ./shard { Request, Shard }
import ./verdict { Step, Verdict, Weights }
import ./victims
import ./wait_graph
import ./waits { Heading, Link, LinkKey, Report, Session, Transaction }

const max_aborts_per_reply = 100  // Any others follow as these are carried out.

pub type Timeout = Duration where it > 0s

pub shared port Shared = SharedState<Finder>

pub type Finder {
  timeout: Timeout,
  last_session: Int,  // Sessions count up, so none is given out twice.
  shards: Table<Text, Shard> = Table(),
  knots: Table<Int, Knot> = Table(),  // The open ones, by id.
  knots_found: Int = 0,
  needs_search: Bool = false,  // Whether a cycle may have appeared since the last search.

  // Each shard's orders to abort, which stand until their victim is protected, or their cycle comes
  // apart or gets another victim.
  orders: Table<Text, List<Frozen<Verdict>>> = Table(),

  // Other shards may list a victim's waits until they hear of the abort, so those are ignored for a
  // while, or a second victim could be named for nothing.
  set_aside: Table<Transaction, Victim> = Table(),

  // The last knot that had been found when each victim became protected. Its cycles have to be
  // confirmed afresh, so its waits don't count in that knot or any earlier one.
  stale_through: Table<Transaction, Int> = Table(),

  // The tangles that are being tried again, since a victim in them was let off.
  retries: Frozen<Retries> = Frozen.of(Retries {}),

  // The stalemates that a round has told of and that still hold, each under its first wait.
  stalemates: Table<LinkKey, List<Link>> = Table(),
}
  claim every name: Text {
    if @shards.get(name) is some(shard) { Int(shard.session) <= @last_session }
  }

  // **No revival.** A wait that's no longer listed, for whatever reason, has ended. It stays ended,
  // and so is never listed again.
  claim every method {
    every link: Link {
      if (old self).is_listed(link) { @is_listed(link) or @has_ended(link) }
    }
  }

  claim every method {
    every link: Link {
      if (old self).has_ended(link) { @has_ended(link) and not @is_listed(link) }
    }
  }

  // **Found first.** A knot is made of waits that are all listed at that moment, and each needs a
  // ticket that its shard hasn't been sent yet. A knot never changes after that.
  claim every pub method {
    every id: Int {
      if @knots.get(id) is some(knot) {
        (old @knots).get(id) == knot or (old self).could_open(knot)
      }
    }
  }

  // **Two knots at most.** A wait is in one ordinary knot and one wide one at most, so a slow shard
  // can't make the server pile up copies of its waits.
  claim every first: Int, second: Int, link: Link, is_wide: Bool {
    if @knot_holds(first, link, is_wide) and @knot_holds(second, link, is_wide) { first == second }
  }

  // **Then confirmed.** An order is only made for a cycle in a knot that an earlier round found,
  // once each of its waits' tickets has been quoted.
  claim every pub method {
    every name: Text {
      every verdict in @orders_of(name) {
        (old self).orders_of(name).has(verdict) or (old self).has_confirmed(verdict)
      }
    }
  }

  // **True amounts.** A new order weighs each transaction by its work and its protection in all
  // the latest lists.
  claim every pub method {
    every name: Text {
      every verdict in @orders_of(name) {
        (old self).orders_of(name).has(verdict) or (old self).has_weighed(verdict)
      }
    }
  }

  // **Set aside.** A victim is set aside for as long as it has an order, and only a round can let
  // it go.
  claim every name: Text {
    every verdict in @orders_of(name) { @set_aside.has(verdict.victim()) }
  }

  // **Protected.** No victim is protected unless its order has been marked as over.
  claim every transaction: Transaction {
    if @set_aside.has(transaction) and @protects(transaction) { @was_protected(transaction) }
  }

  // **Protections last.** Only a report or a timeout changes what a shard protects.
  claim every pub method except [accept, drop_silent_shards] {
    every name: Text, transaction: Transaction {
      @is_protected_by(name, transaction) == (old self).is_protected_by(name, transaction)
    }
  }

  claim every pub method except [accept, run_round, note_overdue_orders] {
    identical(@set_aside, old @set_aside)
  }

pub fn Finder.new(timeout: Timeout, last_session: Int = 0) -> Finder {
  Finder { timeout, last_session }
}

fn Finder.visit_tables(edit self, edit visitor: Visitor) {
  @shards.visit(edit visitor)
  @knots.visit(edit visitor)
  @orders.visit(edit visitor)
  @set_aside.visit(edit visitor)
  @stale_through.visit(edit visitor)
  @stalemates.visit(edit visitor)
}

pub fn new(timeout: Timeout) -> SharedState<Finder> {
  // It's random so that a session from before a restart isn't taken for one from after it.
  last_session = Random.below(1 << 62)
  shared_state.new(Finder(timeout, last_session), Finder.visit_tables)
}

// ## Rounds

// What a round made of the cycles that had been confirmed.
pub data Findings {
  verdicts: List<Verdict> = [],       // These may yet be withdrawn before any shard is told.
  stalemates: List<List<Step>> = [],  // New cycles whose transactions are all protected.
}

// Names victims for the cycles that have been confirmed, and looks for new cycles.
pub fn Finder.run_round(edit self, now: MonotonicTime) -> Findings {
  // A victim whose shard has been told stays set aside for the whole timeout, unless it refuses.
  claim @keeps_victims(old self, now)

  // That timeout starts again in each round that its order outlasts.
  claim @has_renewed_victims(now)

  // Nobody's waits are ignored for an abort that can't be coming.
  claim @has_reason_for_each_victim()

  // What's over goes first, so that it can't sway this round. A victim that's let go has its waits
  // counted again, and a stalemate that has ended no longer stands in for others in the log.
  let_off = @retire_victims(now)
  @forget_ended_stalemates()

  // The retries say which cycles get their victims first, so they're updated before any is named.
  answered = @answered_knots()
  if @needs_search or not answered.is_empty() { @retries = Frozen.of(@next_retries(let_off)) }

  // Settling comes before the search, since it frees its knots' waits for other cycles, and sets
  // aside the victims whose waits the search has to ignore.
  knots_before = @knots.size()
  findings = @settle_knots(answered, now)
  has_settled_only_some = 0 < @knots.size() < knots_before
  if @needs_search { @search() }

  // That search may have put the freed waits straight into new knots, while older knots still hold
  // theirs. A cycle through both kinds could go on like that, and never have all its waits free at
  // once. There's no such risk if no knot closed, or if they all did and every wait was searched.
  if has_settled_only_some { @search_widely() }
  findings
}
