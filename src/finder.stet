// The state that all connections share, and the rounds in which cycles are found and broken. A
// change runs on a draft, so if it fails or panics, the state stays as it was.
part finder_retries, finder_terms

import shared_state { SharedState, Table, Visitor }
import ./refusal { Refusal }
import ./shard { Request, Shard }
import ./verdict { Step, Verdict, Weights }
import ./victims
import ./wait_graph
import ./waits { Link, Report, Session, Transaction, WaitId }

const max_aborts_per_reply = 100  // Any others follow as these are carried out.

pub type Timeout = Duration where it > 0s

pub shared port Shared = SharedState<Finder>

pub type Finder {
  timeout: Timeout,
  last_session: Int,  // Sessions count up, so none is given out twice.
  shards: Table<Text, Shard> = Table(),
  knots: Table<Int, Knot> = Table(),  // Those that have been found, and await confirmation.
  knots_found: Int = 0,
  needs_search: Bool = false,  // Whether a cycle may have appeared since the last search.

  // Each shard's orders to abort, which stand until their victim is protected, or their cycle comes
  // apart or gets another victim.
  orders: Table<Text, List<Frozen<Verdict>>> = Table(),

  // Other shards may list a victim's waits until they hear of the abort, so those are ignored for a
  // while, or a second victim could be named for nothing.
  set_aside: Table<Transaction, Victim> = Table(),

  // The last knot that had been found when each victim became protected. Its cycles have to be
  // confirmed afresh, so its waits don't count in that knot or any earlier one.
  stale_through: Table<Transaction, Int> = Table(),

  // The tangles that are being tried again, since a victim in them was let off.
  retries: Frozen<Retries> = Frozen.of(Retries {}),

  // The stalemates that a round has told of and that still hold, each under its first wait.
  stuck: Table<(Session, WaitId), List<Link>> = Table(),
}
  claim every name: Text {
    if @shards.get(name) is some(shard) { Int(shard.session) <= @last_session }
  }

  // **No revival.** A wait that's no longer listed, for whatever reason, has ended. It stays ended,
  // and so is never listed again.
  claim every method {
    every link: Link {
      if (old self).is_listed(link) { @is_listed(link) or @has_ended(link) }
    }
  }

  claim every method {
    every link: Link {
      if (old self).has_ended(link) { @has_ended(link) and not @is_listed(link) }
    }
  }

  // **Found first.** A knot is made of waits that are all listed at that moment, and each needs a
  // ticket that its shard hasn't been sent yet. A knot never changes after that.
  claim every pub method {
    every id: Int {
      if @knots.get(id) is some(knot) {
        (old @knots).get(id) == knot or (old self).could_open(knot)
      }
    }
  }

  // **Two knots at most.** A wait is in one ordinary knot and one wide one at most, so a slow shard
  // can't make the server pile up copies of its waits.
  claim every first: Int, second: Int, link: Link, is_wide: Bool {
    if @knot_holds(first, link, is_wide) and @knot_holds(second, link, is_wide) { first == second }
  }

  // **Then confirmed.** An order is only made for a cycle in a knot that an earlier round found,
  // once each of its waits' tickets has been quoted.
  claim every pub method {
    every name: Text {
      every verdict in @orders_of(name) {
        (old self).orders_of(name).has(verdict) or (old self).has_confirmed(verdict)
      }
    }
  }

  // **True amounts.** A new order weighs each transaction by its work and its protection in all
  // the latest lists.
  claim every pub method {
    every name: Text {
      every verdict in @orders_of(name) {
        (old self).orders_of(name).has(verdict) or (old self).has_weighed(verdict)
      }
    }
  }

  // **Set aside.** A victim is set aside for as long as it has an order, and only a round can let
  // it go.
  claim every name: Text {
    every verdict in @orders_of(name) { @set_aside.has(verdict.victim()) }
  }

  // **Protected.** No victim is protected unless its order has been marked as over.
  claim every transaction: Transaction {
    if @set_aside.get(transaction) is some(victim) and @protects(transaction) {
      victim.was_protected
    }
  }

  // **Protections last.** Only a report or a timeout changes what a shard protects.
  claim every pub method except [accept, drop_silent_shards] {
    every name: Text, transaction: Transaction {
      @is_protected_by(name, transaction) == (old self).is_protected_by(name, transaction)
    }
  }

  claim every pub method except [accept, run_round, note_overdue_orders] {
    identical(@set_aside, old @set_aside)
  }

data Victim {
  last_wanted: MonotonicTime,         // When its order was last sent, or last seen to stand.
  first_told: MonotonicTime? = none,  // When a reply first had its order. It only ever has one.
  told_session: Session? = none,      // Whose reply that was.
  was_overdue: Bool = false,          // Whether its order has been noted as overdue.
  was_protected: Bool = false,        // By any report since it was chosen, which ends its order.
  was_refused: Bool = false,          // Whether the session that was told has protected it.
}

fn Victim.was_told(self) -> Bool { @first_told is not none }

// Whether an order that no longer stands may yet take effect.
fn Victim.may_be_aborted(self, now: MonotonicTime, timeout: Timeout) -> Bool {
  @was_told() and not @was_refused and now - @last_wanted <= timeout
}

// The waits of some cycles that share transactions. A wait is in two knots at most, of which one
// is wide.
data Knot {
  id: Int,  // They count up, in the order that knots are found.
  questions: List<Question>,
  is_wide: Bool,  // Whether it was found among all the waits, even those in other knots.
}

// A wait that its shard has been asked to confirm, by quoting this ticket or a later one.
data Question { link: Link, ticket: Int }

// What a shard is told in reply to a report.
pub data Reply {
  request: Request?,
  aborts: List<Frozen<Verdict>>,
  new_aborts: List<Frozen<Verdict>> = [],  // Those of them that no earlier reply has had.
  withdrawn: List<Frozen<Verdict>> = [],   // Sent orders, of any shard, that its protections end.
}

// What a round made of the cycles that had been confirmed.
pub data Findings {
  verdicts: List<Verdict> = [],       // These may yet be withdrawn before any shard is told.
  stalemates: List<List<Step>> = [],  // New cycles whose transactions are all protected.
}

pub fn Finder.new(timeout: Timeout, last_session: Int = 0) -> Finder {
  Finder { timeout, last_session }
}

fn Finder.visit_tables(edit self, edit visitor: Visitor) {
  @shards.visit(edit visitor)
  @knots.visit(edit visitor)
  @orders.visit(edit visitor)
  @set_aside.visit(edit visitor)
  @stale_through.visit(edit visitor)
  @stuck.visit(edit visitor)
}

pub fn new(timeout: Timeout) -> SharedState<Finder> {
  // It's random so that a session from before a restart isn't taken for one from after it.
  last_session = Random.below(1 << 62)
  shared_state.new(Finder(timeout, last_session), Finder.visit_tables)
}

// ## Calls from shards

// Starts a session, and forgets the shard's waits and work. Its protections are kept, since a
// prepared transaction outlasts a session.
pub fn Finder.join(edit self, name: Str, now: MonotonicTime) -> Session {
  claim Int(result) > old @last_session and Int(result) == @last_session
  claim @shards.get(name) is some(shard)
    and shard.waits.is_empty()
    and shard.work.is_empty()
    and shard.report_number == 0

  @last_session += 1
  session = Session(@last_session)
  protected = @shards.get(name)?.protected else Set()
  @shards.put(name, Shard(session, now, protected))
  session
}

pub fn Finder.accept(edit self, name: Str, report: Report, now: MonotonicTime) -> Reply {
  // **Late reports.** One is refused if it was overtaken or its session has ended, and then no
  // shard's record changes. Any other that keeps to the protocol becomes its shard's list.
  claim succeeds == ((old @shards).get(name) is some(shard) and shard.would_accept(report))
  claim every other: Text {
    if fails or other != name { identical(@shards.get(other), (old @shards).get(other)) }
  }

  claim if succeeds { @shards.get(name) is some(shard) and shard.holds(report) }

  // **Tickets.** A shard's record has the highest that a reply has sent it, and the highest that a
  // report has quoted, which was sent before that report arrived.
  claim if succeeds {
    (old @shards).get(name) is some(was)
      and @shards.get(name) is some(shard)
      and shard.ticket_sent == max(was.ticket_sent, result.request?.ticket else 0)
      and shard.ticket_quoted == max(was.ticket_quoted, report.ticket)
      and report.ticket <= was.ticket_sent
  }

  // A reply only has orders that a round has made for this shard, and whose waits are all listed.
  claim if succeeds {
    every verdict in result.aborts {
      (old self).orders_of(name).has(verdict)
        and every step in verdict.cycle { @is_listed(step.link) }
    }
  }

  // **One victim.** No reply orders an abort for a cycle in which anyone else is set aside.
  claim if succeeds {
    every verdict in result.aborts {
      every step in verdict.cycle {
        step.link.wait.waiter == verdict.victim() or not @set_aside.has(step.link.wait.waiter)
      }
    }
  }

  // **Never the protected.** No reply orders an abort of a transaction that any latest list
  // protects, or that any report has protected since it was chosen.
  claim if succeeds {
    every verdict in result.aborts {
      not @protects(verdict.victim()) and not @was_protected(verdict.victim())
    }
  }

  // **Withdrawn.** A sent order that this report protects its victim from has its timeout start
  // now.
  claim if succeeds {
    every shard: Text {
      every verdict in (old self).orders_of(shard) {
        if report.protected.has(verdict.victim()) and (old self).is_under_way(verdict) {
          result.withdrawn.has(verdict) and @set_aside.get(verdict.victim())?.last_wanted == now
        }
      }
    }
  }

  // An order is new just if its victim wasn't noted as told before.
  claim if succeeds {
    every verdict: Frozen<Verdict> {
      result.new_aborts.has(verdict)
        == (result.aborts.has(verdict)
          and (old @set_aside).get(verdict.victim())?.first_told is none)
    }
  }

  // The reply's victims are noted as told, and the report's as protected. Nothing else about
  // victims changes.
  claim every victim: Transaction {
    if succeeds and result.aborts.any(verdict => verdict.victim() == victim) {
      @has_told(old self, victim, report.session, now)
    } else if succeeds {
      @set_aside.get(victim)
        == after_protections((old @set_aside).get(victim), victim, report, result.withdrawn, now)
    } else {
      @set_aside.get(victim) == (old @set_aside).get(victim)
    }
  }

  withdrawn = @sent_orders_against(report.protected)
  edit shard = @shards.get_to_edit(name) else fail Refusal.session
  highest_before = shard.highest_wait
  shard.accept(report, now)
  if shard.highest_wait > highest_before { @needs_search = true }
  request = shard.make_request()
  for victim in note_protections(edit @set_aside, report, withdrawn, now) {
    @stale_through.put(victim, @knots_found)
  }

  spec noted = self
  aborts = @orders_for(name)
  new_aborts = aborts.filter(verdict => not @set_aside.at(verdict.victim()).was_told())
  for at, verdict in aborts {
    invariant every victim: Transaction { @set_aside.has(victim) == (old @set_aside).has(victim) }
    invariant every victim: Transaction {
      if aborts[..at].any(sent => sent.victim() == victim) {
        @has_told(noted, victim, report.session, now)
      } else {
        @set_aside.get(victim) == noted.set_aside.get(victim)
      }
    }

    edit told = @set_aside.at_to_edit(verdict.victim())
    told.last_wanted = now
    told.first_told = told.first_told else now
    told.told_session = report.session
  }

  Reply { request, aborts, new_aborts, withdrawn }
}

// Returns the report that a shard's `SAME` stands for.
pub fn Finder.expand_same(self, name: Str, heading: Report) -> Report {
  // **The same list.** It's this session's list with the number just before, and `accept` takes it.
  claim succeeds == (@shards.get(name) is some(shard) and shard.would_expand(heading))
  claim if succeeds {
    @shards.get(name) is some(shard)
      and shard.is_repeated_by(result, heading)
      and shard.would_accept(result)
  }

  shard = @shards.get(name) else fail Refusal.session
  shard.expand_same(heading)
}

// The standing orders to abort any of these, that a reply has had.
fn Finder.sent_orders_against(self, transactions: Set<Transaction>) -> List<Frozen<Verdict>> {
  claim every name: Text {
    every verdict in @orders_of(name) {
      if transactions.has(verdict.victim()) and @is_under_way(verdict) { result.has(verdict) }
    }
  }

  told = transactions.filter(transaction => {
    @set_aside.get(transaction) is some(victim) and victim.was_told() and not victim.was_protected
  })

  if told.is_empty() { return [] }

  var sent = List<Frozen<Verdict>>()
  names = @orders.keys()
  prove every name: Text {
    if @orders.has(name) { names.has(name) }
  }

  for at, name in names {
    invariant every done in names[..at] {
      every verdict in @orders_of(done) {
        if told.has(verdict.victim()) and @still_stands(verdict) { sent.has(verdict) }
      }
    }

    sent += @orders.at(name)
      .filter(verdict => told.has(verdict.victim()) and @still_stands(verdict))
  }

  sent
}

// Marks the victims that a report protects, since it may be replaced before any round sees it.
// Returns them.
fn note_protections(
  edit set_aside: Table<Transaction, Victim>,
  report: Report,
  withdrawn: [Frozen<Verdict>],
  now: MonotonicTime,
) -> Set<Transaction> {
  claim every transaction: Transaction {
    set_aside.get(transaction)
      == after_protections((old set_aside).get(transaction), transaction, report, withdrawn, now)
  }

  wanted_until_now = Set.of(withdrawn.map(verdict => copy verdict.victim()))
  protected = report.protected.filter(transaction => set_aside.has(transaction))
  for transaction in protected {
    invariant every other: Transaction {
      set_aside.get(other)
        == if _rest.has(other) {
          (old set_aside).get(other)
        } else {
          after_protections((old set_aside).get(other), other, report, withdrawn, now)
        }
    }

    edit victim = set_aside.at_to_edit(transaction)
    victim.was_protected = true
    if victim.told_session == report.session { victim.was_refused = true }
    if wanted_until_now.has(transaction) { victim.last_wanted = now }
  }

  protected
}

// How many lines a shard's latest list has.
pub fn Finder.lines_of(self, name: Str) -> Int {
  shard = @shards.get(name) else return 0
  shard.waits.size + shard.work.size + shard.protected.size
}

pub fn Finder.total_lines(self) -> Int { @shards.keys().sum(name => @lines_of(name)) }

fn Finder.orders_for(self, name: Str) -> List<Frozen<Verdict>> {
  claim every verdict in result { @orders_of(name).has(verdict) }

  // Nobody is told to abort for a cycle that's known to have come apart.
  claim every verdict in result {
    every step in verdict.cycle { @is_listed(step.link) }
  }

  claim every verdict in result { not @has_other_victim(verdict) }
  claim every verdict in result { not @was_protected(verdict.victim()) }

  var standing = List<Frozen<Verdict>>()
  for verdict in @orders.get(name) else return [] {
    if standing.size == max_aborts_per_reply { break }
    if @still_stands(verdict) { standing.push(verdict) }
  }

  standing
}

fn Finder.still_stands(self, verdict: Verdict) -> Bool {
  verdict.cycle.all(step => @is_listed(step.link))
    and not @has_other_victim(verdict)
    and @set_aside.get(verdict.victim()) is some(victim)
    and not victim.was_protected
}

// A transaction that was spared in one cycle can become the victim of one that's found later.
fn Finder.has_other_victim(self, verdict: Verdict) -> Bool {
  verdict.cycle[1..].any(step => @set_aside.has(step.link.wait.waiter))
}

// Whether the latest list of a link's shard still has it.
fn Finder.is_listed(self, link: Link) -> Bool {
  @shards.get(link.shard) is some(shard)
    and shard.session == link.session
    and shard.waits.get(link.id) == link.wait
}

fn Finder.is_protected(self, transaction: Transaction) -> Bool {
  @shards.any((_, shard) => shard.protected.has(transaction))
}

// ## Rounds

// Ends the sessions of shards that have stopped answering, so that their waits don't hold up the
// other cycles in their knots. Returns their names.
pub fn Finder.drop_silent_shards(edit self, now: MonotonicTime) -> List<Text> {
  // A shard is dropped just if the whole timeout has passed, and is otherwise left as it was.
  claim every name: Text {
    if (old @shards).get(name) is some(shard) and now - shard.last_heard <= @timeout {
      identical(@shards.get(name), (old @shards).get(name))
    } else {
      not @shards.has(name)
    }
  }

  silent = @shards.keys_where((_, shard) => now - shard.last_heard > @timeout)
  prove every name: Text {
    silent.has(name) == (@shards.get(name) is some(shard) and now - shard.last_heard > @timeout)
  }

  for at, name in silent {
    invariant every other: Text {
      if silent[..at].has(other) {
        not @shards.has(other)
      } else {
        identical(@shards.get(other), (old @shards).get(other))
      }
    }

    @shards.remove(name)
  }

  silent
}

// Returns the orders that still stand a whole timeout after a reply first had them, each only once.
pub fn Finder.note_overdue_orders(edit self, now: MonotonicTime) -> List<Frozen<Verdict>> {
  // Their victims are noted as overdue, and nothing else changes.
  claim identical(self, Finder { ..old self, set_aside: @set_aside })
  claim @has_noted_overdue(old self, result)

  overdue = @orders.keys().flat_map(name => {
    @orders.at(name).filter(verdict => @is_newly_overdue(verdict, now))
  })

  for at, verdict in overdue {
    invariant @has_noted_overdue(old self, overdue[..at])

    @set_aside.at_to_edit(verdict.victim()).was_overdue = true
  }

  overdue
}

fn Finder.is_newly_overdue(self, verdict: Verdict, now: MonotonicTime) -> Bool {
  @set_aside.get(verdict.victim()) is some(victim)
    and not victim.was_overdue
    and victim.first_told is some(told)
    and now - told > @timeout
    and @still_stands(verdict)
}

pub fn Finder.run_round(edit self, now: MonotonicTime) -> Findings {
  // A victim whose shard has been told stays set aside for the whole timeout, unless it refuses.
  claim @keeps_victims(old self, now)

  // That timeout starts again in each round that its order outlasts.
  claim @has_renewed_victims(now)

  // Nobody's waits are ignored for an abort that can't be coming.
  claim @has_reason_for_each_victim()

  let_off = @retire_victims(now)
  @forget_ended_stalemates()
  answered = @answered_knots()
  if @needs_search or not answered.is_empty() { @retries = Frozen.of(@next_retries(let_off)) }
  knots_before = @knots.size()
  findings = @settle_knots(answered, now)
  has_settled_only_some = 0 < @knots.size() < knots_before
  if @needs_search { @search() }
  if has_settled_only_some { @search_widely() }
  findings
}

// ## Finding cycles

// Finds the cycles among the waits that aren't in a knot yet.
fn Finder.search(edit self) {
  claim @has_heard_the_same(old self) and @has_opened_knots_from(old self)

  @open_knots(wait_graph.find_knots(@links_except(@knots_by_wait())), is_wide: false)
  @needs_search = false
}

// Finds the cycles that no one knot has all of. If their waits' knots close at different times, and
// each wait goes straight into another, `search` never sees them together. Only one such search has
// knots open at a time, or a slow shard could pile up copies of its knot.
fn Finder.search_widely(edit self) {
  claim @has_heard_the_same(old self) and @has_opened_knots_from(old self)

  if @knots.any((_, knot) => knot.is_wide) { return }
  prove every id: Int {
    if @knots.get(id) is some(knot) { not knot.is_wide }
  }

  knot_of = @knots_by_wait()
  split = wait_graph.find_knots(@links_except(Map())).filter(links => {
    knots = links.map(link => knot_of.get(link.key()) else 0)
    knots.min() != knots.max()
  })

  @open_knots(split, is_wide: true)
}

// Makes a knot of each group, and asks its shards about it.
fn Finder.open_knots(edit self, groups: [List<Link>], is_wide: Bool) {
  proved require every links in groups {
    every link in links { @is_listed(link) and @is_free(link, is_wide) }
  }

  proved require wait_graph.are_disjoint(groups)
  claim @has_heard_the_same(old self) and @has_opened_knots_from(old self)

  for at, links in groups {
    invariant @has_heard_the_same(old self) and @has_opened_knots_from(old self)
    invariant every later in at..groups.size {
      every link in groups[later] { @is_free(link, is_wide) }
    }

    var questions = List<Question>()
    for link in links {
      invariant @has_heard_the_same(old self)
      invariant every question in questions {
        (old self).could_ask(question) and links.has(question.link)
      }

      questions.push(@ask_about(link))
    }

    @knots_found += 1
    @knots.put(@knots_found, Knot { id: @knots_found, questions, is_wide })
  }
}

fn Finder.ask_about(edit self, link: Link) -> Question {
  // The question needs a ticket that the shard can only get after the cycle was found.
  claim result.link == link
  claim (old @shards).get(link.shard) is some(shard) and result.ticket > shard.ticket_sent

  Question { link, ticket: @shards.at_to_edit(link.shard).ask_about(link.id) }
}

// The id of a knot that each wait is in.
fn Finder.knots_by_wait(self) -> Map<(Session, WaitId), Int> {
  claim every id: Int, link: Link, is_wide: Bool {
    if @knot_holds(id, link, is_wide) { result.has(link.key()) }
  }

  var knot_of = Map<(Session, WaitId), Int>()
  ids = @knots.keys()
  prove every id: Int {
    if @knots.has(id) { ids.has(id) }
  }

  for at, id in ids {
    invariant every done in ids[..at] {
      every question in @knots.at(done).questions { knot_of.has(question.link.key()) }
    }

    spec before = knot_of
    questions = @knots.at(id).questions
    for position, question in questions {
      invariant every key, _ in before { knot_of.has(key) }
      invariant every done in questions[..position] { knot_of.has(done.link.key()) }

      knot_of[question.link.key()] = id
    }
  }

  knot_of
}

// The waits to search, which never include a victim's.
fn Finder.links_except(self, left_out: Map<(Session, WaitId), Int>) -> List<Link> {
  // Only waits that are in the latest lists are searched.
  claim every link in result { @is_listed(link) and not @has_ended(link) }
  claim every link in result { not left_out.has(link.key()) }

  @links_where((key, waiter) => not left_out.has(key) and not @set_aside.has(waiter))
}

// The listed waits whose key and waiter pass a test.
fn Finder.links_where(
  self,
  is_wanted: pure fn((Session, WaitId), Transaction) -> Bool,
) -> List<Link> {
  claim every link in result { @is_listed(link) and is_wanted(link.key(), link.wait.waiter) }

  var links = List<Link>()
  for name in @shards.keys().sorted() {
    shard = @shards.at(name)
    for id, wait in shard.waits {
      if is_wanted((shard.session, id), wait.waiter) {
        links.push(Link { shard: name, session: shard.session, id, wait })
      }
    }
  }

  links
}

// ## Naming victims

// The knots whose waits have all been confirmed or have ended. Waiting for the whole knot lets one
// victim serve for several of its cycles.
fn Finder.answered_knots(self) -> List<Int> {
  @knots.keys_where((_, knot) => {
    knot.questions.all(question => @is_confirmed(question) or not @is_listed(question.link))
  })
}

// Closes these knots, and breaks what's left of their cycles.
fn Finder.settle_knots(edit self, answered: [Int], now: MonotonicTime) -> Findings {
  claim every id: Int {
    @knots.get(id) is none or @knots.get(id) == (old @knots).get(id)
  }

  claim every name: Text {
    every verdict in @orders_of(name) {
      (old self).orders_of(name).has(verdict)
        or ((old self).has_confirmed(verdict) and (old self).has_weighed(verdict))
    }
  }

  claim @has_added_victims(old self, now)

  if answered.is_empty() { return Findings {} }

  weights = Weights { work: @total_work(), protected: @all_protected() }
  stalemates = @note_stalemates(answered, weights)
  var verdicts = List<Verdict>()
  for id in answered.sorted() {
    invariant @has_added_victims(old self, now)
    invariant every other: Int {
      @knots.get(other) is none or @knots.get(other) == (old @knots).get(other)
    }

    invariant every name: Text {
      every verdict in @orders_of(name) {
        (old self).orders_of(name).has(verdict)
          or ((old self).has_confirmed(verdict) and (old self).has_weighed(verdict))
      }
    }

    knot = copy @knots.at(id)
    @knots.remove(id)
    verdicts.append(@settle(knot, weights, now))
  }

  oldest_open = @knots.keys().min()
  @stale_through.retain((_, last) => oldest_open is some(oldest) and oldest <= last)
  @needs_search = true  // The knots' waits may be on other cycles too.
  Findings { verdicts, stalemates }
}

fn Finder.settle(edit self, knot: Knot, weights: Weights, now: MonotonicTime) -> List<Verdict> {
  proved require every transaction: Transaction {
    if @protects(transaction) { weights.protected.has(transaction) }
  }

  claim every name: Text {
    every verdict in @orders_of(name) {
      (old self).orders_of(name).has(verdict)
        or ((old self).confirms(knot, verdict) and verdict.is_weighed_by(weights))
    }
  }

  claim @has_added_victims(old self, now)

  verdicts = @choose_victims(knot, weights)
  for verdict in verdicts {
    invariant @has_added_victims(old self, now)
    invariant every name: Text {
      every made in @orders_of(name) { (old self).orders_of(name).has(made) or verdicts.has(made) }
    }

    @order_abort(verdict, knot, now)
  }

  verdicts
}

fn Finder.choose_victims(self, knot: Knot, weights: Weights) -> List<Verdict> {
  claim every verdict in result { @confirms(knot, verdict) and verdict.is_weighed_by(weights) }
  claim every verdict in result { not @set_aside.has(verdict.victim()) }

  @retries.choose_victims(@confirmed_links(knot), weights)
}

fn Finder.confirmed_links(self, knot: Knot) -> List<Link> {
  claim every link in result {
    not @set_aside.has(link.wait.waiter)
      and any question in knot.questions { question.link == link and @is_confirmed(question) }
  }

  knot.questions
    .filter(question => @is_confirmed(question) and @counts_in(knot, question.link.wait.waiter))
    .map(question => question.link)
}

fn Finder.counts_in(self, knot: Knot, waiter: Transaction) -> Bool {
  not @set_aside.has(waiter) and not (@stale_through.get(waiter) is some(last) and knot.id <= last)
}

fn Finder.is_confirmed(self, question: Question) -> Bool {
  @is_listed(question.link) and @shards.at(question.link.shard).ticket_quoted >= question.ticket
}

// What each transaction has done, on all shards together.
fn Finder.total_work(self) -> Map<Transaction, Int> {
  claim every transaction: Transaction {
    (result.get(transaction) else 0) == @work_on(@shards.keys(), transaction)
  }

  var totals = Map<Transaction, Int>()
  names = @shards.keys()
  for at, name in names {
    invariant every transaction: Transaction {
      (totals.get(transaction) else 0) == @work_on(names[..at], transaction)
    }

    spec before = totals
    shard = @shards.at(name)
    for transaction, work in shard.work {
      invariant every other: Transaction {
        (totals.get(other) else 0)
          == (before.get(other) else 0)
            + (if _rest.has(other) { 0 } else { Int(shard.work.get(other) else 0) })
      }

      totals.get_or_insert(transaction, 0) += work
    }
  }

  totals
}

fn Finder.all_protected(self) -> Set<Transaction> {
  claim every transaction: Transaction { result.has(transaction) == @protects(transaction) }

  var protected = Set<Transaction>()
  names = @shards.keys()
  prove every name: Text {
    if @shards.has(name) { names.has(name) }
  }

  for at, name in names {
    invariant every transaction in protected { @protects(transaction) }
    invariant every done in names[..at] {
      every transaction in @shards.at(done).protected { protected.has(transaction) }
    }

    protected.add_all(@shards.at(name).protected)
  }

  protected
}

// This is the only place where an order is made. It goes to the shard where the victim waits.
fn Finder.order_abort(edit self, verdict: Verdict, knot: Knot, now: MonotonicTime) {
  // **Confirmed.** Each wait was asked about when the cycle was found. The same session of its
  // shard has quoted that ticket since, and still lists that very wait.
  proved require @confirms(knot, verdict)
  proved require not @protects(verdict.victim())
  claim @set_aside.get(verdict.victim()) == Victim { last_wanted: now }
  claim @has_order_for(verdict.victim())
  claim every other: Transaction {
    if (old self).has_order_for(other) { @has_order_for(other) }
  }

  claim every other: Transaction {
    other == verdict.victim() or @set_aside.get(other) == (old @set_aside).get(other)
  }

  claim every name: Text {
    every made in @orders_of(name) { (old self).orders_of(name).has(made) or made == verdict }
  }

  @orders.get_or_insert(verdict.link().shard, []).push(Frozen.of(verdict))
  @set_aside.put(verdict.victim(), Victim { last_wanted: now })
}

// Drops the orders that no longer stand, and lets go of the victims whose abort can't be coming.
// Returns those of them that no reply has named.
fn Finder.retire_victims(edit self, now: MonotonicTime) -> List<Transaction> {
  claim @keeps_victims(old self, now) and @has_renewed_victims(now)
  claim @has_reason_for_each_victim()
  claim every name: Text {
    every verdict in @orders_of(name) { (old self).orders_of(name).has(verdict) }
  }

  @withdraw_orders()
  wanted = @victims_with_orders()
  for victim in wanted {
    invariant @keeps_victims(old self, now)
    invariant every done in wanted { _rest.has(done) or @set_aside.get(done)?.last_wanted == now }

    @set_aside.get_or_insert(victim, Victim { last_wanted: now }).last_wanted = now
  }

  released = @set_aside.keys_where((transaction, victim) => {
    not wanted.has(transaction) and not victim.may_be_aborted(now, @timeout)
  })

  let_off = released.filter(victim => not @set_aside.at(victim).was_told())
  spec renewed = @set_aside
  prove every victim in released {
    renewed.get(victim) is some(row)
      and not wanted.has(victim)
      and (not row.was_told() or row.was_refused or now - row.last_wanted > @timeout)
  }

  prove every victim: Transaction {
    if renewed.get(victim) is some(row) {
      row.was_told() or wanted.has(victim) or released.has(victim)
    }
  }

  for at, victim in released {
    invariant every other: Transaction {
      @set_aside.get(other) == if released[..at].has(other) { none } else { renewed.get(other) }
    }

    @set_aside.remove(victim)
  }

  // Any of them that's still waiting was never aborted.
  if not released.is_empty() { @needs_search = true }
  let_off
}

fn Finder.withdraw_orders(edit self) {
  claim every name: Text {
    every verdict in @orders_of(name) { (old self).orders_of(name).has(verdict) }
  }

  for name in @orders.keys() {
    invariant every shard: Text {
      every verdict in @orders_of(shard) { (old self).orders_of(shard).has(verdict) }
    }

    standing = @orders.at(name).filter(verdict => @still_stands(verdict))
    if standing.is_empty() { @orders.remove(name) } else { @orders.put(name, standing) }
  }
}

fn Finder.victims_with_orders(self) -> Set<Transaction> {
  claim every victim in result { @has_order_for(victim) }
  claim every name: Text {
    every verdict in @orders_of(name) { result.has(verdict.victim()) }
  }

  var wanted = Set<Transaction>()
  names = @orders.keys()
  prove every name: Text {
    if @orders.has(name) { names.has(name) }
  }

  for at, name in names {
    invariant every victim in wanted { @has_order_for(victim) }
    invariant every done in names[..at] {
      every verdict in @orders_of(done) { wanted.has(verdict.victim()) }
    }

    wanted.extend(@orders.at(name).map(verdict => verdict.victim()))
  }

  wanted
}

// ## Stalemates
//
// A cycle whose transactions are all protected has its knot closed like any other, and is then
// found and confirmed again. So its waits are free for other cycles, and it gets a victim once it
// can have one.

// Returns one cycle from each group of stalemates in these knots, unless it has a noted one.
fn Finder.note_stalemates(edit self, knot_ids: [Int], weights: Weights) -> List<List<Step>> {
  if weights.protected.is_empty() { return [] }

  var noted = Set<Transaction>()
  @stuck.each((_, cycle) => noted.add(cycle[0].wait.waiter))
  tangles = knot_ids.flat_map(id => {
    links = @confirmed_links(@knots.at(id)).filter(link => weights.protected.has(link.wait.waiter))
    wait_graph.find_knots(links)
      .filter(tangle => not tangle.any(link => noted.has(link.wait.waiter)))
  })

  if tangles.is_empty() { return [] }

  // A knot may have only part of a group.
  group_of = @stalemate_groups(weights.protected)
  var served = Set.of(noted.keys().map(waiter => group_of[waiter])), cycles = List<List<Step>>()
  for tangle in tangles {
    if not served.add(group_of[tangle[0].wait.waiter]) { continue }
    cycle = wait_graph.find_cycle(tangle)
    cycles.push(cycle.map(link => weights.weigh(link)))
    @stuck.put(cycle[0].key(), cycle)
  }

  cycles
}

// Numbers the groups of stalemates that share transactions, and gives each transaction's number.
fn Finder.stalemate_groups(self, protected: Set<Transaction>) -> Map<Transaction, Int> {
  var group_of = Map<Transaction, Int>()
  for group, links in wait_graph.find_knots(@links_where((_, waiter) => protected.has(waiter))) {
    for link in links { group_of[link.wait.waiter] = group }
  }

  group_of
}

fn Finder.forget_ended_stalemates(edit self) {
  ended = @stuck.keys_where((_, cycle) => {
    not cycle.all(link => @is_listed(link) and @is_protected(link.wait.waiter))
  })

  for key in ended { @stuck.remove(key) }
}
