// Watches all that the finder is given and all that it says, and checks the rules in NOTES.md. It
// doesn't look at tickets, only at when things really happened.
import /src/finder { Findings, Reply }
import /src/refusal { Refusal }
import /src/verdict { Step, Verdict }
import /src/waits { LinkKey, Report, Session, Transaction, Wait, WaitingList }
import ./database { is_on_cycle, leads_to, shard_names, time_at }
import ./network { Letter }

pub const timeout = 10s

pub type Judge {
  // What the finder has been given.
  sessions: Map<Int, Session> = Map(),  // Each shard's latest.
  pub readonly dropped: Set<Session> = Set(),
  arrived_at: Map<LinkKey, Int> = Map(),  // The step at which it first had each wait.
  newest: Map<Session, Letter> = Map(),   // The last taken of the lists that have arrived.
  // Each shard's last accepted list, until it's dropped.
  protecting: Map<Int, WaitingList> = Map(),

  // What it has said.
  told_at: Map<Transaction, MonotonicTime> = Map(),  // When a reply last named each victim.
  told_in: Map<Transaction, Session> = Map(),        // Who was sent each victim's latest order.
  standing: Map<Transaction, Verdict> = Map(),       // The orders that nothing has withdrawn.
  // Those that rounds have told of, and that still hold.
  pub readonly stalemates: List<List<Step>> = [],

  // How many of each it has seen, so that a test can tell that the checks weren't idle.
  pub readonly victims: Int = 0,
  pub readonly withdrawals: Int = 0,
  pub readonly sames: Int = 0,
  pub readonly resends: Int = 0,
}

pub fn Judge.new() -> Judge { Judge {} }

// ## What it sees

pub fn Judge.see_join(edit self, shard: Int, session: Session) { @sessions[shard] = session }

pub fn Judge.see_drop(edit self, name: Str) {
  shard = shard_names.find(name) else panic("it's a shard")
  @dropped.add(@sessions[shard])
  @newest.swap_remove(@sessions[shard])
  @protecting.swap_remove(shard)
}

// Rule 11: a SAME is never taken for any list but the one that the shard really had.
pub fn Judge.see_expansion(edit self, letter: Letter, expanded: Report) {
  expect expanded == letter.report
  @sames += 1
}

// Rules 3 and 11: a call is refused only if it's stale, or is a SAME for a list that didn't arrive.
pub fn Judge.see_refusal(edit self, letter: Letter, refusal: Refusal) {
  if @is_fresh(letter) {
    expect @has_gap(letter) and refusal is :resend
    @resends += 1
  } else {
    expect refusal is :late | :session
  }
}

pub fn Judge.see_reply(edit self, letter: Letter, reply: Reply, step: Int) {
  expect @is_fresh(letter) and not @has_gap(letter)  // Rules 3 and 11: those are always refused.

  (session, now) = (letter.report.heading.session, time_at(step))
  expect Set.of(reply.withdrawn.map(verdict => copy verdict.victim()))
    == @withdraw(letter.report, now)
  @newest[session] = letter
  @protecting[letter.shard] = letter.report.list
  for id, _ in letter.report.list.waits { _ = @arrived_at.get_or_insert((session, id), step) }

  for verdict in reply.aborts {
    @check_order_stands(verdict)
    @told_at[victim_of(verdict)] = now
    @told_in[victim_of(verdict)] = session
  }

  for verdict in reply.aborts { @check_no_other_victim(verdict, now) }
}

pub fn Judge.see_round(edit self, findings: Findings, step: Int) {
  for verdict in findings.verdicts {
    victim = victim_of(verdict)
    check_cycle_is_closed(verdict.cycle)
    @check_cycle_was_confirmed(verdict.cycle)
    @check_victim_is_cheapest(verdict)
    @check_not_named_lately(victim, time_at(step))

    @standing.retain((_, order) => order.cycle.all(other => other.link.wait.waiter != victim))
    @standing[victim] = verdict
    @told_in.swap_remove(victim)
    @victims += 1
  }

  @stalemates = @stalemates.filter(cycle => @is_stalemate(cycle))
  for cycle in findings.stalemates {
    check_cycle_is_closed(cycle)
    @check_cycle_was_confirmed(cycle)
    @check_stalemate_is_news(cycle)
    @stalemates.push(cycle)
  }
}

// Returns the victims whose sent orders a report's protections withdraw. Such an order's timeout
// starts again, and ends at once if it's refused.
fn Judge.withdraw(edit self, report: Report, now: MonotonicTime) -> Set<Transaction> {
  var withdrawn = Set<Transaction>()
  for victim in report.list.protected {
    if @standing.swap_remove(victim) is some(order)
        and @is_listed(order.cycle)
        and @told_in.has(victim) {
      withdrawn.add(victim)
      @told_at[victim] = now
    }

    if @told_in.get(victim) == report.heading.session { @told_at.swap_remove(victim) }
  }

  @withdrawals += withdrawn.size
  withdrawn
}

// ## The rules on victims

// Rule 1: each wait is in a list that was taken after the finder had the whole cycle. So they all
// stood at that one moment, and the deadlock was real.
fn Judge.check_cycle_was_confirmed(self, cycle: [Step]) {
  links = cycle.map(step => step.link)
  for link in links {
    letter = @newest[link.session]
    expect letter.report.list.waits.get(link.id) == link.wait
    expect links.all(other => letter.taken_at > @arrived_at[(other.session, other.id)])
  }
}

// Rule 2: the waits lead back to the victim, so it isn't merely stuck behind them.
fn check_cycle_is_closed(cycle: [Step]) {
  for at, step in cycle {
    expect step.link.wait.holder == cycle[(at + 1) % cycle.size].link.wait.waiter
  }
}

// Rule 4: the victim is the cheapest that isn't protected, by the newest lists.
fn Judge.check_victim_is_cheapest(self, verdict: Verdict) {
  reports = @newest_reports()
  expect not @is_protected(victim_of(verdict))
  costs = verdict.cycle.filter_map(step => {
    waiter = step.link.wait.waiter
    work = reports.sum(report => Int(report.list.work.get(waiter) else 0))
    expect step.work == work
    expect step.is_protected == @is_protected(waiter)
    if step.is_protected { none } else { (work + 1) * waiter.attempt * waiter.attempt }
  })

  expect costs.min() == costs[0]
}

// Rule 5: any reply may be the one that gets through. So none, not even a repeat, may order an
// abort for a cycle that holds another victim.
fn Judge.check_no_other_victim(self, verdict: Verdict, now: MonotonicTime) {
  for step in verdict.cycle[1..] { @check_not_named_lately(step.link.wait.waiter, now) }
}

// Rule 5: a victim has had the whole timeout in which to go, before it counts in a cycle again.
fn Judge.check_not_named_lately(self, transaction: Transaction, now: MonotonicTime) {
  if @told_at.get(transaction) is some(told) { expect now - told > timeout }
}

// Rule 10: a reply's order hasn't been withdrawn, and its victim isn't protected.
fn Judge.check_order_stands(self, verdict: Verdict) {
  expect @standing.get(victim_of(verdict)) == verdict and not @is_protected(victim_of(verdict))
}

// ## The rules on the log's "no victim" lines, which README.md gives

// A line is true, and its tangle has no other that still is.
fn Judge.check_stalemate_is_news(self, cycle: [Step]) {
  expect @is_stalemate(cycle)
  expect not @has_line_for(cycle[0].link.wait.waiter)
}

// Each tangle of stalemates has a line that's still true.
pub fn Judge.check_stalemates_have_lines(self) {
  // A victim's waits are ignored for a while, even once it's protected.
  waits = @protected_waits().filter(wait => not @told_at.has(wait.waiter))
  expect waits.all(wait => not is_on_cycle(wait, waits) or @has_line_for(wait.waiter))
}

// Whether a stalemate that was told of still holds, and is in this transaction's tangle.
fn Judge.has_line_for(self, member: Transaction) -> Bool {
  waits = @protected_waits()
  @stalemates.any(cycle => {
    named = cycle[0].link.wait.waiter
    leads_to(member, named, waits) and leads_to(named, member, waits)
  })
}

// ## What the finder should know

// Whether a call is from a session that's going on, and hasn't been overtaken.
fn Judge.is_fresh(self, letter: Letter) -> Bool {
  session = letter.report.heading.session
  session == @sessions[letter.shard]
    and not @dropped.has(session)
    and letter.taken_at > (@newest.get(session)?.taken_at else 0)
}

// Whether a call is a SAME whose previous list wasn't the last to be accepted.
fn Judge.has_gap(self, letter: Letter) -> Bool {
  heading = letter.report.heading
  letter.is_same and @newest.get(heading.session)?.report.heading.number != heading.number - 1
}

// The newest reports of all the sessions that are going on.
fn Judge.newest_reports(self) -> List<Report> {
  @sessions.values().filter_map(session => @newest.get(session)?.report)
}

fn Judge.is_listed(self, cycle: [Step]) -> Bool {
  reports = @newest_reports()
  cycle.all(step => reports.any(report => {
    report.heading.session == step.link.session and report.list.waits.has(step.link.id)
  }))
}

// A list's protections outlast its session.
fn Judge.is_protected(self, transaction: Transaction) -> Bool {
  @protecting.any((_, list) => list.protected.has(transaction))
}

fn Judge.is_stalemate(self, cycle: [Step]) -> Bool {
  @is_listed(cycle) and cycle.all(step => @is_protected(step.link.wait.waiter))
}

fn Judge.protected_waits(self) -> List<Wait> {
  waits = @newest_reports().flat_map(report => report.list.waits.values())
  waits.filter(wait => @is_protected(wait.waiter))
}

fn victim_of(verdict: Verdict) -> read Transaction { verdict.cycle[0].link.wait.waiter }
