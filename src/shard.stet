// What the server knows about one session of a shard, and the rules for believing its reports.
import ./refusal { Refusal }
import ./waits { Heading, Report, Session, Transaction, WaitId, WaitingList }

pub type Shard {
  pub readonly session: Session,
  pub readonly last_heard: MonotonicTime,  // When it joined, or last reported as it was asked to.
  pub readonly report_number: Int = 0,
  pub readonly list: WaitingList,  // Until its first report, just an earlier session's protections.
  pub readonly highest_wait: Int = 0,  // The highest id that any accepted report has had.

  // Tickets count up from 1. A report that quotes one was taken after the shard received it.
  pub readonly ticket_issued: Int = 0,
  pub readonly ticket_sent: Int = 0,
  pub readonly ticket_quoted: Int = 0,
  unconfirmed: Map<Int, WaitId> = Map(),  // The wait that each unanswered ticket is for.
}
  claim 0 <= @ticket_quoted <= @ticket_sent <= @ticket_issued
  claim every id, _ in @list.waits { id <= @highest_wait }

  // **No revival.** A wait that has ended stays ended, whatever reports arrive.
  claim every method {
    every id: WaitId {
      if (old self).has_ended(id) { @has_ended(id) }
    }
  }

  // A ticket that has been sent is never taken for a fresh one again.
  claim every method { @ticket_sent >= old @ticket_sent }

  // Only a report changes the list that's held, or its number.
  claim every method except [accept] { @report_number == old @report_number and @list == old @list }

// Asks a shard to send a fresh list, which confirms those of these waits that it still has.
pub data Request { ticket: Int, waits: List<WaitId> }

pub fn Shard.new(session: Session, now: MonotonicTime, take protected: Set<Transaction>) -> Shard {
  Shard { session, last_heard: now, list: WaitingList { protected } }
}

// This includes a wait that began and ended without being in any report that arrived in time.
pub spec fn Shard.has_ended(self, id: WaitId) -> Bool {
  id <= @highest_wait and not @list.waits.has(id)
}

// Whether a report is this session's newest, quotes no ticket that wasn't sent, and reuses no id.
pub spec fn Shard.would_accept(self, report: Report) -> Bool {
  report.heading.session == @session
    and report.heading.number > @report_number
    and report.heading.ticket <= @ticket_sent
    and every id, wait in report.list.waits { id > @highest_wait or @list.waits.get(id) == wait }
}

// Whether this is the latest report, with nothing left over from an earlier one.
pub spec fn Shard.holds(self, report: Report) -> Bool {
  @session == report.heading.session
    and @report_number == report.heading.number
    and @list == report.list
}

// Whether a heading passes a report's checks, and comes straight after the list that's held.
pub spec fn Shard.would_expand(self, heading: Heading) -> Bool {
  heading.session == @session
    and heading.ticket <= @ticket_sent
    and @report_number >= 1
    and heading.number == @report_number + 1
}

// Whether a report is the list that's held, under this heading, which comes straight after it.
pub spec fn Shard.is_repeated_by(self, report: Report, heading: Heading) -> Bool {
  report.heading == heading
    and report.list == @list
    and heading.session == @session
    and heading.number == @report_number + 1
}

// Replaces the waiting list with a newer one.
pub fn Shard.accept(edit self, report: Report, now: MonotonicTime) {
  // **Late reports.** One that was overtaken, or is from another session, changes nothing.
  claim succeeds == (old self).would_accept(report)
  claim if fails { identical(self, old self) }
  claim if succeeds { @holds(report) }
  claim if succeeds {
    @ticket_quoted == max(old @ticket_quoted, report.heading.ticket)
  }

  claim @ticket_sent == old @ticket_sent

  // A wait that the new list leaves out has ended for good.
  claim every id, _ in old @list.waits { @list.waits.has(id) or @has_ended(id) }

  // An id never comes to stand for another wait.
  claim every id, wait in old @list.waits {
    @list.waits.get(id) is none or @list.waits.get(id) == wait
  }

  @check_heading(report.heading)
  if not @agrees_with(report) { fail Refusal.reused }

  has_answered = report.heading.ticket > @ticket_quoted
  @highest_wait = max(@highest_wait, report.list.waits.keys().max() else 0)
  @report_number = report.heading.number
  @list = WaitingList {}  // So the old one is freed before the new one is copied.
  @list = report.list
  @ticket_quoted = max(@ticket_quoted, report.heading.ticket)
  @unconfirmed.retain((ticket, id) => ticket > @ticket_quoted and report.list.waits.has(id))

  // A shard that calls but never confirms would hold up its knots just as a silent one does.
  owes_answer = @unconfirmed.any((ticket, _) => ticket <= @ticket_sent)
  if has_answered or not owes_answer { @last_heard = now }
}

// Returns the report that a `SAME` with this heading stands for.
pub fn Shard.expand_same(self, heading: Heading) -> Report {
  claim succeeds == @would_expand(heading)
  claim if succeeds { @is_repeated_by(result, heading) and @would_accept(result) }

  @check_heading(heading)

  // If a number was skipped, the shard means a list that never got here, and that may differ.
  has_previous = @report_number > 0 and @report_number == heading.number - 1
  if not has_previous { fail Refusal.resend }
  Report { heading, list: @list }
}

// However many calls are lost, a SAME never passes an old list off as a fresh one. `taken` is all
// the lists that the shard took, in order, and the server holds one of them or none.
pub proof fn same_is_never_stale(shard: Shard, taken: [Report], at: Int) {
  require every index in 0..taken.size { taken[index].heading.number == index + 1 }
  require shard.report_number == 0 or taken.any(report => shard.holds(report))
  require 1 <= at < taken.size
  require taken[at].list == taken[at - 1].list
  claim if shard.would_expand(taken[at].heading) { shard.list == taken[at].list }
}

fn Shard.check_heading(self, heading: Heading) {
  if heading.session != @session { fail Refusal.session }
  if heading.number <= @report_number { fail Refusal.late }
  if heading.ticket > @ticket_sent { fail Refusal.ticket }
}

// Whether each of a report's waits is either new or just as it was in the last one.
fn Shard.agrees_with(self, report: Report) -> Bool {
  report.list.waits.all((id, wait) => id > @highest_wait or @list.waits.get(id) == wait)
}

// Returns the ticket that a report has to quote to confirm this wait.
pub fn Shard.ask_about(edit self, id: WaitId) -> Int {
  // **Fresh tickets.** The shard hasn't been sent it, so no list that it has taken can quote it.
  claim result > @ticket_sent and @ticket_sent == old @ticket_sent

  @ticket_issued += 1
  @unconfirmed[@ticket_issued] = id
  @ticket_issued
}

// Returns what the next reply has to ask. It's asked until it's answered, as a reply can be lost.
pub fn Shard.make_request(edit self) -> Request? {
  claim (result is none) == (old @unconfirmed).is_empty()
  claim @ticket_sent == (result?.ticket else old @ticket_sent)

  if @unconfirmed.is_empty() { return none }
  @ticket_sent = @ticket_issued
  Request { ticket: @ticket_sent, waits: Set.of(@unconfirmed.values()).keys().sorted() }
}
