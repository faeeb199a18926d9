// What the server knows about one session of a shard, and the rules for believing its reports.
import ./refusal { Refusal }
import ./waits { Report, Session, Transaction, Wait, WaitId, Work }

pub type Shard {
  pub readonly session: Session,
  pub readonly report_number: Int = 0,
  pub readonly waits: Map<WaitId, Wait> = Map(),
  pub readonly work: Map<Transaction, Work> = Map(),
  pub readonly highest_wait: Int = 0,  // The highest id that any accepted report has had.
}
  claim every id, _ in @waits { id <= @highest_wait }

  // **No revival.** A wait that has ended stays ended, whatever reports arrive.
  claim every method {
    every id: WaitId {
      if (old self).has_ended(id) { @has_ended(id) }
    }
  }

pub fn Shard.new(session: Session) -> Shard { Shard { session } }

// This includes a wait that began and ended without being in any report that arrived in time.
pub spec fn Shard.has_ended(self, id: WaitId) -> Bool { id <= @highest_wait and not @waits.has(id) }

// Replaces the waiting list with a newer one.
pub fn Shard.accept(edit self, report: Report) {
  // **Late reports.** One that was overtaken, or is from another session, changes nothing.
  spec is_newer = report.session == old @session and report.number > old @report_number
  claim succeeds == (is_newer and (old self).agrees_with(report))
  claim if fails { identical(self, old self) }
  claim if succeeds { @waits == report.waits and @report_number == report.number }

  // An id never comes to stand for another wait.
  claim every id, wait in old @waits { @waits.get(id) is none or @waits.get(id) == wait }

  if report.session != @session { fail Refusal.session }
  if report.number <= @report_number { fail Refusal.late }
  if not @agrees_with(report) { fail Refusal.reused }

  @highest_wait = max(@highest_wait, report.waits.keys().max() else 0)
  @report_number = report.number
  @waits = report.waits
  @work = report.work
}

// Whether each of a report's waits is either new or just as it was in the last one.
fn Shard.agrees_with(self, report: Report) -> Bool {
  report.waits.all((id, wait) => id > @highest_wait or @waits.get(id) == wait)
}
