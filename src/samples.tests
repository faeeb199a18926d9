// Short ways for tests to write transactions, waits and reports.
import ./waits { Attempt, Name, Report, Session, Transaction, Wait, WaitId }

pub const session = Session(7)

// Reads "pay/2", or "pay" for a first attempt.
pub fn transaction_of(text: Str) -> Transaction {
  (name, attempt) = text.cut('/')
  Transaction {
    name: Name.of(name) else panic("bad name"),
    attempt: Attempt.of((attempt else "1").to_int() else 0) else panic("bad attempt"),
  }
}

pub fn wait_of(waiter: Str, holder: Str) -> Wait {
  Wait { waiter: transaction_of(waiter), holder: transaction_of(holder) }
}

// Each wait is written "ID WAITER HOLDER".
pub fn report_of(number: Int, listed: [Str]) -> Report {
  var report = Report { session, number }
  for line in listed {
    [id, waiter, holder] = line.words().list() else panic("bad wait")
    report.waits[WaitId.of(id.to_int() else 0) else panic("bad id")] = wait_of(waiter, holder)
  }

  report
}
