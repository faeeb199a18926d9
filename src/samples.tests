// Short ways for tests to write transactions, waits and reports.
import ./waits {
  Attempt, Heading, Link, Name, Report, Session, Transaction, Wait, WaitId, WaitingList, Work,
}

pub const session = Session(7)

// Reads "pay/2", or "pay" for a first attempt.
pub fn transaction_of(text: Str) -> Transaction {
  (name, attempt) = text.cut('/')
  Transaction {
    name: Name.of(name) else panic("bad name"),
    attempt: Attempt.of((attempt else "1").to_int() else 0) else panic("bad attempt"),
  }
}

pub fn wait_of(waiter: Str, holder: Str) -> Wait {
  Wait { waiter: transaction_of(waiter), holder: transaction_of(holder) }
}

pub fn work_of(amounts: [(Str, Work)]) -> Map<Transaction, Work> {
  Map.of(amounts, ((name, amount)) => (transaction_of(name), amount))
}

pub fn transactions_of(names: [Str]) -> Set<Transaction> {
  Set.of(names.map(name => transaction_of(name)))
}

// Each wait is written "ID WAITER HOLDER".
pub fn list_of(listed: [Str]) -> WaitingList {
  var list = WaitingList {}
  for line in listed {
    [id, waiter, holder] = line.words().list() else panic("bad wait")
    list.waits[WaitId.of(id.to_int() else 0) else panic("bad id")] = wait_of(waiter, holder)
  }

  list
}

pub fn heading_of(number: Int, ticket: Int = 0) -> Heading { Heading { session, number, ticket } }

pub fn report_of(number: Int, listed: [Str], ticket: Int = 0) -> Report {
  Report { heading: heading_of(number, ticket), list: list_of(listed) }
}

// Each pair is written "WAITER HOLDER". They're all on one shard, with ids that count from 1.
pub fn links_of(pairs: [Str]) -> List<Link> {
  List.filled_by(pairs.size, at => {
    [waiter, holder] = pairs[at].words().list() else panic("bad pair")
    Link { shard: "east", session, id: at + 1, wait: wait_of(waiter, holder) }
  })
}
