// Reads and writes the lines of the protocol, which README.md describes.
import ./finder { Reply }
import ./refusal { Refusal }
import ./verdict { Step }
import ./waits { Attempt, Heading, Name, Session, Transaction, Wait, WaitId, WaitingList, Work }

pub const max_waits = 100_000  // In one report.
pub const max_work_lines = 2 * max_waits
const max_protections = 200_000
const max_explained_waits = 100  // Of one cycle.

// A call's first line. Only a report has more, which `add_line` reads.
pub type Command = hello(token: Text) | join | report(Heading) | same(Heading)

// How many lines of each kind a report has had so far, even if they weren't kept.
pub data LineCount { waits: Int = 0, work: Int = 0, protections: Int = 0 }

pub fn parse_command(line: [u8]) -> Command {
  match words_of(line) {
    ["HELLO", token] => :hello(token)
    ["JOIN"] => :join
    ["REPORT", session, number] => :report(parse_heading(session, number, "0"))
    ["REPORT", session, number, ticket] => :report(parse_heading(session, number, ticket))
    ["SAME", session, number] => :same(parse_heading(session, number, "0"))
    ["SAME", session, number, ticket] => :same(parse_heading(session, number, ticket))
    else => fail Refusal.malformed
  }
}

fn parse_heading(session: Str, number: Str, ticket: Str) -> Heading {
  Heading {
    session: Session(parse_number(session)),
    number: parse_number(number),
    ticket: parse_number(ticket),
  }
}

// Adds one of a report's lines to its list, and returns whether there are more to come.
pub fn add_line(edit list: WaitingList, edit count: LineCount, line: [u8]) -> Bool {
  match words_of(line) {
    ["WAIT", id, waiter, holder] => {
      wait_id = WaitId.of(parse_number(id)) else fail Refusal.malformed
      if list.waits.has(wait_id) { fail Refusal.malformed }
      if count.waits >= max_waits { fail Refusal.too_large }
      count.waits += 1
      list.waits[wait_id] = Wait {
        waiter: parse_transaction(waiter),
        holder: parse_transaction(holder),
      }
    }
    ["WORK", name, amount] => {
      transaction = parse_transaction(name)
      if list.work.has(transaction) { fail Refusal.malformed }
      if count.work >= max_work_lines { fail Refusal.too_large }
      count.work += 1
      list.work[transaction] = Work.of(parse_number(amount)) else fail Refusal.malformed
    }
    ["PROTECT", name] => {
      if not list.protected.put(parse_transaction(name)) { fail Refusal.malformed }
      if count.protections >= max_protections { fail Refusal.too_large }
      count.protections += 1
    }
    ["END"] => return false
    else => fail Refusal.malformed
  }

  true
}

fn words_of(line: [u8]) -> List<Str> { (line.utf8() else fail Refusal.malformed).words().list() }

fn parse_number(word: Str) -> Int { word.parse_digits(10) else fail Refusal.malformed }

fn parse_transaction(word: Str) -> Transaction {
  (name, some(attempt)) = word.cut('/') else fail Refusal.malformed
  Transaction {
    name: Name.of(name) else fail Refusal.malformed,
    attempt: Attempt.of(parse_number(attempt)) else fail Refusal.malformed,
  }
}

pub fn format_reply(reply: Reply) -> Text {
  var text = ""
  if reply.request is some(request) {
    text.add("CONFIRM {request.ticket} {request.waits.map(id => "{id}").join(" ")}\n")
  }

  for verdict in reply.aborts {
    text.add("ABORT {verdict.victim()} {verdict.link().id} {verdict.cycle.size}\n")
    for reason in explain(verdict.cycle) { text.add("BECAUSE {reason}\n") }
  }

  text + "OK\n"
}

pub fn format_refusal(refusal: Refusal) -> Text { "ERR {refusal.name}\n" }

pub fn with_explanation(take line: LogLine, cycle: [Step]) -> LogLine {
  // The log cuts each interpolated text at 1,000 bytes, so the reasons are added one at a time.
  for reason in explain(cycle) { line.add(" {reason}") }
  line
}

// Describes each wait around the cycle, with what aborting its waiter would cost.
fn explain(cycle: [Step]) -> List<Text> {
  cycle.first_items(max_explained_waits).map(step => {
    Wait { waiter, holder } = step.link.wait
    weights = "work {step.work} aborts {waiter.attempt - 1} cost {step.cost()}"
    protection = if step.is_protected { " protected" } else { "" }
    "{waiter} {weights} waits for {holder} on {step.link.shard}{protection}"
  })
}
