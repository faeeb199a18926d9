// Why a call was refused. The shard gets "ERR" and the case's name, and nothing is changed. A fatal
// refusal also closes the connection, since the lines that follow can't be trusted to be commands.
pub table Refusal | is_fatal: Bool {
  malformed       | true  // A line isn't part of the protocol, or a value is out of range.
  denied          | true  // The connection didn't begin with a shard's token.
  busy            | true  // The server has no room for the call, or the address has guessed too often.
  too_large       | true  // The report has too many lines.
  session         | false  // The session has ended, so the shard has to join again.
  late            | false  // A report with this number or a higher one was accepted already.
  reused          | false  // A wait's id belongs to another wait, or to one that has ended.
  ticket          | false  // The report quotes a ticket that the shard hasn't been sent.
  resend          | false  // The server doesn't hold the list that a `SAME` refers to.
}
