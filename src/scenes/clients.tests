// The shards' end of the protocol, and the server's log, for all tests of the whole server.
import server/scenarios { Checkpoint, write_bytes }

// The lines of the log that have all of these words.
pub fn logged(words: [Str]) -> List<Text> {
  Checkpoint {}.log_lines().filter(line => words.all(word => line.contains(word)))
}

// ## Single lines

// Sends lines on the named connection, which stays open, and returns the reply. That takes 100 ms.
pub fn send(connection: Str, lines: Str) -> Text {
  write_bytes(connection, "{lines}\n", 1s).bytes().utf8_lossy().trim_end()
}

pub fn sign_in(shard: Str) {
  expect send(shard, "HELLO {shard}-0123456789abcdef") == "OK {shard}"
}

// Returns the new session.
pub fn join(shard: Str) -> Text {
  send(shard, "JOIN").strip_prefix("OK ") else panic("the shard couldn't join")
}

// ## A session, whose calls the test makes one by one

// A shard's end of the protocol.
pub data Client { name: Text, session: Text, number: Int = 0 }

pub fn Client.new(name: Str) -> Client {
  sign_in(name)
  Client { name, session: join(name) }
}

pub fn Client.report(edit self, lines: Str, ticket: Int = 0) -> Text {
  @number += 1
  send(@name, "REPORT {@session} {@number} {ticket}\n{lines}\nEND".replace("\n\n", "\n"))
}

pub fn Client.same(edit self, ticket: Int = 0) -> Text {
  @number += 1
  send(@name, "SAME {@session} {@number} {ticket}")
}

// ## A shard that keeps reporting its list

// A shard that quotes each ticket that it gets, and carries out no order.
pub data Reporter {
  client: Client,
  list: Text = "",
  ticket: Int = 0,
  orders: List<Text> = [],   // The ABORT and BECAUSE lines of its last reply.
  victims: List<Text> = [],  // All that it has been told of.
  uses_same: Bool = false,
  last_list: Text? = none,
  is_quiet: Bool = false,  // Whether a Trio leaves it out.
}

pub fn Reporter.call(edit self) {
  is_same = @uses_same and @last_list == @list
  reply = if is_same { @client.same(@ticket) } else { @client.report(@list, @ticket) }
  @last_list = @list
  @orders.clear()
  for line in reply.lines() {
    match line.words().list() {
      ["CONFIRM", ticket, ..] => @ticket = ticket.to_int() else panic("it's a number")
      ["ABORT", victim, ..] => {
        @victims.push_unique(victim)
        @orders.push(line)
      }
      ["BECAUSE", ..] => @orders.push(line)
      else => expect line == "OK"
    }
  }
}

pub fn Reporter.join_again(edit self) {
  @client = Client { name: @client.name, session: join(@client.name) }
  @ticket = 0
  @last_list = none
}
