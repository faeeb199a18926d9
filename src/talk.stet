// Handles one connection: it signs the shard in, and then answers its calls in order.
import net
import shared_state
import tasks
import server/auth_throttle
import server/config
import server/listener { Connection, EndReason }
import ./finder { Finder, Reply, Shared }
import ./protocol
import ./refusal { Refusal }
import ./refusal_log
import ./room
import ./turns
import ./verdict { Verdict }
import ./waits { Report }

const max_line_size = 512

pub const options: listener.Options = listener.Options {
  files_per_connection: 0,
  memory_per_connection: 1 << 20,  // For a report of a few thousand lines, while it's being read.
  request_read_timeout: 30s,
  shutdown_timeout: 4s,
  // The largest report takes 50 MB, and it and the last one are copied as it's accepted.
  limits: tasks.Limits { cpu: :per_slice(10s), memory: 384 << 20 },
}

pub fn handle_connection(edit connection: Connection, tokens: config.Tokens) {
  // **Signed in.** A connection only joins or reports as the shard whose token it gave.
  claim before Finder.join(_, name, _) { is_signed_in_as(name) }
  claim before Finder.accept(_, name, _, _) { is_signed_in_as(name) }
  claim before Finder.expand_same(_, name, _) { is_signed_in_as(name) }

  shard = sign_in(edit connection, tokens) catch Refusal(refusal) {
    return connection.send(protocol.format_refusal(refusal))
  }

  connection.send("OK {shard}\n")
  answer_calls(edit connection, shard)
}

spec fn is_signed_in_as(name: Str) -> Bool {
  any auth_throttle.verify_token_text(_, _, _) returned outcome {
    outcome is :valid(owner) and owner == name
  }
}

// Returns the name of the shard whose token the first line has.
fn sign_in(edit connection: Connection, tokens: config.Tokens) -> Text {
  connection.mark_idle()
  :hello(token) =
    protocol.parse_command(connection.read_line(max_line_size)) else fail Refusal.denied
  match auth_throttle.verify_token_text(connection.socket, token, tokens) {
    :valid(shard) => shard
    :invalid => fail Refusal.denied
    :try_later => fail Refusal.busy
  }
}

// A read that failed partway through a call. The listener then ends the connection, and calls
// `send_goodbye`.
data CutOff { reason: EndReason }

// Answers calls until the connection ends. This is the only place where a refusal is logged.
fn answer_calls(edit connection: Connection, shard: Str) {
  loop {
    connection.mark_idle()  // A shutdown doesn't wait for a connection that is between calls.
    answer_call(edit connection, shard) catch failure {
      refusal = match failure {
        Refusal(ours) => ours
        CutOff(cut) => refusal_for(cut.reason) else fail cut.reason
        EndReason(reason) => fail reason
      }

      refusal_log.note(shard, refusal)
      if failure is CutOff(cut) { fail cut.reason }
      connection.send(protocol.format_refusal(refusal))
      if refusal.is_fatal { return }
    }
  }
}

fn answer_call(edit connection: Connection, shard: Str) {
  match protocol.parse_command(read_first_line(edit connection)) {
    :hello(_) => fail Refusal.malformed
    :join => {
      session = shared_state.change(Shared, (finder, _) => finder.join(shard, Clock.monotonic()))
      connection.send("OK {session}\n")
      turns.give_way(edit connection, shard)
    }
    :report(heading) => {
      list = room.read_list(shard, () => read_later_line(edit connection))
      connection.send(protocol.format_reply(accept_report(shard, Report { heading, list })))
    }
    :same(heading) => {
      turns.wait_for_earlier_calls(edit connection, shard)

      // The list doesn't grow, so it needs no room. If another call replaced it between these two
      // lines, this one would be refused as `late` or `session`.
      report = shared_state.read(Shared, finder => finder.expand_same(shard, heading))
      connection.send(protocol.format_reply(accept_report(shard, report)))
      turns.give_way(edit connection, shard)
    }
  }
}

// This read also waits between calls, so only a line that's too long shows that one had begun.
fn read_first_line(edit connection: Connection) -> List<u8> {
  connection.read_line(max_line_size) catch EndReason.too_long { fail CutOff { reason: :too_long } }
}

fn read_later_line(edit connection: Connection) -> List<u8> {
  connection.read_line(max_line_size) catch reason { fail CutOff { reason } }
}

// The log is written with the change, so a victim is in it just if its order has been noted as
// sent.
fn accept_report(shard: Str, report: Report) -> Reply {
  shared_state.change(Shared, (finder, tx) => {
    reply = finder.accept(shard, report, Clock.monotonic())
    for verdict in reply.withdrawn {
      tx.log_after_commit(
        "the order to abort {verdict.victim()} is withdrawn, as shard {shard} protects it"
      )
    }

    for verdict in reply.new_aborts { tx.log_after_commit(describe_victim(verdict)) }
    reply
  })
}

fn describe_victim(verdict: Verdict) -> LogLine {
  protocol.with_explanation("the victim is {verdict.victim()}:", verdict.cycle)
}

pub fn send_goodbye(socket: net.Conn, reason: EndReason) {
  if refusal_for(reason) is some(refusal) {
    _ = Net.write(socket, protocol.format_refusal(refusal))
  }
}

// What a shard is told, if anything, when the listener ends its connection.
fn refusal_for(reason: EndReason) -> Refusal? {
  match reason {
    :full => :busy
    :too_long => :malformed
    :draining | :idle | :stopped(_) | :closed | :aborted => none
  }
}
