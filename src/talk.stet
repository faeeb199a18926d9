// Handles one connection: it signs the shard in, and then answers its calls in order.
import net
import runtime
import shared_state
import tasks
import server/auth_throttle
import server/config
import server/listener { Connection, EndReason }
import server/slots
import ./finder { Finder, Reply, Shared }
import ./protocol { LineCount }
import ./refusal { Refusal }
import ./refusal_log
import ./verdict { Verdict }
import ./waits { Report, WaitingList }

const max_line_size = 512
const round_memory_per_line = 3_000  // What a round may need, with the longest names.
const lines_per_room_check = 1_000
const lines_per_turn = 1_000  // About how many are read in the millisecond before others may run.

pub const options: listener.Options = listener.Options {
  files_per_connection: 0,
  memory_per_connection: 1 << 20,  // For a report of a few thousand lines, while it's being read.
  request_read_timeout: 30s,
  shutdown_timeout: 4s,
  // The largest report takes 50 MB, and it and the last one are copied as it's accepted.
  limits: tasks.Limits { cpu: :per_slice(10s), memory: 384 << 20 },
}

pub fn handle_connection(edit connection: Connection, tokens: config.Tokens) {
  // **Signed in.** A connection only joins or reports as the shard whose token it gave.
  claim before Finder.join(_, name, _) { is_signed_in_as(name) }
  claim before Finder.accept(_, name, _, _) { is_signed_in_as(name) }
  claim before Finder.expand_same(_, name, _) { is_signed_in_as(name) }

  shard = sign_in(edit connection, tokens) catch Refusal(refusal) {
    return connection.send("ERR {refusal.name}\n")
  }

  connection.send("OK {shard}\n")
  loop {
    connection.mark_idle()  // A shutdown doesn't wait for a connection that is between calls.
    answer_call(edit connection, shard) catch Refusal(refusal) {
      refusal_log.note(shard, refusal)
      connection.send("ERR {refusal.name}\n")
      if refusal.is_fatal { return }
    }
  }
}

spec fn is_signed_in_as(name: Str) -> Bool {
  any auth_throttle.verify_token_text(_, _, _) returned outcome {
    outcome is :valid(owner) and owner == name
  }
}

// Returns the name of the shard whose token the first line has.
fn sign_in(edit connection: Connection, tokens: config.Tokens) -> Text {
  connection.mark_idle()
  :hello(token) =
    protocol.parse_command(connection.read_line(max_line_size)) else fail Refusal.denied
  match auth_throttle.verify_token_text(connection.socket, token, tokens) {
    :valid(shard) => shard
    :invalid => fail Refusal.denied
    :try_later => fail Refusal.busy
  }
}

fn answer_call(edit connection: Connection, shard: Str) {
  match protocol.parse_command(read_line(edit connection, shard)) {
    :hello(_) => fail Refusal.malformed
    :join => {
      session = shared_state.change(Shared, (finder, _) => finder.join(shard, Clock.monotonic()))
      connection.send("OK {session}\n")
      give_way(edit connection, shard)
    }
    :report(heading) => {
      list = read_list(edit connection, shard) catch EndReason.full {
        refusal_log.note(shard, :busy)  // The listener wants the room, and `send_goodbye` says so.
        fail EndReason.full
      }

      connection.send(protocol.format_reply(accept_report(shard, Report { heading, list })))
    }
    :same(heading) => {
      sit_out(edit connection, shard, turns: 0)  // Its last call may still be giving way.

      // The list doesn't grow, so it needs no room. If another call replaced it between these two
      // lines, this one would be refused as `late` or `session`.
      report = shared_state.read(Shared, finder => finder.expand_same(shard, heading))
      connection.send(protocol.format_reply(accept_report(shard, report)))
      give_way(edit connection, shard)
    }
  }
}

fn read_line(edit connection: Connection, shard: Str) -> List<u8> {
  connection.read_line(max_line_size) catch EndReason.too_long {
    refusal_log.note(shard, :malformed)  // That's what `send_goodbye` tells the shard.
    fail EndReason.too_long
  }
}

// Connections take turns, and a long report needs many to be read. A call of one line that goes
// through the shard's whole list does so in a single turn, and a few shards could crowd that report
// out. So the call then sits out the turns that reading the list would have taken, which is almost
// no time unless others are busy.
fn give_way(edit connection: Connection, shard: Str) {
  turns = shared_state.read(Shared, finder => finder.lines_of(shard)) / lines_per_turn
  if turns > 0 { sit_out(edit connection, shard, turns) }
}

// A shard's calls do this one at a time, or it could skip the wait by using another connection.
fn sit_out(edit connection: Connection, shard: Str, turns: Int) {
  // A reply's orders could be withdrawn during the wait. This is outside the slot, so that a dead
  // connection can't hold up the shard's others.
  connection.flush()
  _ = slots.run_when_free(shard, () => 1, forever, () => {
    for _ in 0..turns {
      if tasks.sleep(0s) is not :woke { break }
    }
  })
}

// The log is written with the change, so a victim is in it just if its order has been noted as
// sent.
fn accept_report(shard: Str, report: Report) -> Reply {
  shared_state.change(Shared, (finder, tx) => {
    reply = finder.accept(shard, report, Clock.monotonic())
    for verdict in reply.withdrawn {
      tx.log_after_commit(
        "the order to abort {verdict.victim()} is withdrawn, as shard {shard} protects it"
      )
    }

    for verdict in reply.new_aborts { tx.log_after_commit(describe_victim(verdict)) }
    reply
  })
}

fn describe_victim(verdict: Verdict) -> LogLine {
  protocol.with_explanation("the victim is {verdict.victim()}:", verdict.cycle)
}

// Reads the lines that follow a heading. A few large reports could use up the server's memory
// before they end, so once one is found not to fit, its lines are only counted.
fn read_list(edit connection: Connection, shard: Str) -> WaitingList {
  var list = WaitingList {}, count = LineCount {}, lines_read = 0, fits = true
  while protocol.add_line(edit list, edit count, read_line(edit connection, shard)) {
    lines_read += 1
    if lines_read % lines_per_room_check == 0 {
      fits = fits and has_room_for(shard, list)
      if not fits { list = WaitingList {} }
    }
  }

  if not (fits and has_room_for(shard, list)) { fail Refusal.busy }
  list
}

// A list may only grow if that leaves room for a round over all the lists, or no deadlock could be
// found. One that doesn't grow is always let in, since it may be a confirmation.
fn has_room_for(shard: Str, list: WaitingList) -> Bool {
  claim any shared_state.read<Finder, (Int, Int)>(_, _) returned lines {
    list.waits.size + list.work.size + list.protected.size > lines.0 or result
  }

  (own, total) = shared_state.read(Shared, finder => (finder.lines_of(shard), finder.total_lines()))
  growth = list.line_count() - own
  growth <= 0
    or config.has_memory_for_growth((total + growth) * round_memory_per_line + memory_in_calls())
}

// What the calls that are under way hold, which `has_memory_for_growth` leaves out.
fn memory_in_calls() -> Int {
  max((runtime.read(:memory) else 0) - (runtime.read(:memory_long_lived) else 0), 0)
}

pub fn send_goodbye(socket: net.Conn, reason: EndReason) {
  match reason {
    :full => _ = Net.write(socket, "ERR {Refusal.busy.name}\n")
    :too_long => _ = Net.write(socket, "ERR {Refusal.malformed.name}\n")
    :draining | :idle | :stopped(_) | :closed | :aborted => {}
  }
}
