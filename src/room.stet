// Rations the server's memory among the shards' lists.
import runtime
import shared_state
import server/config
import ./finder { Finder, Shared }
import ./protocol { LineCount }
import ./refusal { Refusal }
import ./waits { WaitingList }

const round_memory_per_line = 3_000  // What a round may need, with the longest names.
const lines_per_room_check = 1_000

// Reads the lines that follow a report's heading, and fails with `busy` if there's no room for
// them. A few large reports could use up the server's memory before they end, so once one is found
// not to fit, its lines are only counted.
pub fn read_list<E>(shard: Str, next_line: fn() -> List<u8> fails E) -> WaitingList {
  var list = WaitingList {}, count = LineCount {}, lines_read = 0, fits = true
  while protocol.add_line(edit list, edit count, next_line()) {
    lines_read += 1
    if lines_read % lines_per_room_check == 0 {
      fits = fits and has_room_for(shard, list)
      if not fits { list = WaitingList {} }
    }
  }

  if not (fits and has_room_for(shard, list)) { fail Refusal.busy }
  list
}

// A list may only grow if that leaves room for a round over all the lists, or no deadlock could be
// found. One that doesn't grow is always let in, since it may be a confirmation.
fn has_room_for(shard: Str, list: WaitingList) -> Bool {
  claim any shared_state.read<Finder, (Int, Int)>(_, _) returned lines {
    list.waits.size + list.work.size + list.protected.size > lines.0 or result
  }

  (own, total) = shared_state.read(Shared, finder => (finder.lines_of(shard), finder.total_lines()))
  growth = list.line_count() - own
  growth <= 0
    or config.has_memory_for_growth((total + growth) * round_memory_per_line + memory_in_calls())
}

// What the calls that are under way hold, which `has_memory_for_growth` leaves out.
fn memory_in_calls() -> Int {
  max((runtime.read(:memory) else 0) - (runtime.read(:memory_long_lived) else 0), 0)
}
