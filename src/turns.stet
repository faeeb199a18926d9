// Keeps calls of one line from crowding out long reports.
//
// Connections take turns, and a long report needs many to be read. A `SAME` or a `JOIN` goes
// through the shard's whole list in a single turn, so a few shards could hold up that report until
// its shard was dropped. So such a call then sits out the turns that reading the list would have
// taken, which is almost no time unless others are busy.
import shared_state
import tasks
import server/listener { Connection }
import server/slots
import ./finder { Shared }

const lines_per_turn = 1_000  // About how many are read in the millisecond before others may run.

// Sits out the turns that reading the shard's list would have taken.
pub fn give_way(edit connection: Connection, shard: Str) {
  turns = shared_state.read(Shared, finder => finder.lines_of(shard)) / lines_per_turn
  if turns == 0 { return }

  after_earlier_calls(edit connection, shard, () => {
    for _ in 0..turns {
      if tasks.sleep(0s) is not :woke { break }
    }
  })
}

// Waits until the shard's earlier calls have given way, on whichever connection. Otherwise it could
// skip that wait by using another.
pub fn wait_for_earlier_calls(edit connection: Connection, shard: Str) {
  after_earlier_calls(edit connection, shard, () => {})
}

// Each shard has one slot, which its calls hold in the order that they ask for it.
fn after_earlier_calls(edit connection: Connection, shard: Str, action: fn()) {
  // Replies are sent first, since their orders could be withdrawn during the wait. This is outside
  // the slot, so that a dead connection can't hold up the shard's others.
  connection.flush()
  _ = slots.run_when_free(shard, () => 1, forever, action)
}
