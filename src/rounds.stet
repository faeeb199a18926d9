// Runs the finder's rounds in the background, so that one search serves many reports.
import shared_state
import tasks
import ./finder { Shared }
import ./protocol

const shortest_pause = 20ms
const pause_after_failure = 1s

pub fn run() {
  var pause = shortest_pause
  while tasks.sleep(pause) is :woke { pause = run_isolated() }
}

// Returns how long to pause. Calls wait during a round, so they get at least as long as it took.
fn run_isolated() -> Duration {
  began = Clock.monotonic()
  tasks.isolated(() => run_one(began)) catch why {
    Log.line("a round failed, so deadlocks may go unnoticed: {why}")
    return pause_after_failure
  }

  max(shortest_pause, Clock.monotonic() - began)
}

fn run_one(now: MonotonicTime) {
  for shard in shared_state.change(Shared, (finder, _) => finder.drop_silent_shards(now)) {
    Log.line("shard {shard} has stopped answering, so its waits are dropped")
  }

  for verdict in shared_state.change(Shared, (finder, _) => finder.note_overdue_orders(now)) {
    Log.line("the order to abort {verdict.victim()} is overdue on shard {verdict.link().shard}")
  }

  for cycle in shared_state.change(Shared, (finder, _) => finder.run_round(now).stalemates) {
    Log.line(protocol.with_explanation("a deadlock has no victim:", cycle))
  }
}
