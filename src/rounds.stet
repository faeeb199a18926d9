// Runs the finder's rounds in the background, so that one search serves many reports.
import shared_state
import tasks
import ./finder { Shared }

const shortest_pause = 20ms
const pause_after_failure = 1s

pub fn run() {
  var pause = shortest_pause
  while tasks.sleep(pause) is :woke { pause = run_one() }
}

// Returns how long to pause. Calls wait during a round, so they get at least as long as it took.
fn run_one() -> Duration {
  began = Clock.monotonic()
  tasks.isolated(() => shared_state.change(Shared, (finder, _) => finder.run_round())) catch why {
    Log.line("a round failed, so deadlocks may go unnoticed: {why}")
    return pause_after_failure
  }

  max(shortest_pause, Clock.monotonic() - began)
}
