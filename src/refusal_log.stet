// Tells whoever is on call that a shard's reports are malformed or don't fit. It's kept apart from
// the finder, as it has to outlast a shard's connections and sessions, and to work while the finder
// can't grow.
import ./refusal { Refusal }

pub shared port Refusals = RefusalLog { take_turn }

pub type RefusalLog { timeout: Duration, last_logged: Map<Text, MonotonicTime> = Map() }

pub fn RefusalLog.new(timeout: Duration) -> RefusalLog { RefusalLog { timeout } }

// Returns whether a refusal of this shard may be logged now, and if so, notes that it has been.
pub fn RefusalLog.take_turn(edit self, shard: Str, now: MonotonicTime) -> Bool {
  if @last_logged.get(shard) is some(last) and now - last < @timeout { return false }
  @last_logged[shard] = now
  true
}

pub fn note(shard: Str, refusal: Refusal) {
  if refusal.is_fatal and Refusals.take_turn(shard, Clock.monotonic()) {
    Log.line("a report from shard {shard} was refused as {refusal.name}")
  }
}
