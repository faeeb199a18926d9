// A pretend database, whose true waits a test knows. It knows nothing of the finder.
import random
import /src/samples { transaction_of }
import /src/waits { Transaction, Wait, WaitingList }

pub const shard_names: List<Text> = ["east", "west", "north"]

// These are t0, t1 and so on, and each begins again when it ends. Any other is a newcomer.
pub const regular_count = 5

pub data Database {
  step: Int = 0,  // The time, which also gives a new wait its id.
  attempts: List<Int> = List.filled(regular_count, 1),

  // What each shard would list now.
  lists: List<WaitingList> = List.filled(shard_names.size, WaitingList {}),
}

pub fn time_at(step: Int) -> MonotonicTime { MonotonicTime.distant_past() + 10ms * step }

pub fn Database.regular(self, index: Int) -> Transaction {
  transaction_of("t{index}/{@attempts[index]}")
}

pub fn Database.any_regular(self, edit rng: random.Rng) -> Transaction {
  @regular(rng.below(regular_count))
}

fn is_regular(transaction: Transaction) -> Bool { transaction.name.starts_with("t") }

// ## What happens in it

pub fn Database.begin_wait(edit self, shard: Int, edit rng: random.Rng) {
  waiter = rng.below(regular_count)
  holder = (waiter + 1 + rng.below(regular_count - 1)) % regular_count
  wait = Wait { waiter: @regular(waiter), holder: @regular(holder) }
  @lists[shard].waits[@step] = wait
  @lists[shard].work[wait.waiter] = rng.below(20)
}

// Ends the wait at this position in a shard's list. Returns whether there was one.
pub fn Database.end_wait(edit self, shard: Int, position: Int) -> Bool {
  id = @lists[shard].waits.keys().get(position) else return false
  @lists[shard].waits.swap_remove(id)
  true
}

// A transaction can work on a shard where nobody waits, and a shard can stop listing its work.
pub fn Database.change_work(edit self, shard: Int, edit rng: random.Rng) {
  worker = @any_regular(edit rng)
  if rng.below(3) == 0 {
    @lists[shard].work.swap_remove(worker)
  } else {
    @lists[shard].work[worker] = rng.below(20)
  }
}

pub fn Database.change_protection(edit self, shard: Int, edit rng: random.Rng) {
  transaction = @any_regular(edit rng)
  edit protected = @lists[shard].protected
  if not protected.swap_remove(transaction) { protected.add(transaction) }
}

// A cheap newcomer makes a cycle of its own with one of the regular transactions' waits.
pub fn Database.add_newcomer(edit self, shard: Int, edit rng: random.Rng) {
  edit waits = @lists[shard].waits
  regular = waits.values().filter(wait => is_regular(wait.waiter) and is_regular(wait.holder))
  Wait { waiter, holder } = rng.choice(regular) else return
  @step += 2
  newcomer = transaction_of("z{@step}")
  waits[@step - 1] = Wait { waiter: holder, holder: newcomer }
  waits[@step] = Wait { waiter: newcomer, holder: waiter }
}

// Commits or aborts a transaction.
pub fn Database.end(edit self, ended: Transaction) {
  for index in 0..regular_count {
    if @regular(index) == ended { @attempts[index] += 1 }
  }

  for edit list in @lists {
    list.waits.retain((_, wait) => wait.waiter != ended and wait.holder != ended)
    list.work.swap_remove(ended)
    list.protected.swap_remove(ended)
  }
}

// The database can end a transaction by itself, as when a lock times out.
pub fn Database.end_any_waiter(edit self, shard: Int, edit rng: random.Rng) {
  if rng.choice(@lists[shard].waits.values()) is some(wait) { @end(wait.waiter) }
}

// Carries out an order, unless the shard that was told protects its victim.
pub fn Database.abort(edit self, shard: Int, victim: Transaction) {
  if not @lists[shard].protected.has(victim) { @end(victim) }
}

// ## Its true deadlocks

// Whether the waits that had begun by this step have a cycle with an unprotected transaction.
pub fn Database.is_deadlocked_since(self, step: Int) -> Bool {
  var left = @lists.flat_map(list => list.waits.filter((id, _) => id <= step).values())
  loop {
    blocked = left.filter(wait => left.any(next => next.waiter == wait.holder))
    if blocked.size == left.size { break }
    left = blocked
  }

  left.any(wait => is_on_cycle(wait, left) and not @is_protected(wait.waiter))
}

fn Database.is_protected(self, transaction: Transaction) -> Bool {
  @lists.any(list => list.protected.has(transaction))
}

pub fn is_on_cycle(wait: Wait, all: [Wait]) -> Bool { leads_to(wait.holder, wait.waiter, all) }

pub fn leads_to(from: Transaction, to: Transaction, all: [Wait]) -> Bool {
  var reached = Set.of([from])
  for _ in all {
    reached.extend(all.filter(next => reached.has(next.waiter)).map(next => next.holder))
  }

  reached.has(to)
}
