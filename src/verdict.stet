// A victim, and the cycle that's the reason for it. Only this module can make one, so however a
// victim is chosen, these rules hold.
import ./waits { Link, Transaction }

// What the shards' lists say about transactions, all together.
pub data Weights {
  work: Map<Transaction, Int>,  // One that's missing has done none.
  protected: Set<Transaction> = Set(),
}

// One wait of a cycle, and how its waiter was weighed.
pub data Step { link: Link, work: Int, is_protected: Bool = false }

pub fn Weights.weigh(self, link: Link) -> Step {
  waiter = link.wait.waiter
  Step { link, work: @work.get(waiter) else 0, is_protected: @protected.has(waiter) }
}

// The victim is the waiter of the first step.
pub type Verdict { pub readonly cycle: List<Step> }
  // **In the cycle.** Following the waits from the victim leads back to it.
  claim @cycle.size > 0 and @cycle[@cycle.size - 1].link.wait.holder == @cycle[0].link.wait.waiter
  claim every at in 1..@cycle.size {
    @cycle[at - 1].link.wait.holder == @cycle[at].link.wait.waiter
  }

  // **Cheapest.** The victim can be aborted, and nobody else in the cycle who can would cost less.
  claim @cycle.size > 0 and not @cycle[0].is_protected
  claim @cycle.size > 0
    and every step in @cycle { step.is_protected or @cycle[0].cost() <= step.cost() }

// Returns none unless the steps are a cycle that begins with its cheapest unprotected transaction.
pub fn Verdict.of(cycle: [Step]) -> Verdict? {
  claim if result is some(verdict) { verdict.cycle == cycle }

  first = try cycle.first()
  is_closed = cycle[cycle.size - 1].link.wait.holder == first.link.wait.waiter
    and every at in 1..cycle.size { cycle[at - 1].link.wait.holder == cycle[at].link.wait.waiter }
  is_cheapest =
    not first.is_protected and cycle.all(step => step.is_protected or first.cost() <= step.cost())
  if is_closed and is_cheapest { Verdict { cycle } } else { none }
}

// The victim's own wait.
pub fn Verdict.link(self) -> read Link { @cycle[0].link }

pub fn Verdict.victim(self) -> read Transaction {
  claim result == @cycle[0].link.wait.waiter  // The finder's claims rely on this.

  @link().wait.waiter
}

// Whether each step has its waiter's amount, where a missing one is 0, and its protection.
pub spec fn Verdict.is_weighed_by(self, weights: Weights) -> Bool {
  every step in @cycle {
    step.work == (weights.work.get(step.link.wait.waiter) else 0)
      and step.is_protected == weights.protected.has(step.link.wait.waiter)
  }
}

pub fn Step.cost(self) -> i128 { cost_of(@link.wait.waiter, @work) }

// What it costs to abort a transaction. The 1 makes earlier aborts count even if no work was done.
pub fn cost_of(transaction: Transaction, work: Int) -> i128 {
  (i128(work) + 1) * (transaction.attempt * transaction.attempt)
}

// More work and more earlier aborts each make a transaction dearer, so no retry is a cheap target
// forever.
pub proof fn work_and_aborts_protect(a: Transaction, a_work: Int, b: Transaction, b_work: Int) {
  require 0 <= a_work <= b_work, a.attempt <= b.attempt
  claim if a_work < b_work or a.attempt < b.attempt { cost_of(a, a_work) < cost_of(b, b_work) }
}
