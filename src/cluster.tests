// Runs the finder against a pretend database, whose true waits the test knows. Its network loses,
// repeats and reorders both reports and replies, and a shard may go quiet for longer than the
// timeout. The checks don't look at tickets, only at when things really happened.
import random
import ./finder { Finder, Reply }
import ./samples { transaction_of }
import ./verdict { Verdict }
import ./waits { Report, Session, Transaction, Wait, WaitId }

const shard_names: List<Text> = ["east", "west", "north"]
const transaction_count = 5
const timeout = 10s

// Times are counted in steps.
data Letter { shard: Int, report: Report, taken_at: Int }
data Answer { shard: Int, session: Session, reply: Reply }

type Cluster {
  rng: random.Rng,
  has_outages: Bool,
  finder: Finder = Finder(timeout),
  step: Int = 0,
  attempts: List<Int> = List.filled(transaction_count, 1),
  truth: List<Report> = [],                                   // What each shard would report now.
  quiet_until: List<Int> = List.filled(shard_names.size, 0),  // When each shard's outage ends.
  dropped: Set<Session> = Set(),
  letters: List<Letter> = [],
  answers: List<Answer> = [],
  arrived_at: Map<(Session, WaitId), Int> = Map(),  // When the finder first had each wait.
  newest: Map<Session, Letter> = Map(),  // The last taken of the lists that have arrived.
  told_at: Map<Transaction, MonotonicTime> = Map(),  // When a reply last named each victim.
  victims: Int = 0,
}

fn Cluster.new(seed: Int, has_outages: Bool) -> Cluster {
  var cluster = Cluster { rng: random.new(seed), has_outages }
  for shard in 0..shard_names.size {
    cluster.truth.push(Report { session: Session(0), number: 0 })
    cluster.restart(shard)
  }

  cluster
}

fn Cluster.now(self) -> MonotonicTime { MonotonicTime.distant_past() + 10ms * @step }

// ## The database

fn Cluster.restart(edit self, shard: Int) {
  @step += 1
  @truth[shard] = Report { session: @finder.join(shard_names[shard], @now()), number: 0 }
}

// A shard whose session was ended starts another, and still has its waits.
fn Cluster.join_again(edit self, shard: Int) {
  session = @finder.join(shard_names[shard], @now())
  @truth[shard] = Report { ..@truth[shard], session, number: 0, ticket: 0 }
}

fn Cluster.begin_wait(edit self, shard: Int) {
  waiter = @rng.below(transaction_count)
  holder = (waiter + 1 + @rng.below(transaction_count - 1)) % transaction_count
  wait = Wait { waiter: @transaction(waiter), holder: @transaction(holder) }
  @truth[shard].waits[@step] = wait
  @truth[shard].work[wait.waiter] = @rng.below(20)
}

// A transaction can work on a shard where nobody waits, and a shard can stop listing its work.
fn Cluster.change_work(edit self, shard: Int) {
  worker = @transaction(@rng.below(transaction_count))
  if @rng.below(3) == 0 {
    @truth[shard].work.swap_remove(worker)
  } else {
    @truth[shard].work[worker] = @rng.below(20)
  }
}

fn Cluster.transaction(self, index: Int) -> Transaction {
  transaction_of("t{index}/{@attempts[index]}")
}

// A cheap newcomer makes a cycle of its own with one of the regular transactions' waits.
fn Cluster.add_newcomer(edit self, shard: Int) {
  edit waits = @truth[shard].waits
  regular = waits.values().filter(wait => is_regular(wait.waiter) and is_regular(wait.holder))
  Wait { waiter, holder } = @rng.choice(regular) else return
  @step += 2
  newcomer = transaction_of("z{@step}")
  waits[@step - 1] = Wait { waiter: holder, holder: newcomer }
  waits[@step] = Wait { waiter: newcomer, holder: waiter }
}

fn is_regular(transaction: Transaction) -> Bool { transaction.name.starts_with("t") }

// Commits or aborts a transaction, which begins again as its next attempt.
fn Cluster.end(edit self, ended: Transaction) {
  for index in 0..transaction_count {
    if @transaction(index) == ended { @attempts[index] += 1 }
  }

  for edit list in @truth {
    list.waits.retain((_, wait) => wait.waiter != ended and wait.holder != ended)
    list.work.swap_remove(ended)
  }
}

// The database can end a transaction by itself, as when a lock times out.
fn Cluster.end_any_waiter(edit self, shard: Int) {
  if @rng.choice(@truth[shard].waits.values()) is some(wait) { @end(wait.waiter) }
}

// Whether any of the waits that had begun by this step is left after all that can end have ended.
fn Cluster.is_deadlocked_since(self, step: Int) -> Bool {
  var left = @truth.flat_map(list => list.waits.filter((id, _) => id <= step).values())
  loop {
    blocked = left.filter(wait => left.any(next => next.waiter == wait.holder))
    if blocked.size == left.size { return not left.is_empty() }
    left = blocked
  }
}

// ## The network

fn Cluster.take_list(edit self, shard: Int) -> Letter {
  @step += 1
  @truth[shard].number += 1
  Letter { shard, report: @truth[shard], taken_at: @step }
}

fn Cluster.deliver(edit self, letter: Letter) -> Answer? {
  session = letter.report.session
  is_current = session == @truth[letter.shard].session
  is_fresh = is_current
    and not @dropped.has(session)
    and letter.taken_at > (@newest.get(session)?.taken_at else 0)
  reply = @finder.accept(shard_names[letter.shard], letter.report, @now()) catch refusal {
    expect not is_fresh and refusal is :late | :session
    if is_current and refusal is :session { @join_again(letter.shard) }
    return none
  }

  expect is_fresh
  @newest[session] = letter
  for id, _ in letter.report.waits { _ = @arrived_at.get_or_insert((session, id), @step) }
  @check_reply(reply)
  Answer { shard: letter.shard, session, reply }
}

fn Cluster.obey(edit self, answer: Answer) {
  edit list = @truth[answer.shard]
  if answer.session != list.session { return }
  list.ticket = max(list.ticket, answer.reply.request?.ticket else 0)
  for verdict in answer.reply.aborts { @end(verdict.link().wait.waiter) }
}

// A call that gets through, and is followed by a round.
fn Cluster.call(edit self, shard: Int) {
  if @deliver(@take_list(shard)) is some(answer) { @obey(answer) }
  @run_round()
}

// ## The checks

fn Cluster.run_round(edit self) {
  @step += 1
  for name in @finder.drop_silent_shards(@now()) {
    expect @has_outages
    session = @truth[shard_names.find(name) else panic("it's a shard")].session
    @dropped.add(session)
    @newest.swap_remove(session)
  }

  for verdict in @finder.run_round(@now()).verdicts {
    @check(verdict)
    @check_costs(verdict)
    @victims += 1
  }
}

// Each wait is in a list that was taken after the finder had the whole cycle. So they all stood at
// that one moment, and the deadlock was real.
fn Cluster.check(self, verdict: Verdict) {
  links = verdict.cycle.map(step => step.link)
  for at, link in links {
    list = @newest[link.session]
    expect list.report.waits.get(link.id) == link.wait
    expect links.all(other => list.taken_at > @arrived_at[(other.session, other.id)])
    expect link.wait.holder == links[(at + 1) % links.size].wait.waiter
  }
}

// The victim is the cheapest, by the newest lists of all the sessions that are going on.
fn Cluster.check_costs(self, verdict: Verdict) {
  lists = @truth.filter_map(list => @newest.get(list.session)?.report)
  costs = verdict.cycle.map(step => {
    waiter = step.link.wait.waiter
    work = lists.sum(list => Int(list.work.get(waiter) else 0))
    expect step.work == work
    (work + 1) * waiter.attempt * waiter.attempt
  })

  expect costs.min() == costs[0]
}

// Any reply may be the one that gets through. So none, not even a repeat, may order an abort for a
// cycle that holds another victim, until that one has had the timeout in which to go.
fn Cluster.check_reply(edit self, reply: Reply) {
  for verdict in reply.aborts { @told_at[verdict.cycle[0].link.wait.waiter] = @now() }
  for verdict in reply.aborts {
    for step in verdict.cycle[1..] {
      if @told_at.get(step.link.wait.waiter) is some(told) { expect @now() - told > timeout }
    }
  }
}

fn Cluster.take_random_step(edit self) {
  @step += 1
  shard = @rng.below(shard_names.size)
  match @rng.below(206) {
    0 => @restart(shard)
    1..=3 => @end(@transaction(@rng.below(transaction_count)))
    4..=6 => _ = @truth[shard].waits.swap_remove(@truth[shard].waits.keys().first() else return)
    7..=21 => @begin_wait(shard)
    22..=66 if @step >= @quiet_until[shard] => @letters.push(@take_list(shard))
    67..=121 if not @letters.is_empty() => {
      letter = @letters.swap_remove(@rng.below(@letters.size))
      if @rng.below(8) == 0 { @letters.push(letter) }
      if @rng.below(8) > 0 and @deliver(letter) is some(answer) { @answers.push(answer) }
    }
    122..=166 if not @answers.is_empty() => {
      answer = @answers.swap_remove(@rng.below(@answers.size))
      if @rng.below(8) > 0 { @obey(answer) }
    }
    167..=172 => @change_work(shard)
    173 if @has_outages and @rng.below(3) == 0 => @quiet_until[shard] = @step + @rng.below(1_500)
    else => @run_round()
  }
}

test "on a bad network every victim was really deadlocked, and on a good one no deadlock lasts" {
  has_outages = each(false, true)
  var victims = 0, drops = 0
  for seed in 0..300 {
    var cluster = Cluster(seed, has_outages)
    for _ in 0..2_000 { cluster.take_random_step() }
    victims += cluster.victims
    drops += cluster.dropped.size

    // This lasts for over two timeouts.
    for _ in 0..40 {
      cluster.step += 50
      for shard in 0..shard_names.size { cluster.call(shard) }
    }

    expect not cluster.is_deadlocked_since(cluster.step)
  }

  // So the checks weren't idle.
  expect victims > 1_000
  if has_outages { expect drops > 100 }
}

test "on a good network no deadlock lasts, even though new cycles never stop coming" {
  some_give_up = each(false, true)
  for seed in 0..100 {
    var cluster = Cluster(seed, false), began_at = List<Int>()
    for pass in 0..100 {
      began_at.push(cluster.step)
      for shard in 0..shard_names.size {
        cluster.step += 1
        if cluster.rng.below(8) == 0 { cluster.begin_wait(shard) }
        for _ in 0..cluster.rng.below(3) { cluster.add_newcomer(shard) }
        if some_give_up and cluster.rng.below(4) == 0 { cluster.end_any_waiter(shard) }
        cluster.call(shard)
      }

      if began_at.get(pass - 10) is some(step) { expect not cluster.is_deadlocked_since(step) }
    }
  }
}
