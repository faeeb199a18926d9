// Runs the finder against a pretend database, whose true waits the test knows. Its network loses,
// repeats and reorders both reports and replies, and a shard may go quiet for longer than the
// timeout. The checks don't look at tickets, only at when things really happened.
import random
import ./finder { Finder, Reply }
import ./samples { transaction_of }
import ./verdict { Step, Verdict }
import ./waits { Heading, Report, Session, Transaction, Wait, WaitId, WaitingList, Work }

const shard_names: List<Text> = ["east", "west", "north"]
const transaction_count = 5
const timeout = 10s

// Times are counted in steps. If a letter is a SAME, the finder only gets its report's heading.
data Letter { shard: Int, report: Report, taken_at: Int, is_same: Bool }
data Answer { shard: Int, session: Session, reply: Reply }

type Cluster {
  rng: random.Rng,
  has_outages: Bool,
  has_protections: Bool,
  uses_same: Bool,
  finder: Finder = Finder(timeout),
  step: Int = 0,
  attempts: List<Int> = List.filled(transaction_count, 1),
  // What each shard would list now.
  truth: List<WaitingList> = List.filled(shard_names.size, WaitingList {}),
  headings: List<Heading> = [],  // Of each shard's last list, but with its latest ticket.
  quiet_until: List<Int> = List.filled(shard_names.size, 0),  // When each shard's outage ends.
  dropped: Set<Session> = Set(),
  previous: Map<Session, WaitingList> = Map(),  // The last list taken, unless it has to be resent.
  letters: List<Letter> = [],
  answers: List<Answer> = [],
  arrived_at: Map<(Session, WaitId), Int> = Map(),  // When the finder first had each wait.
  newest: Map<Session, Letter> = Map(),  // The last taken of the lists that have arrived.
  // Each shard's last accepted list, until it's dropped.
  protecting: Map<Text, WaitingList> = Map(),
  told_at: Map<Transaction, MonotonicTime> = Map(),  // When a reply last named each victim.
  told_in: Map<Transaction, Session> = Map(),  // Who was sent each victim's latest order.
  standing: Map<Transaction, Verdict> = Map(),  // The orders that nothing has withdrawn.
  stalemates: List<List<Step>> = [],  // Those that rounds have told of, and that still hold.
  victims: Int = 0,
  withdrawals: Int = 0,
  sames: Int = 0,
  resends: Int = 0,
}

fn Cluster.new(seed: Int, has_outages: Bool, has_protections: Bool, uses_same: Bool) -> Cluster {
  var cluster = Cluster { rng: random.new(seed), has_outages, has_protections, uses_same }
  for shard in 0..shard_names.size {
    cluster.headings.push(Heading { session: Session(0), number: 0 })
    cluster.restart(shard)
  }

  cluster
}

fn Cluster.now(self) -> MonotonicTime { MonotonicTime.distant_past() + 10ms * @step }

// ## The database

fn Cluster.restart(edit self, shard: Int) {
  @step += 1
  @truth[shard] = WaitingList {}
  @join_again(shard)
}

// A shard whose session was ended starts another, and still has its waits.
fn Cluster.join_again(edit self, shard: Int) {
  @headings[shard] = Heading { session: @finder.join(shard_names[shard], @now()), number: 0 }
}

fn Cluster.begin_wait(edit self, shard: Int) {
  waiter = @rng.below(transaction_count)
  holder = (waiter + 1 + @rng.below(transaction_count - 1)) % transaction_count
  wait = Wait { waiter: @transaction(waiter), holder: @transaction(holder) }
  @truth[shard].waits[@step] = wait
  @truth[shard].work[wait.waiter] = @rng.below(20)
}

// A transaction can work on a shard where nobody waits, and a shard can stop listing its work.
fn Cluster.change_work(edit self, shard: Int) {
  worker = @transaction(@rng.below(transaction_count))
  if @rng.below(3) == 0 {
    @truth[shard].work.swap_remove(worker)
  } else {
    @truth[shard].work[worker] = @rng.below(20)
  }
}

fn Cluster.change_protection(edit self, shard: Int) {
  transaction = @transaction(@rng.below(transaction_count))
  if not @truth[shard].protected.swap_remove(transaction) {
    @truth[shard].protected.add(transaction)
  }
}

fn Cluster.transaction(self, index: Int) -> Transaction {
  transaction_of("t{index}/{@attempts[index]}")
}

// A cheap newcomer makes a cycle of its own with one of the regular transactions' waits.
fn Cluster.add_newcomer(edit self, shard: Int) {
  edit waits = @truth[shard].waits
  regular = waits.values().filter(wait => is_regular(wait.waiter) and is_regular(wait.holder))
  Wait { waiter, holder } = @rng.choice(regular) else return
  @step += 2
  newcomer = transaction_of("z{@step}")
  waits[@step - 1] = Wait { waiter: holder, holder: newcomer }
  waits[@step] = Wait { waiter: newcomer, holder: waiter }
}

fn is_regular(transaction: Transaction) -> Bool { transaction.name.starts_with("t") }

// Commits or aborts a transaction, which begins again as its next attempt.
fn Cluster.end(edit self, ended: Transaction) {
  for index in 0..transaction_count {
    if @transaction(index) == ended { @attempts[index] += 1 }
  }

  for edit list in @truth {
    list.waits.retain((_, wait) => wait.waiter != ended and wait.holder != ended)
    list.work.swap_remove(ended)
    list.protected.swap_remove(ended)
  }
}

// The database can end a transaction by itself, as when a lock times out.
fn Cluster.end_any_waiter(edit self, shard: Int) {
  if @rng.choice(@truth[shard].waits.values()) is some(wait) { @end(wait.waiter) }
}

// Whether the waits that had begun by this step have a cycle with an unprotected transaction.
fn Cluster.is_deadlocked_since(self, step: Int) -> Bool {
  var left = @truth.flat_map(list => list.waits.filter((id, _) => id <= step).values())
  loop {
    blocked = left.filter(wait => left.any(next => next.waiter == wait.holder))
    if blocked.size == left.size { break }
    left = blocked
  }

  left.any(wait => is_on_cycle(wait, left) and not is_protected(wait.waiter, @truth))
}

fn is_on_cycle(wait: Wait, all: [Wait]) -> Bool { leads_to(wait.holder, wait.waiter, all) }

fn leads_to(from: Transaction, to: Transaction, all: [Wait]) -> Bool {
  var reached = Set.of([from])
  for _ in all {
    reached.extend(all.filter(next => reached.has(next.waiter)).map(next => next.holder))
  }

  reached.has(to)
}

fn is_protected(transaction: Transaction, lists: [WaitingList]) -> Bool {
  lists.any(list => list.protected.has(transaction))
}

// ## The network

fn Cluster.take_list(edit self, shard: Int) -> Letter {
  @step += 1
  @headings[shard].number += 1
  report = Report { heading: @headings[shard], list: @truth[shard] }
  if not @uses_same {
    return Letter { shard, report, taken_at: @step, is_same: false }
  }

  is_same = @previous.get(report.heading.session) == report.list
  @previous[report.heading.session] = report.list
  Letter { shard, report, taken_at: @step, is_same }
}

// A SAME must never be taken for any list but the one that the shard really had.
fn Cluster.accept(edit self, letter: Letter) -> Reply {
  name = shard_names[letter.shard]
  if not letter.is_same { return @finder.accept(name, letter.report, @now()) }

  report = @finder.expand_same(name, letter.report.heading)
  expect report == letter.report
  @sames += 1
  @finder.accept(name, report, @now())
}

fn Cluster.deliver(edit self, letter: Letter) -> Answer? {
  session = letter.report.heading.session
  is_current = session == @headings[letter.shard].session
  is_fresh = is_current
    and not @dropped.has(session)
    and letter.taken_at > (@newest.get(session)?.taken_at else 0)
  has_gap = letter.is_same
    and @newest.get(session)?.report.heading.number != letter.report.heading.number - 1
  reply = @accept(letter) catch refusal {
    if is_fresh and has_gap {
      expect refusal is :resend
      @previous.swap_remove(session)
      @resends += 1
      return none
    }

    expect not is_fresh and refusal is :late | :session
    if is_current and refusal is :session { @join_again(letter.shard) }
    return none
  }

  expect is_fresh and not has_gap
  @check_withdrawals(letter.report, reply)
  @newest[session] = letter
  @protecting[shard_names[letter.shard]] = letter.report.list
  for id, _ in letter.report.list.waits { _ = @arrived_at.get_or_insert((session, id), @step) }
  @check_reply(session, reply)
  Answer { shard: letter.shard, session, reply }
}

fn Cluster.obey(edit self, answer: Answer) {
  edit heading = @headings[answer.shard]
  if answer.session != heading.session { return }
  heading.ticket = max(heading.ticket, answer.reply.request?.ticket else 0)
  for verdict in answer.reply.aborts {
    if not @truth[answer.shard].protected.has(verdict.victim()) { @end(verdict.victim()) }
  }
}

// A call that gets through, and is followed by a round.
fn Cluster.call(edit self, shard: Int) {
  if @deliver(@take_list(shard)) is some(answer) { @obey(answer) }
  @run_round()
}

// ## The checks

fn Cluster.run_round(edit self) {
  @step += 1
  for name in @finder.drop_silent_shards(@now()) {
    expect @has_outages
    session = @headings[shard_names.find(name) else panic("it's a shard")].session
    @dropped.add(session)
    @newest.swap_remove(session)
    @protecting.swap_remove(name)
  }

  findings = @finder.run_round(@now())
  for verdict in findings.verdicts {
    @check(verdict.cycle)
    @check_costs(verdict)
    victim = verdict.victim()
    if @told_at.get(victim) is some(told) { expect @now() - told > timeout }
    @standing.retain((_, order) => order.cycle.all(step => step.link.wait.waiter != victim))
    @standing[victim] = verdict
    @told_in.swap_remove(victim)
    @victims += 1
  }

  @stalemates = @stalemates.filter(cycle => @is_stalemate(cycle))
  for cycle in findings.stalemates {
    @check(cycle)
    expect @is_stalemate(cycle)
    expect not @has_line_for(cycle[0].link.wait.waiter)
    @stalemates.push(cycle)
  }
}

// The newest lists of all the sessions that are going on.
fn Cluster.newest_lists(self) -> List<Report> {
  @headings.filter_map(heading => @newest.get(heading.session)?.report)
}

fn Cluster.is_listed(self, cycle: [Step]) -> Bool {
  lists = @newest_lists()
  cycle.all(
    step => lists.any(
      report => report.heading.session == step.link.session and report.list.waits.has(step.link.id)
    )
  )
}

fn Cluster.is_stalemate(self, cycle: [Step]) -> Bool {
  @is_listed(cycle) and cycle.all(step => @is_known_as_protected(step.link.wait.waiter))
}

fn Cluster.protected_waits(self) -> List<Wait> {
  waits = @newest_lists().flat_map(report => report.list.waits.values())
  waits.filter(wait => @is_known_as_protected(wait.waiter))
}

// Whether a stalemate that was told of still holds, and is in this transaction's tangle.
fn Cluster.has_line_for(self, member: Transaction) -> Bool {
  waits = @protected_waits()
  @stalemates.any(cycle => {
    named = cycle[0].link.wait.waiter
    leads_to(member, named, waits) and leads_to(named, member, waits)
  })
}

// A list's protections outlast its session.
fn Cluster.is_known_as_protected(self, transaction: Transaction) -> Bool {
  @protecting.any((_, list) => list.protected.has(transaction))
}

// Each wait is in a list that was taken after the finder had the whole cycle. So they all stood at
// that one moment, and the deadlock was real.
fn Cluster.check(self, cycle: [Step]) {
  links = cycle.map(step => step.link)
  for at, link in links {
    list = @newest[link.session]
    expect list.report.list.waits.get(link.id) == link.wait
    expect links.all(other => list.taken_at > @arrived_at[(other.session, other.id)])
    expect link.wait.holder == links[(at + 1) % links.size].wait.waiter
  }
}

// The victim is the cheapest that isn't protected, by the newest lists.
fn Cluster.check_costs(self, verdict: Verdict) {
  lists = @newest_lists()
  expect not @is_known_as_protected(verdict.victim())
  costs = verdict.cycle.filter_map(step => {
    waiter = step.link.wait.waiter
    work = lists.sum(report => Int(report.list.work.get(waiter) else 0))
    expect step.work == work
    expect step.is_protected == @is_known_as_protected(waiter)
    if step.is_protected { none } else { (work + 1) * waiter.attempt * waiter.attempt }
  })

  expect costs.min() == costs[0]
}

// A sent order's timeout starts when a protection withdraws it, and ends at once if it's refused.
fn Cluster.check_withdrawals(edit self, report: Report, reply: Reply) {
  var withdrawn = Set<Transaction>()
  for victim in report.list.protected {
    if @standing.swap_remove(victim) is some(order)
        and @is_listed(order.cycle)
        and @told_in.has(victim) {
      withdrawn.add(victim)
      @told_at[victim] = @now()
    }

    if @told_in.get(victim) == report.heading.session { @told_at.swap_remove(victim) }
  }

  expect Set.of(reply.withdrawn.map(verdict => copy verdict.victim())) == withdrawn
  @withdrawals += withdrawn.size
}

// Any reply may be the one that gets through. So none, not even a repeat, may order an abort for a
// cycle that holds another victim, until that one has had the timeout in which to go.
fn Cluster.check_reply(edit self, session: Session, reply: Reply) {
  for verdict in reply.aborts {
    victim = verdict.cycle[0].link.wait.waiter
    expect @standing.get(victim) == verdict.value and not @is_known_as_protected(victim)
    @told_at[victim] = @now()
    @told_in[victim] = session
  }

  for verdict in reply.aborts {
    for step in verdict.cycle[1..] {
      if @told_at.get(step.link.wait.waiter) is some(told) { expect @now() - told > timeout }
    }
  }
}

fn Cluster.take_random_step(edit self) {
  @step += 1
  shard = @rng.below(shard_names.size)
  match @rng.below(206) {
    0 => @restart(shard)
    1..=3 => @end(@transaction(@rng.below(transaction_count)))
    4..=6 => _ = @truth[shard].waits.swap_remove(@truth[shard].waits.keys().first() else return)
    7..=21 => @begin_wait(shard)
    22..=66 if @step >= @quiet_until[shard] => @letters.push(@take_list(shard))
    67..=121 if not @letters.is_empty() => {
      letter = @letters.swap_remove(@rng.below(@letters.size))
      if @rng.below(8) == 0 { @letters.push(letter) }
      if @rng.below(8) > 0 and @deliver(letter) is some(answer) { @answers.push(answer) }
    }
    122..=166 if not @answers.is_empty() => {
      answer = @answers.swap_remove(@rng.below(@answers.size))
      if @has_protections and @rng.below(3) == 0 {
        // The victims turn out to be prepared, on the shard that's told or on another.
        for verdict in answer.reply.aborts { @truth[shard].protected.add(verdict.victim()) }
      }

      if @rng.below(8) > 0 { @obey(answer) }
    }
    167..=172 => @change_work(shard)
    173 if @has_outages and @rng.below(3) == 0 => @quiet_until[shard] = @step + @rng.below(1_500)
    174..=183 if @has_protections => @change_protection(shard)
    else => @run_round()
  }
}

test "on a bad network every victim was really deadlocked, and on a good one no deadlock lasts" {
  set_time_limit(120s)
  (has_outages, has_protections) = (each(false, true), each(false, true))
  uses_same = each(false, true)
  var victims = 0, drops = 0, withdrawals = 0, stalemates = 0, sames = 0, resends = 0
  for seed in 0..400 {
    var cluster = Cluster(seed, has_outages, has_protections, uses_same)
    for _ in 0..2_000 { cluster.take_random_step() }
    victims += cluster.victims
    drops += cluster.dropped.size
    sames += cluster.sames
    resends += cluster.resends

    // This lasts for over two timeouts.
    for _ in 0..40 {
      cluster.step += 50
      for shard in 0..shard_names.size { cluster.call(shard) }
    }

    expect not cluster.is_deadlocked_since(cluster.step)
    withdrawals += cluster.withdrawals
    stalemates += cluster.stalemates.size
  }

  // So the checks weren't idle.
  expect victims > 1_000
  if has_outages { expect drops > 100 }
  if has_protections { expect withdrawals > 100 and stalemates > 100 }
  if uses_same { expect sames > 1_000 and resends > 1_000 }
}

test "on a good network no deadlock lasts, even though new cycles never stop coming" {
  set_time_limit(120s)
  (some_give_up, has_protections) = (each(false, true), each(false, true))
  uses_same = each(false, true)
  for seed in 0..100 {
    var cluster = Cluster(seed, false, has_protections, uses_same), began_at = List<Int>()
    if has_protections {
      for shard in 0..shard_names.size { cluster.change_protection(shard) }
    }

    for pass in 0..100 {
      began_at.push(cluster.step)
      for shard in 0..shard_names.size {
        cluster.step += 1
        if cluster.rng.below(8) == 0 { cluster.begin_wait(shard) }
        for _ in 0..cluster.rng.below(3) { cluster.add_newcomer(shard) }
        if some_give_up and cluster.rng.below(4) == 0 { cluster.end_any_waiter(shard) }
        cluster.call(shard)
      }

      if began_at.get(pass - 10) is some(step) { expect not cluster.is_deadlocked_since(step) }
    }

    expect cluster.resends == 0
  }
}

test "however stalemates grow, join and split, each tangle soon has a line that's still true" {
  set_time_limit(120s)
  for seed in 0..100 {
    var cluster = Cluster(seed, false, has_protections: true, uses_same: false)
    for _ in 0..40 {
      for index in 0..transaction_count {
        cluster.truth[0].protected.add(cluster.transaction(index))
      }

      for _ in 0..=cluster.rng.below(6) {
        shard = cluster.rng.below(shard_names.size)
        cluster.step += 1
        if cluster.truth[shard].waits.keys().get(cluster.rng.below(6)) is some(id) {
          cluster.truth[shard].waits.swap_remove(id)
        } else {
          cluster.begin_wait(shard)
        }

        if cluster.rng.below(40) == 0 { cluster.change_protection(shard) }
        if cluster.rng.below(2) == 0 { cluster.call(shard) }
      }

      for call in 0..6 * shard_names.size { cluster.call(call % shard_names.size) }

      // A victim's waits are ignored for a while, even once it's protected.
      waits = cluster.protected_waits().filter(wait => not cluster.told_at.has(wait.waiter))
      expect waits.all(wait => not is_on_cycle(wait, waits) or cluster.has_line_for(wait.waiter))
    }
  }
}

// ## Waits that come and go

// A steady flow of newcomers. One regular transaction waits for each, and it waits for another or
// the same one, until it gives up. Times are counted in passes.
data Stream { from: Int, to: Int, shards: (Int, Int), gap: Int, stay: Int, work: Work }

type Listing = oldest_first | newest_first | shuffled

fn Cluster.draw_stream(edit self, length: Int) -> Stream {
  (from, shard) = (@rng.below(length), @rng.below(shard_names.size))
  Stream {
    from,
    to: if @rng.below(2) == 0 { from } else { @rng.below(length) },
    shards: (shard, if @rng.below(4) > 0 { shard } else { @rng.below(shard_names.size) }),
    gap: 1 + @rng.below(3),
    stay: 1 + @rng.below(if @rng.below(4) > 0 { 5 } else { 40 }),
    work: @rng.below(40),
  }
}

fn Cluster.flow(edit self, streams: [Stream], pass: Int) {
  for at, stream in streams {
    if pass >= stream.stay { @end(transaction_of("z{at}-{pass - stream.stay}")) }
    if pass % stream.gap > 0 { continue }

    newcomer = transaction_of("z{at}-{pass}")
    id = transaction_count + 1 + 2 * (pass * streams.size + at)
    (first, second) = stream.shards
    @truth[first].waits[id] = Wait { waiter: @transaction(stream.from), holder: newcomer }
    @truth[second].waits[id + 1] = Wait { waiter: newcomer, holder: @transaction(stream.to) }
    @truth[second].work[newcomer] = stream.work
  }
}

fn Cluster.reorder(edit self, shard: Int, listing: Listing) {
  var waits = @truth[shard].waits.entry_list().sorted_by(entry => entry.key)
  match listing {
    :oldest_first => {}
    :newest_first => waits.reverse()
    :shuffled => @rng.shuffle(edit waits)
  }

  @truth[shard].waits = Map.of(waits, entry => (entry.key, entry.value))
}

// Deadlocks the first few regular transactions, of which `t0` is never protected.
fn Cluster.begin_ring(edit self, length: Int) {
  for at in 0..length {
    wait = Wait { waiter: @transaction(at), holder: @transaction((at + 1) % length) }
    edit list = @truth[@rng.below(shard_names.size)]
    list.waits[at + 1] = wait
    list.work[wait.waiter] = @rng.below(20)
    if @has_protections and at > 0 and @rng.below(3) == 0 { list.protected.add(wait.waiter) }
  }
}

test "a lasting deadlock is soon broken, whatever passes through it and however shards call" {
  set_time_limit(120s)
  listing = each(Listing.all)
  var unbroken_seeds = List<Int>()
  for seed in 0..3_000 {
    var cluster = Cluster(seed, false, has_protections: seed % 4 == 0, uses_same: false)
    length = 2 + cluster.rng.below(transaction_count - 1)
    cluster.begin_ring(length)
    streams = List.filled_by(1 + cluster.rng.below(4), _ => cluster.draw_stream(length))
    periods = shard_names.map(_ => [1, 1, 1, 2, 3, 4][cluster.rng.below(6)])
    slowest = periods.max() else panic("there are shards")

    // The streams are flowing before the first call. Only an abort ends a regular transaction.
    for pass in 0..40 { cluster.flow(streams, pass) }
    for pass in 40..40 + 15 * slowest {
      cluster.flow(streams, pass)
      for shard, period in periods {
        if (pass + shard) % period > 0 { continue }
        cluster.reorder(shard, listing)
        cluster.call(shard)
      }

      if cluster.attempts.has(2) { break }
    }

    if not cluster.attempts.has(2) { unbroken_seeds.push(seed) }
  }

  expect unbroken_seeds == []
}
