// Runs the finder against a pretend database, over a bad network, while a judge checks each thing
// that it says. Those three are in cluster/. The tests here add rule 6 in NOTES.md, which is that
// deadlocks do get broken.
import random
import ./cluster/database { Database, regular_count, shard_names, time_at }
import ./cluster/judge { Judge, timeout }
import ./cluster/network { Answer, is_lost, Letter, Network }
import ./finder { Finder, Reply }
import ./samples { transaction_of }
import ./waits { Wait, WaitingList, Work }

type Cluster {
  rng: random.Rng,
  has_outages: Bool,  // Whether a shard may go quiet for longer than the timeout.
  has_protections: Bool,
  database: Database = Database {},
  network: Network,
  finder: Finder = Finder(timeout),
  judge: Judge = Judge(),
}

fn Cluster.new(seed: Int, has_outages: Bool, has_protections: Bool, uses_same: Bool) -> Cluster {
  network = Network { uses_same }
  var cluster = Cluster { rng: random.new(seed), has_outages, has_protections, network }
  for shard in 0..shard_names.size { cluster.restart(shard) }
  cluster
}

fn Cluster.now(self) -> MonotonicTime { time_at(@database.step) }

// ## Calls and rounds

fn Cluster.join(edit self, shard: Int) {
  session = @finder.join(shard_names[shard], @now())
  @network.start_session(shard, session)
  @judge.see_join(shard, session)
}

fn Cluster.restart(edit self, shard: Int) {
  @database.step += 1
  @database.lists[shard] = WaitingList {}
  @join(shard)
}

fn Cluster.take_list(edit self, shard: Int) -> Letter {
  @database.step += 1
  @network.write_letter(shard, @database.lists[shard], @database.step)
}

fn Cluster.hand_to_finder(edit self, letter: Letter) -> Reply {
  name = shard_names[letter.shard]
  if not letter.is_same { return @finder.accept(name, letter.report, @now()) }

  report = @finder.expand_same(name, letter.report.heading)
  @judge.see_expansion(letter, report)
  @finder.accept(name, report, @now())
}

// Returns none if the call is refused. A shard whose session was ended starts another, and still
// has its waits.
fn Cluster.deliver(edit self, letter: Letter) -> Answer? {
  (shard, session) = (letter.shard, letter.report.heading.session)
  reply = @hand_to_finder(letter) catch refusal {
    @judge.see_refusal(letter, refusal)
    if refusal is :resend { @network.note_resend(session) }
    if refusal is :session and @network.is_current(shard, session) { @join(shard) }
    return none
  }

  @judge.see_reply(letter, reply, @database.step)
  Answer { shard, session, reply }
}

fn Cluster.obey(edit self, answer: Answer) {
  if not @network.is_current(answer.shard, answer.session) { return }
  @network.note_ticket(answer)
  for verdict in answer.reply.aborts { @database.abort(answer.shard, verdict.victim()) }
}

fn Cluster.run_round(edit self) {
  @database.step += 1
  for name in @finder.drop_silent_shards(@now()) {
    expect @has_outages
    @judge.see_drop(name)
  }

  findings = @finder.run_round(@now())
  @judge.see_round(findings, @database.step)
}

// A call that gets through, and is followed by a round.
fn Cluster.call(edit self, shard: Int) {
  if @deliver(@take_list(shard)) is some(answer) { @obey(answer) }
  @run_round()
}

// ## Random traffic

// What may happen at each step. An event's chance is its share of all the weights.
table Event          | weight: Int {
  shard_restarts     | 1
  transaction_ends   | 3
  wait_ends          | 3
  wait_begins        | 15
  shard_calls        | 45
  letter_arrives     | 55
  answer_arrives     | 45
  work_changes       | 6
  outage_may_begin   | 1
  protection_changes | 10
  round_runs         | 22
}

// Each event, as many times as its weight.
const event_lots: List<Event> = Event.all.flat_map(event => List.filled(event.weight, event))

const longest_outage = 1_500  // In steps, which is a timeout and a half.

fn Cluster.take_random_step(edit self) {
  @database.step += 1
  shard = @rng.below(shard_names.size)
  match event_lots[@rng.below(event_lots.size)] {
    :shard_restarts => @restart(shard)
    :transaction_ends => @database.end(@database.any_regular(edit @rng))
    :wait_ends => _ = @database.end_wait(shard, position: 0)
    :wait_begins => @database.begin_wait(shard, edit @rng)
    :shard_calls if @database.step >= @network.quiet_until[shard] => @send_letter(shard)
    :letter_arrives if not @network.letters.is_empty() => @deliver_any_letter()
    :answer_arrives if not @network.answers.is_empty() => @deliver_any_answer(protector: shard)
    :work_changes => @database.change_work(shard, edit @rng)
    :outage_may_begin if @has_outages and @rng.below(3) == 0 => @begin_outage(shard)
    :protection_changes if @has_protections => @database.change_protection(shard, edit @rng)
    else => @run_round()  // This also takes the place of an event that can't happen now.
  }
}

fn Cluster.send_letter(edit self, shard: Int) { @network.letters.push(@take_list(shard)) }

fn Cluster.deliver_any_letter(edit self) {
  letter = @network.take_any_letter(edit @rng) else return
  if @deliver(letter) is some(answer) { @network.answers.push(answer) }
}

// Its victims may turn out to be prepared on `protector`, which needn't be the shard that's told.
fn Cluster.deliver_any_answer(edit self, protector: Int) {
  answer = @network.take_any_answer(edit @rng)
  if @has_protections and @rng.below(3) == 0 {
    for verdict in answer.reply.aborts {
      @database.lists[protector].protected.add(verdict.victim())
    }
  }

  if not is_lost(edit @rng) { @obey(answer) }
}

fn Cluster.begin_outage(edit self, shard: Int) {
  @network.quiet_until[shard] = @database.step + @rng.below(longest_outage)
}

test "on a bad network every victim was really deadlocked, and on a good one no deadlock lasts" {
  set_time_limit(120s)
  (has_outages, has_protections) = (each(false, true), each(false, true))
  uses_same = each(false, true)
  var victims = 0, drops = 0, withdrawals = 0, stalemates = 0, sames = 0, resends = 0
  for seed in 0..400 {
    var cluster = Cluster(seed, has_outages, has_protections, uses_same)
    for _ in 0..2_000 { cluster.take_random_step() }
    victims += cluster.judge.victims
    drops += cluster.judge.dropped.size
    sames += cluster.judge.sames
    resends += cluster.judge.resends

    // This lasts for over two timeouts.
    for _ in 0..40 {
      cluster.database.step += 50
      for shard in 0..shard_names.size { cluster.call(shard) }
    }

    expect not cluster.database.is_deadlocked_since(cluster.database.step)
    withdrawals += cluster.judge.withdrawals
    stalemates += cluster.judge.stalemates.size
  }

  // So the checks weren't idle.
  expect victims > 1_000
  if has_outages { expect drops > 100 }
  if has_protections { expect withdrawals > 100 and stalemates > 100 }
  if uses_same { expect sames > 1_000 and resends > 1_000 }
}

test "on a good network no deadlock lasts, even though new cycles never stop coming" {
  set_time_limit(120s)
  (some_give_up, has_protections) = (each(false, true), each(false, true))
  uses_same = each(false, true)
  for seed in 0..100 {
    var cluster = Cluster(seed, has_outages: false, has_protections, uses_same)
    var began_at = List<Int>()
    if has_protections {
      for shard in 0..shard_names.size {
        cluster.database.change_protection(shard, edit cluster.rng)
      }
    }

    for pass in 0..100 {
      began_at.push(cluster.database.step)
      for shard in 0..shard_names.size {
        cluster.database.step += 1
        if cluster.rng.below(8) == 0 { cluster.database.begin_wait(shard, edit cluster.rng) }
        for _ in 0..cluster.rng.below(3) { cluster.database.add_newcomer(shard, edit cluster.rng) }
        if some_give_up and cluster.rng.below(4) == 0 {
          cluster.database.end_any_waiter(shard, edit cluster.rng)
        }

        cluster.call(shard)
      }

      if began_at.get(pass - 10) is some(step) {
        expect not cluster.database.is_deadlocked_since(step)
      }
    }

    expect cluster.judge.resends == 0
  }
}

test "however stalemates grow, join and split, each tangle soon has a line that's still true" {
  set_time_limit(120s)
  for seed in 0..100 {
    var cluster = Cluster(seed, has_outages: false, has_protections: true, uses_same: false)
    for _ in 0..40 {
      for index in 0..regular_count {
        cluster.database.lists[0].protected.add(cluster.database.regular(index))
      }

      for _ in 0..=cluster.rng.below(6) {
        shard = cluster.rng.below(shard_names.size)
        cluster.database.step += 1
        if not cluster.database.end_wait(shard, position: cluster.rng.below(6)) {
          cluster.database.begin_wait(shard, edit cluster.rng)
        }

        if cluster.rng.below(40) == 0 {
          cluster.database.change_protection(shard, edit cluster.rng)
        }

        if cluster.rng.below(2) == 0 { cluster.call(shard) }
      }

      for call in 0..6 * shard_names.size { cluster.call(call % shard_names.size) }
      cluster.judge.check_stalemates_have_lines()
    }
  }
}

// ## Waits that come and go

// A steady flow of newcomers. One regular transaction waits for each, and it waits for another or
// the same one, until it gives up. Times are counted in passes.
data Stream { from: Int, to: Int, shards: (Int, Int), gap: Int, stay: Int, work: Work }

type Listing = oldest_first | newest_first | shuffled

fn Cluster.draw_stream(edit self, length: Int) -> Stream {
  (from, shard) = (@rng.below(length), @rng.below(shard_names.size))
  Stream {
    from,
    to: if @rng.below(2) == 0 { from } else { @rng.below(length) },
    shards: (shard, if @rng.below(4) > 0 { shard } else { @rng.below(shard_names.size) }),
    gap: 1 + @rng.below(3),
    stay: 1 + @rng.below(if @rng.below(4) > 0 { 5 } else { 40 }),
    work: @rng.below(40),
  }
}

fn Cluster.flow(edit self, streams: [Stream], pass: Int) {
  for at, stream in streams {
    if pass >= stream.stay { @database.end(transaction_of("z{at}-{pass - stream.stay}")) }
    if pass % stream.gap > 0 { continue }

    newcomer = transaction_of("z{at}-{pass}")
    id = regular_count + 1 + 2 * (pass * streams.size + at)
    (first, second) = stream.shards
    @database.lists[first].waits[id] = Wait {
      waiter: @database.regular(stream.from),
      holder: newcomer,
    }

    @database.lists[second].waits[id + 1] = Wait {
      waiter: newcomer,
      holder: @database.regular(stream.to),
    }

    @database.lists[second].work[newcomer] = stream.work
  }
}

fn Cluster.reorder(edit self, shard: Int, listing: Listing) {
  var waits = @database.lists[shard].waits.entry_list().sorted_by(entry => entry.key)
  match listing {
    :oldest_first => {}
    :newest_first => waits.reverse()
    :shuffled => @rng.shuffle(edit waits)
  }

  @database.lists[shard].waits = Map.of(waits, entry => (entry.key, entry.value))
}

// Deadlocks the first few regular transactions, of which `t0` is never protected.
fn Cluster.begin_ring(edit self, length: Int) {
  for at in 0..length {
    wait = Wait { waiter: @database.regular(at), holder: @database.regular((at + 1) % length) }
    edit list = @database.lists[@rng.below(shard_names.size)]
    list.waits[at + 1] = wait
    list.work[wait.waiter] = @rng.below(20)
    if @has_protections and at > 0 and @rng.below(3) == 0 { list.protected.add(wait.waiter) }
  }
}

test "a lasting deadlock is soon broken, whatever passes through it and however shards call" {
  set_time_limit(120s)
  listing = each(Listing.all)
  var unbroken_seeds = List<Int>()
  for seed in 0..3_000 {
    var cluster =
      Cluster(seed, has_outages: false, has_protections: seed % 4 == 0, uses_same: false)
    length = 2 + cluster.rng.below(regular_count - 1)
    cluster.begin_ring(length)
    streams = List.filled_by(1 + cluster.rng.below(4), _ => cluster.draw_stream(length))
    periods = shard_names.map(_ => [1, 1, 1, 2, 3, 4][cluster.rng.below(6)])
    slowest = periods.max() else panic("there are shards")

    // The streams are flowing before the first call. Only an abort ends a regular transaction.
    for pass in 0..40 { cluster.flow(streams, pass) }
    for pass in 40..40 + 15 * slowest {
      cluster.flow(streams, pass)
      for shard, period in periods {
        if (pass + shard) % period > 0 { continue }
        cluster.reorder(shard, listing)
        cluster.call(shard)
      }

      if cluster.database.attempts.has(2) { break }
    }

    if not cluster.database.attempts.has(2) { unbroken_seeds.push(seed) }
  }

  expect unbroken_seeds == []
}
