import ./samples { list_of, transactions_of, wait_of, work_of }
import ./waits { WaitingList }

// A finder with a clock, and shards that send the same list again until they're given another.
type Scene {
  finder: Finder = Finder(10s),
  now: MonotonicTime = MonotonicTime.distant_past(),
  headings: Map<Text, Heading> = Map(),  // Of each shard's last report.
  lists: Map<Text, WaitingList> = Map(),
  stalemates: List<Text> = [],  // The waiters of each that a round has told of.
}

fn Scene.join(edit self, shard: Str) {
  @headings[shard] = Heading { session: @finder.join(shard, @now), number: 0 }
  @lists[shard] = WaitingList {}
}

// Reports a new list, and then runs a round.
fn Scene.list(edit self, shard: Str, listed: [Str]) {
  if not @lists.has(shard) { @join(shard) }
  @lists[shard].waits = list_of(listed).waits
  _ = @call(shard)
}

// Reports the last list with just these protections, and then runs a round.
fn Scene.protect(edit self, shard: Str, names: [Str]) {
  if not @lists.has(shard) { @join(shard) }
  @lists[shard].protected = transactions_of(names)
  _ = @call(shard)
}

// Reports the last list again, and runs no round.
fn Scene.report(edit self, shard: Str) -> Reply {
  @headings[shard].number += 1
  @finder.accept(shard, Report { heading: @headings[shard], list: @lists[shard] }, @now)
}

// Reports the last list again, and then runs a round.
fn Scene.call(edit self, shard: Str) -> Reply {
  reply = @report(shard)
  for cycle in @finder.run_round(@now).stalemates {
    @stalemates.push(cycle.map(step => step.link.wait.waiter.name).sorted().join(" "))
  }

  reply
}

// Has each shard fetch its request and answer it.
fn Scene.confirm(edit self, shards: [Str]) {
  for shard in shards {
    if @call(shard).request is some(request) { @headings[shard].ticket = request.ticket }
    _ = @call(shard)
  }
}

// The victims that a shard is told of on its next call.
fn Scene.victims_on(edit self, shard: Str) -> List<Text> {
  @call(shard).aborts.map(verdict => "{verdict.link().wait.waiter.name}")
}

// The victims that all shards are told of.
fn Scene.victims(edit self) -> List<Text> { @lists.keys().flat_map(shard => @victims_on(shard)) }

fn with_cycle() -> Scene {
  var scene = Scene {}
  scene.list("east", ["1 a b"])
  scene.list("west", ["1 b a"])
  scene
}

test "nobody is aborted until every shard has confirmed, however often the waits are reported" {
  var scene = with_cycle()
  scene.confirm(["east"])
  for _ in 0..3 { expect scene.victims().is_empty() }
  scene.confirm(["west"])
  expect scene.victims() == ["b"]
}

test "a cycle that only stale lists made is dropped" {
  var scene = with_cycle()
  scene.confirm(["west"])
  scene.list("east", [])
  expect scene.victims().is_empty() and scene.finder.knots.is_empty()
}

test "a wait that was confirmed and then ended doesn't count" {
  var scene = with_cycle()
  scene.confirm(["east"])
  scene.list("east", [])
  scene.confirm(["west"])
  expect scene.victims().is_empty()
}

test "a wait that ended and began again makes a new cycle, which all have to confirm again" {
  var scene = with_cycle()
  scene.confirm(["west"])
  if each(false, true) {
    scene.list("east", ["2 a b"])
  } else {
    scene.join("east")
    scene.list("east", ["1 a b"])
  }

  scene.confirm(["east"])
  expect scene.victims().is_empty()
  scene.confirm(["west"])
  expect scene.victims() == ["b"]
}

test "work counts on a shard that lists no waits, for as long as its latest list has it" {
  var scene = with_cycle()
  scene.join("north")
  scene.lists["north"].work = work_of([("b", 5)])
  scene.list("north", [])

  then = each("nothing", "leaves it out", "joins again")
  if then == "leaves it out" { scene.lists["north"].work.clear() }
  if then == "joins again" { scene.join("north") } else { scene.list("north", []) }

  scene.confirm(["east", "west"])
  expect scene.victims() == [if then == "nothing" { "a" } else { "b" }]
}

test "an order is withdrawn as soon as its cycle is known to have come apart" {
  var scene = with_cycle()
  scene.confirm(["east", "west"])
  scene.lists["east"].waits.clear()
  expect scene.victims().is_empty()
}

test "a victim's other cycle doesn't get a victim of its own" {
  var scene = with_cycle()
  scene.list("north", ["1 b c", "2 c b"])
  scene.confirm(["east", "west", "north"])
  expect scene.victims() == ["b"]

  // West has aborted it, but north hasn't heard yet.
  scene.list("west", [])
  scene.confirm(["north"])
  expect scene.victims().is_empty()
}

// West has yet to hear that `a` is the victim of its cycle with `b`. East lists these waits too.
fn with_order_for_a(more: [Str]) -> Scene {
  var scene = Scene {}
  scene.list("west", ["1 a b", "2 a d"])
  scene.list("east", ["1 b a"] + more)
  scene.lists["east"].work = work_of([("b", 5), ("c", 50), ("d", 50)])
  scene.confirm(["west", "east"])
  scene
}

// Has north told to abort `b`, for a cycle with `c`.
fn Scene.abort_b(edit self) {
  @list("north", ["1 b c", "2 c b"])
  @confirm(["north"])
  expect @victims_on("north") == ["b"]
}

test "an order is withdrawn once a later victim breaks its cycle, whether or not it was sent" {
  var scene = with_order_for_a([])
  if each(false, true) { expect scene.victims_on("west") == ["a"] }
  scene.abort_b()
  for _ in 0..3 {
    scene.confirm(["west", "east"])
    expect scene.victims() == ["b"]
  }
}

test "a victim that's spared before any shard is told has its other deadlock broken at once" {
  var scene = with_order_for_a(["2 d a"])
  scene.abort_b()
  for _ in 0..2 { scene.confirm(["west", "east"]) }
  expect scene.call("west").aborts.map(verdict => verdict.link().wait) == [wait_of("a", "d")]
}

test "a victim whose cycle ends before any shard is told has its other deadlock broken at once" {
  var scene = with_order_for_a(["2 d a"])
  scene.list("east", ["2 d a"])  // So `b` has ended by itself.
  for _ in 0..2 { scene.confirm(["east", "west"]) }
  expect scene.call("west").aborts.map(verdict => verdict.link().wait) == [wait_of("a", "d")]
}

test "a victim whose shard was told stays set aside when a later victim breaks its cycle" {
  var scene = with_order_for_a(["2 d a"])
  expect scene.victims_on("west") == ["a"]
  scene.abort_b()
  scene.lists["west"].work = work_of([("a", 99)])  // So `d` would be the next victim.
  for _ in 0..3 { scene.confirm(["west", "east"]) }
  expect scene.victims() == ["b"]
}

test "a cycle is broken after all if the later victim that would have broken it is never aborted" {
  var scene = with_order_for_a([])
  scene.abort_b()
  scene.list("north", [])
  scene.now += 11s
  for _ in 0..2 { scene.confirm(["west", "east"]) }
  expect scene.victims() == ["a"]
}

test "a victim that was never aborted is looked at again after the timeout" {
  var scene = with_cycle()
  scene.confirm(["east", "west"])
  expect scene.victims() == ["b"]
  scene.list("west", ["2 b a"])
  for _ in 0..10 {
    scene.now += 1s
    scene.confirm(["east", "west"])
    expect scene.victims().is_empty()
  }

  scene.now += 1s
  for _ in 0..2 { scene.confirm(["east", "west"]) }
  expect scene.victims() == ["b"]
}

test "a victim stays set aside while its order stands, even if no reply has had it yet" {
  var scene = with_cycle()
  scene.list("north", ["1 b c", "2 c b"])
  scene.confirm(["east", "west", "north"])
  scene.lists["north"].work = work_of([("b", 99)])  // So `c` would be the next victim.
  for _ in 0..25 {
    scene.now += 1s
    scene.confirm(["north"])
    expect scene.victims_on("north").is_empty()
  }

  expect scene.victims() == ["b"]
}

test "a victim stays set aside while its order stands, and for the whole timeout after that" {
  var scene = with_cycle()
  scene.list("north", ["1 b c", "2 c b"])
  scene.confirm(["east", "west", "north"])
  scene.lists["north"].work = work_of([("b", 99)])  // So `c` would be the next victim.
  expect scene.victims_on("west") == ["b"]

  // West makes no more calls, so only the rounds can see that the order stands.
  for _ in 0..25 {
    scene.now += 1s
    scene.confirm(["north"])
    expect scene.victims_on("north").is_empty()
  }

  scene.list("west", [])
  scene.now += 10s
  for _ in 0..2 { scene.confirm(["north"]) }
  expect scene.victims().is_empty()

  scene.now += 1ms
  for _ in 0..2 { scene.confirm(["north"]) }
  expect scene.victims() == ["c"]
}

test "a victim's timeout runs from the last reply that named it, even if no round came after that" {
  var scene = with_cycle()
  scene.list("north", ["1 b c", "2 c b"])
  scene.confirm(["east", "west", "north"])

  scene.now += 9s
  expect scene.report("west").aborts.size == 1
  scene.list("west", [])

  scene.now += 10s
  for _ in 0..2 { scene.confirm(["north"]) }
  expect scene.victims().is_empty()
}

test "an order is overdue once the whole timeout has passed since a reply first had it" {
  var scene = with_order_for_a([])
  scene.now += 20s
  expect scene.finder.note_overdue_orders(scene.now).is_empty()
  for _ in 0..10 {
    expect scene.victims_on("west") == ["a"]
    scene.now += 1s
    expect scene.finder.note_overdue_orders(scene.now).is_empty()
  }

  is_withdrawn = each(false, true)
  if is_withdrawn { scene.abort_b() }
  expect scene.finder.note_overdue_orders(scene.now + 1ms).size == if is_withdrawn { 0 } else { 1 }
}

test "a victim's second order is new again, and can be overdue again" {
  var scene = with_cycle()
  for id in 2..=3 {
    for _ in 0..2 { scene.confirm(["east"]) }
    scene.confirm(["west"])
    expect scene.call("west").new_aborts.size == 1 and scene.call("west").new_aborts.is_empty()
    scene.now += 11s
    expect scene.finder.note_overdue_orders(scene.now).size == 1
    expect scene.victims() == ["b"] and scene.finder.note_overdue_orders(scene.now).is_empty()

    scene.list("west", ["{id} b a"])
    scene.now += 11s
  }
}

test "a cycle that shares a wait with an open knot is found once that closes" {
  var scene = with_cycle()
  scene.list("north", ["1 b c", "2 c a"])
  scene.list("west", [])
  scene.confirm(["east", "north"])
  expect scene.victims().is_empty()  // East's confirmation came before this cycle was found.
  scene.confirm(["east"])
  expect scene.victims() == ["c"]
}

// Lists a cheap newcomer that `waiter` waits for, and that waits for `holder`.
fn Scene.add_newcomer(edit self, shard: Str, waiter: Str, holder: Str) {
  edit list = @lists[shard]
  id = 2 * @headings[shard].number + 2
  list.waits[id] = wait_of(waiter, "{shard}-{id}")
  list.waits[id + 1] = wait_of("{shard}-{id}", holder)
}

// Has a shard report, take its ticket and abort its victims, whom it returns.
fn Scene.obey(edit self, shard: Str) -> List<Text> {
  reply = @call(shard)
  if reply.request is some(request) { @headings[shard].ticket = request.ticket }
  aborted = reply.aborts.map(verdict => verdict.victim())
  for _, edit list in @lists {
    list.waits.retain((_, wait) => not aborted.has(wait.waiter) and not aborted.has(wait.holder))
  }

  aborted.map(victim => "{victim.name}")
}

test "a deadlock is broken even if each of its waits is always on some newer cycle too" {
  var scene = Scene {}
  scene.list("east", ["1 a b", "2 b x", "3 x a"])
  scene.list("west", ["1 b a", "2 a y", "3 y b"])
  scene.lists["east"].work = work_of([("a", 9), ("b", 5)])

  var aborted = List<Text>()
  for _ in 0..10 {
    scene.add_newcomer("east", "b", "a")
    aborted += scene.obey("east")
    scene.add_newcomer("west", "a", "b")
    aborted += scene.obey("west")
    if aborted.has("b") { break }
  }

  expect aborted.has("b")
}

// The most times that any one wait is in the open knots.
fn Scene.most_copies(self) -> Int {
  var copies = Map<LinkKey, Int>()
  @finder.knots.each((_, knot) => {
    for question in knot.questions { copies.increment(question.link.key()) }
  })

  copies.values().max() else 0
}

test "a quiet shard's waits are in two open knots at most, however many cycles touch them" {
  var scene = Scene { finder: Finder(1m) }
  ring = List.filled_by(5_000, n => "{n + 1} r{n} r{(n + 1) % 5_000}")
  scene.list("north", ring.map(line => line[..]))
  for shard in ["east", "west"] { scene.join(shard) }
  scene.lists["east"].work = work_of([("r0", 100)])

  var aborted = List<Text>()
  for n in 1..=90 {
    scene.now += 100ms
    scene.lists["east"].waits[n] = wait_of("t{n}", "r0")
    scene.lists["west"].waits[n] = wait_of("r0", "t{n}")
    for shard in ["east", "west"] {
      aborted += scene.obey(shard)
      expect scene.most_copies() <= 2
    }
  }

  expect scene.finder.shards.at("north").ticket_issued <= 2 * ring.size
  expect aborted.size > 80 and scene.most_copies() == 2  // So the check wasn't idle.
}

test "a shard is dropped only once the whole timeout has passed" {
  var scene = with_cycle()
  scene.now += 1s
  scene.list("north", [])
  expect scene.finder.drop_silent_shards(scene.now + 9s).is_empty()
  expect scene.finder.drop_silent_shards(scene.now + 9s + 1ms).sorted() == ["east", "west"]
}

test "memory is kept for each wait, amount and protection in the latest lists" {
  var scene = with_cycle()
  scene.lists["east"].work = work_of([("a", 1), ("b", 2)])
  scene.list("east", ["2 c d"])
  expect scene.finder.lines_of("east") == 3 and scene.finder.lines_of("north") == 0
  expect scene.finder.total_lines() == 4

  scene.protect("west", ["a", "x"])
  expect scene.finder.lines_of("west") == 3 and scene.finder.total_lines() == 6
  scene.protect("west", ["y"])
  expect scene.finder.lines_of("west") == 2 and scene.finder.total_lines() == 5
}

test "a reply has a hundred orders at most, and the rest follow" {
  var scene = Scene {}
  lines = List.filled_by(101, n => "{n + 1} t{n} t{n}")
  scene.list("east", lines.map(line => line[..]))
  scene.confirm(["east"])
  first = scene.call("east").aborts
  expect first.size == 100
  for verdict in first { scene.lists["east"].waits.swap_remove(verdict.link().id) }
  expect scene.victims().size == 1
}

// ## Transactions that can't be aborted

// Reports the last list with just these protections, and runs no round.
fn Scene.protect_between_rounds(edit self, shard: Str, names: [Str]) -> Reply {
  @lists[shard].protected = transactions_of(names)
  @report(shard)
}

// West has been told to abort `b`, and north has joined.
fn with_sent_order() -> Scene {
  var scene = with_cycle()
  scene.join("north")
  scene.confirm(["east", "west"])
  expect scene.victims() == ["b"]
  scene
}

// The victims that shards are told of once they've confirmed all that they're asked to.
fn Scene.next_victims(edit self) -> List<Text> {
  for _ in 0..3 { @confirm(["east", "west"]) }
  @victims()
}

test "a protection lasts for as long as any shard's latest list has it" {
  var scene = Scene {}
  scene.protect("north", ["b"])
  scene.now += 11s
  scene.list("east", ["1 a b"])
  scene.list("west", ["1 b a"])
  has_another = each(false, true)
  if has_another { scene.protect("east", ["b"]) }

  match each("leaves it out", "joins again and leaves it out", "is dropped") {
    "leaves it out" => scene.protect("north", [])
    "joins again and leaves it out" => {
      scene.join("north")
      scene.protect("north", [])
    }
    else => expect scene.finder.drop_silent_shards(scene.now) == ["north"]
  }

  scene.lists.swap_remove("north")
  expect scene.next_victims() == [if has_another { "a" } else { "b" }]
}

test "an order is withdrawn for good, even by a protection that no round sees" {
  var scene = with_sent_order()
  expect scene.protect_between_rounds("north", ["b"]).withdrawn.size == 1
  _ = scene.protect_between_rounds("north", [])
  expect scene.next_victims().is_empty()
  expect scene.finder.note_overdue_orders(scene.now + 11s).is_empty()
}

test "a late report withdraws no order" {
  var scene = with_sent_order()
  list = WaitingList { ..scene.lists["west"], protected: transactions_of(["b"]) }
  late = Report { heading: scene.headings["west"], list }
  expect scene.finder.accept("west", late, scene.now) fails :late
  expect scene.victims() == ["b"]
}

test "the timeout runs from the report that withdrew an order, however often that's repeated" {
  var scene = with_sent_order()
  scene.now += 5s
  scene.protect("north", ["b"])
  scene.now += 10s
  expect scene.next_victims().is_empty()
  scene.now += 1ms
  expect scene.next_victims() == ["a"]
}

test "a shard can't refuse an order that was sent to its earlier session" {
  var scene = with_sent_order()
  scene.join("west")
  scene.list("west", ["1 b a"])
  scene.now += 10s
  expect scene.protect_between_rounds("west", ["b"]).withdrawn.is_empty()
  expect scene.next_victims().is_empty()
  scene.now += 1ms
  expect scene.next_victims() == ["a"]
}

test "an order can be refused after its cycle has come apart" {
  var scene = with_sent_order()
  scene.list("east", ["2 a b"])
  expect scene.next_victims().is_empty()
  expect scene.protect_between_rounds("west", ["b"]).withdrawn.is_empty()
  expect scene.next_victims() == ["a"]
}

test "an order that a later victim withdrew doesn't come back when that one is protected" {
  var scene = with_order_for_a([])
  expect scene.victims_on("west") == ["a"]
  scene.list("north", ["1 b c", "2 c b"])
  scene.confirm(["north"])
  _ = scene.protect_between_rounds("north", ["b"])
  expect scene.victims().is_empty() and scene.next_victims().is_empty()
}

test "a protected victim's cycle is confirmed afresh, even if an older knot has it confirmed" {
  var scene = with_cycle()
  scene.list("north", ["1 a c", "2 c a"])
  scene.list("south", ["1 s s"])
  scene.confirm(["south", "east", "west"])  // The first opens a wide knot, which waits for north.
  expect scene.finder.knots.any((_, knot) => knot.is_wide and knot.questions.size == 4)
  if each(false, true) { expect scene.victims_on("west") == ["b"] }

  scene.protect("west", ["b"])
  scene.confirm(["north"])
  expect scene.victims() == ["c", "s"]
  expect scene.next_victims().has("a") and scene.finder.stale_through.is_empty()
}

fn with_stalemate() -> Scene {
  var scene = with_cycle()
  scene.protect("north", ["a", "b", "c", "d"])
  scene.confirm(["east"])
  expect scene.stalemates.is_empty()  // West has yet to confirm it.
  expect scene.next_victims().is_empty() and scene.stalemates == ["a b"]
  scene
}

test "a stalemate is told of again if it ends and comes back" {
  var scene = with_stalemate()
  match each("a wait ends", "a protection ends", "a new session reports") {
    "a wait ends" => scene.list("east", ["2 a b"])
    "a protection ends" => scene.protect("north", ["a"])
    else => {
      scene.join("north")
      _ = scene.call("north")
    }
  }

  expect scene.finder.stalemates.is_empty()
  scene.protect("north", ["a", "b"])
  expect scene.next_victims().is_empty() and scene.stalemates == ["a b", "a b"]
}

test "a stalemate that joins another is told of only if it outlasts that one" {
  var scene = with_stalemate()
  scene.list("east", ["1 a b", "2 b c", "3 c b"])
  expect scene.next_victims().is_empty() and scene.stalemates == ["a b"]
  scene.list("west", [])
  expect scene.next_victims().is_empty() and scene.stalemates == ["a b", "b c"]
}

test "stalemates that were told of together are told of again just if the one explained ends" {
  var scene = Scene {}
  scene.protect("west", ["a", "b", "c"])
  scene.list("east", ["1 a b", "2 b a", "3 b c", "4 c b"])
  expect scene.next_victims().is_empty() and scene.stalemates == ["a b"]
  stays = each(false, true)
  scene.list("east", if stays { ["1 a b", "2 b a"] } else { ["3 b c", "4 c b"] })
  expect scene.next_victims().is_empty()
  expect scene.stalemates.join(", ") == if stays { "a b" } else { "a b, b c" }
}

test "a cycle through two stalemates is broken, though they're never confirmed together" {
  var scene = Scene {}
  scene.protect("west", ["a", "b", "c", "d"])
  scene.list("east", ["1 a b", "2 b a"])
  scene.list("west", ["1 c d", "2 d c"])
  scene.list("east", ["1 a b", "2 b a", "3 b c", "4 d x", "5 x a"])
  expect scene.next_victims() == ["x"] and scene.stalemates == ["a b", "c d"]
}

// ## Retries

// `a` has been let off, as its cycle with `d` ended. It's still deadlocked with `b`.
fn with_retry() -> Scene {
  var scene = Scene {}
  scene.list("west", ["1 a d", "2 a b"])
  scene.list("east", ["1 d a", "2 b a"])
  scene.lists["east"].work = work_of([("b", 5), ("c", 50), ("d", 50), ("y", 5), ("z", 5)])
  scene.confirm(["west", "east"])
  scene.list("east", ["2 b a"])
  expect scene.finder.retries.waiters == transactions_of(["a", "b"])
  scene
}

test "a retry holds up a newer deadlock only if its victim is retried, and only until a reply" {
  var scene = with_retry()
  scene.list("north", ["1 b c", "2 c b", "3 c e", "4 e c"])
  scene.confirm(["west", "east"])
  for _ in 0..3 { scene.confirm(["north"]) }
  expect scene.victims_on("north") == ["e"] and scene.victims_on("west") == ["a"]

  for _ in 0..2 { scene.confirm(["north"]) }
  expect scene.victims_on("north") == ["e", "b"]
}

test "a retry doesn't wait for a shard that leaves a hundred orders standing" {
  var scene = with_retry()
  for n in 3..103 { scene.lists["west"].waits[n] = wait_of("t{n}", "t{n}") }
  for _ in 0..2 { scene.confirm(["west"]) }
  scene.confirm(["east"])
  expect scene.finder.set_aside.size() == 101 and not scene.victims_on("west").has("a")

  scene.list("north", ["1 b c", "2 c b"])
  scene.confirm(["north"])
  expect scene.victims_on("north") == ["b"]
}

test "a tangle that touches a retry gets its own when that one ends, however it ends" {
  var scene = with_retry()
  scene.list("north", ["1 x z", "2 z x", "3 x y", "4 y x"])
  scene.confirm(["north"])
  scene.list("north", ["3 x y", "4 y x", "5 y b", "6 b y"])
  expect scene.finder.retries.waiters == transactions_of(["a", "b"])

  if each(false, true) { scene.protect("east", ["a", "b"]) }
  scene.confirm(["east", "west", "west"])
  scene.list("south", ["1 s t"])
  expect scene.finder.retries.waiters.has_all(transactions_of(["b", "x", "y"]))
}
