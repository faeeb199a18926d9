// Finds the cycles among the listed waits, and asks their shards to confirm them.
part of finder

// A tangle as it was when it was found, while its shards are being asked to confirm it. A wait is
// in two knots at most, of which one is wide.
data Knot {
  id: Int,  // They count up, in the order that knots are found.
  questions: List<Question>,
  is_wide: Bool,  // Whether it was found among all the waits, even those in other knots.
}

// A wait that its shard has been asked to confirm, by quoting this ticket or a later one.
data Question { link: Link, ticket: Int }

// Finds the cycles among the waits that aren't in a knot yet.
fn Finder.search(edit self) {
  claim @has_heard_the_same(old self) and @has_opened_knots_from(old self)

  @open_knots(wait_graph.find_tangles(@links_except(@knots_by_wait())), is_wide: false)
  @needs_search = false
}

// Finds the cycles that no one knot has all of. If their waits' knots close at different times, and
// each wait goes straight into another, `search` never sees them together. Only one such search has
// knots open at a time, or a slow shard could pile up copies of its knot.
fn Finder.search_widely(edit self) {
  claim @has_heard_the_same(old self) and @has_opened_knots_from(old self)

  if @knots.any((_, knot) => knot.is_wide) { return }
  prove every id: Int {
    if @knots.get(id) is some(knot) { not knot.is_wide }
  }

  knot_of = @knots_by_wait()
  split = wait_graph.find_tangles(@links_except(Map())).filter(tangle => is_split(tangle, knot_of))
  @open_knots(split, is_wide: true)
}

// Whether a tangle has waits in different knots, or some in a knot and some in none.
fn is_split(tangle: [Link], knot_of: Map<LinkKey, Int>) -> Bool {
  first = knot_of.get(tangle[0].key())
  tangle.any(link => knot_of.get(link.key()) != first)
}

// Makes a knot of each tangle, and asks its shards about it.
fn Finder.open_knots(edit self, tangles: [List<Link>], is_wide: Bool) {
  proved require every links in tangles {
    every link in links { @is_listed(link) and @is_free(link, is_wide) }
  }

  proved require wait_graph.are_disjoint(tangles)
  claim @has_heard_the_same(old self) and @has_opened_knots_from(old self)

  for at, links in tangles {
    invariant @has_heard_the_same(old self) and @has_opened_knots_from(old self)
    invariant every later in at..tangles.size {
      every link in tangles[later] { @is_free(link, is_wide) }
    }

    var questions = List<Question>()
    for link in links {
      invariant @has_heard_the_same(old self)
      invariant every question in questions {
        (old self).could_ask(question) and links.has(question.link)
      }

      questions.push(@ask_about(link))
    }

    @knots_found += 1
    @knots.put(@knots_found, Knot { id: @knots_found, questions, is_wide })
  }
}

fn Finder.ask_about(edit self, link: Link) -> Question {
  // The question needs a ticket that the shard can only get after the cycle was found.
  claim result.link == link
  claim (old @shards).get(link.shard) is some(shard) and result.ticket > shard.ticket_sent

  Question { link, ticket: @shards.at_to_edit(link.shard).ask_about(link.id) }
}

// The id of a knot that each wait is in.
fn Finder.knots_by_wait(self) -> Map<LinkKey, Int> {
  claim every id: Int, link: Link, is_wide: Bool {
    if @knot_holds(id, link, is_wide) { result.has(link.key()) }
  }

  var knot_of = Map<LinkKey, Int>()
  ids = @knots.keys()
  prove every id: Int {
    if @knots.has(id) { ids.has(id) }
  }

  for at, id in ids {
    invariant every done in ids[..at] {
      every question in @knots.at(done).questions { knot_of.has(question.link.key()) }
    }

    spec before = knot_of
    questions = @knots.at(id).questions
    for position, question in questions {
      invariant every key, _ in before { knot_of.has(key) }
      invariant every done in questions[..position] { knot_of.has(done.link.key()) }

      knot_of[question.link.key()] = id
    }
  }

  knot_of
}

// The waits to search, which never include a victim's.
fn Finder.links_except(self, left_out: Map<LinkKey, Int>) -> List<Link> {
  // Only waits that are in the latest lists are searched.
  claim every link in result { @is_listed(link) and not @has_ended(link) }
  claim every link in result { not left_out.has(link.key()) }

  @links_where((key, waiter) => not left_out.has(key) and not @set_aside.has(waiter))
}

// The listed waits whose key and waiter pass a test.
fn Finder.links_where(self, is_wanted: pure fn(LinkKey, Transaction) -> Bool) -> List<Link> {
  claim every link in result { @is_listed(link) and is_wanted(link.key(), link.wait.waiter) }

  var links = List<Link>()
  for name in @shards.keys().sorted() {
    shard = @shards.at(name)
    for id, wait in shard.list.waits {
      if is_wanted((shard.session, id), wait.waiter) {
        links.push(Link { shard: name, session: shard.session, id, wait })
      }
    }
  }

  links
}
