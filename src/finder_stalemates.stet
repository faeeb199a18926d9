// Keeps track of stalemates, which are cycles whose transactions are all protected.
//
// A stalemate has its knot closed like any other cycle, and is then found and confirmed again. So
// its waits are free for other cycles, and it gets a victim once it can have one.
part of finder

// Returns one cycle from each tangle of stalemates in these knots, unless it has a noted one.
fn Finder.note_stalemates(edit self, knot_ids: [Int], weights: Weights) -> List<List<Step>> {
  if weights.protected.is_empty() { return [] }

  var noted = Set<Transaction>()
  @stalemates.each((_, cycle) => noted.add(cycle[0].wait.waiter))
  confirmed = knot_ids.flat_map(id => {
    links = @confirmed_links(@knots.at(id)).filter(link => weights.protected.has(link.wait.waiter))
    wait_graph.find_tangles(links)
      .filter(tangle => not tangle.any(link => noted.has(link.wait.waiter)))
  })

  if confirmed.is_empty() { return [] }

  // A knot may have only part of a tangle, so those are told apart by all the waits that are
  // listed.
  tangle_of = @stalemate_tangles(weights.protected)
  var served = Set.of(noted.keys().map(waiter => tangle_of[waiter])), cycles = List<List<Step>>()
  for links in confirmed {
    if not served.add(tangle_of[links[0].wait.waiter]) { continue }
    cycle = wait_graph.find_cycle(links)
    cycles.push(cycle.map(link => weights.weigh(link)))
    @stalemates.put(cycle[0].key(), cycle)
  }

  cycles
}

// Numbers the tangles of stalemates, and gives each transaction's number.
fn Finder.stalemate_tangles(self, protected: Set<Transaction>) -> Map<Transaction, Int> {
  var tangle_of = Map<Transaction, Int>()
  for number, links in wait_graph.find_tangles(@links_where((_, waiter) => protected.has(waiter))) {
    for link in links { tangle_of[link.wait.waiter] = number }
  }

  tangle_of
}

fn Finder.forget_ended_stalemates(edit self) {
  ended = @stalemates.keys_where((_, cycle) => {
    not cycle.all(link => @is_listed(link) and @is_protected(link.wait.waiter))
  })

  for key in ended { @stalemates.remove(key) }
}
