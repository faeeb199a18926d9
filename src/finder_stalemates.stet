// Keeps track of stalemates, which are cycles whose transactions are all protected.
//
// A stalemate has its knot closed like any other cycle, and is then found and confirmed again. So
// its waits are free for other cycles, and it gets a victim once it can have one.
part of finder

// Returns one cycle from each group of stalemates in these knots, unless it has a noted one.
fn Finder.note_stalemates(edit self, knot_ids: [Int], weights: Weights) -> List<List<Step>> {
  if weights.protected.is_empty() { return [] }

  var noted = Set<Transaction>()
  @stuck.each((_, cycle) => noted.add(cycle[0].wait.waiter))
  tangles = knot_ids.flat_map(id => {
    links = @confirmed_links(@knots.at(id)).filter(link => weights.protected.has(link.wait.waiter))
    wait_graph.find_knots(links)
      .filter(tangle => not tangle.any(link => noted.has(link.wait.waiter)))
  })

  if tangles.is_empty() { return [] }

  // A knot may have only part of a group.
  group_of = @stalemate_groups(weights.protected)
  var served = Set.of(noted.keys().map(waiter => group_of[waiter])), cycles = List<List<Step>>()
  for tangle in tangles {
    if not served.add(group_of[tangle[0].wait.waiter]) { continue }
    cycle = wait_graph.find_cycle(tangle)
    cycles.push(cycle.map(link => weights.weigh(link)))
    @stuck.put(cycle[0].key(), cycle)
  }

  cycles
}

// Numbers the groups of stalemates that share transactions, and gives each transaction's number.
fn Finder.stalemate_groups(self, protected: Set<Transaction>) -> Map<Transaction, Int> {
  var group_of = Map<Transaction, Int>()
  for group, links in wait_graph.find_knots(@links_where((_, waiter) => protected.has(waiter))) {
    for link in links { group_of[link.wait.waiter] = group }
  }

  group_of
}

fn Finder.forget_ended_stalemates(edit self) {
  ended = @stuck.keys_where((_, cycle) => {
    not cycle.all(link => @is_listed(link) and @is_protected(link.wait.waiter))
  })

  for key in ended { @stuck.remove(key) }
}
