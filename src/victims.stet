// Chooses the victims that break the cycles among some waits.
//
// The protected are spared first, and then the rest from the dearest to the cheapest. One of those
// is a victim only if it would close a cycle among those already spared. So a victim is the
// cheapest that can go in a cycle that no other victim breaks. Taking the cheapest first could
// abort it for nothing, when a dearer one that has to go anyway is in the same cycle.
import graph { Graph }
import ./verdict { cost_of, Verdict, Weights }
import ./wait_graph { WaitGraph }
import ./waits { Link, Transaction }

// These bound the time and memory that a huge tangle takes at once. Once either is reached, the
// rest of its cycles are left for the next search to find.
const max_victims = 64
const max_steps = 10_000

pub fn choose(links: [Link], weights: Weights) -> List<Verdict> {
  claim every verdict in result {
    every step in verdict.cycle { links.has(step.link) }
  }

  claim every verdict in result { verdict.is_weighed_by(weights) }

  var verdicts = List<Verdict>()
  for positions in find_cycles(WaitGraph(links), weights) {
    cycle = positions.map(at => weights.weigh(links[at]))
    verdicts.push(Verdict.of(cycle) else panic("a victim is the cheapest in its cycle"))
  }

  verdicts
}

// Returns a cycle for each victim, as positions among the links, beginning with the victim's wait.
fn find_cycles(joined: WaitGraph, weights: Weights) -> List<List<Int>> {
  is_protected = joined.transactions.map(transaction => weights.protected.has(transaction))
  order = dearest_first(joined.transactions, weights.work).sorted_by(node => not is_protected[node])
  var rank_of = List.filled(order.size, 0)
  for rank, node in order { rank_of[node] = rank }

  var remaining = joined.graph, paths = List<List<Int>>()
  while paths.size < max_victims and paths.sum(path => path.size - 1) < max_steps {
    spared = order.partition_point(node => {
      not has_breakable_cycle(down_to(node, remaining, rank_of), is_protected)
    })

    victim = order.get(spared) else break
    path = down_to(victim, remaining, rank_of).shortest_path(victim, node => node == victim)
      else panic("the victim closes a cycle")
    paths.push(path)
    remaining = remaining.filter_edges((waiter, _) => waiter != victim)
  }

  joined.links_along(paths)
}

// Returns the nodes in order of cost. Equal costs go by name.
fn dearest_first(transactions: [Transaction], work: Map<Transaction, Int>) -> List<Int> {
  costs = transactions.map(transaction => cost_of(transaction, work.get(transaction) else 0))
  List
    .filled_by(transactions.size, node => node)
    .sorted_by(node => (-costs[node], transactions[node].name[..], -transactions[node].attempt))
}

// Keeps the waits of `last`, and of the nodes that are spared before it.
fn down_to(last: Int, waits: Graph, rank_of: [Int]) -> Graph {
  waits.filter_edges((waiter, _) => rank_of[waiter] <= rank_of[last])
}

fn has_breakable_cycle(waits: Graph, is_protected: [Bool]) -> Bool {
  cycle_of = waits.cycles()
  any node in 0..cycle_of.size { cycle_of[node] is not none and not is_protected[node] }
}
