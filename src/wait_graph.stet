// The graph of who waits for whom, across all shards.
import graph { Graph }
import ./waits { Link, Transaction }

pub type WaitGraph {
  pub readonly transactions: List<Transaction>,  // Each node's transaction.
  pub readonly edges: List<(Int, Int)>,  // Each link's waiter and holder, in the links' order.
  pub readonly graph: Graph,
}

pub fn WaitGraph.new(links: [Link]) -> WaitGraph {
  claim result.edges.size == links.size
  claim every a in 0..links.size, b in 0..links.size {
    if links[a] == links[b] { result.edges[a].0 == result.edges[b].0 }
  }

  var nodes = Map<Transaction, Int>(), edges = List<(Int, Int)>()
  for at, link in links {
    invariant edges.size == at
    invariant every done in 0..at { nodes.get(links[done].wait.waiter) == edges[done].0 }

    waiter = copy nodes.get_or_insert(link.wait.waiter, nodes.size)
    holder = copy nodes.get_or_insert(link.wait.holder, nodes.size)
    edges.push((waiter, holder))
  }

  joined = Graph.from_edges(nodes.size, edges) else panic("the waits fit in a graph")
  WaitGraph { transactions: nodes.keys(), edges, graph: joined }
}

// Returns the links that lie on cycles, in groups. Cycles that share a transaction are in the same
// group, which is called a knot.
pub fn find_knots(links: [Link]) -> List<List<Link>> {
  claim every knot in result {
    every link in knot { links.has(link) }
  }

  claim are_disjoint(result)

  joined = WaitGraph(links)
  component_of = joined.graph.strongly_connected_components().labels
  var knots = Map<u32, List<Link>>()
  for at, (waiter, holder) in joined.edges {
    invariant every component, knot in knots {
      every link in knot {
        any from in 0..at {
          links[from] == link and component_of[joined.edges[from].0] == component
        }
      }
    }

    if component_of[waiter] == component_of[holder] {
      knots.get_or_insert(component_of[waiter], []).push(links[at])
    }
  }

  knots.values()
}

// Returns a shortest cycle through a knot's first waiter.
pub fn find_cycle(knot: [Link]) -> List<Link> {
  joined = WaitGraph(knot)
  path = joined.graph.shortest_path(0, node => node == 0) else panic("a knot is made of cycles")
  var link_at = Map<(Int, Int), Int>()
  for at, edge in joined.edges { _ = link_at.get_or_insert(edge, at) }
  List.filled_by(path.size - 1, at => knot[link_at[(path[at], path[at + 1])]])
}

// Whether no link is in two of the groups.
pub spec fn are_disjoint(groups: [List<Link>]) -> Bool {
  every a in 0..groups.size, b in 0..groups.size {
    a == b or every link in groups[a] { not groups[b].has(link) }
  }
}
