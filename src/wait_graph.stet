// The graph of who waits for whom, across all shards.
import graph { Graph }
import ./waits { Link, Transaction }

pub type WaitGraph {
  pub readonly transactions: List<Transaction>,  // Each node's transaction.
  pub readonly edges: List<(Int, Int)>,  // Each link's waiter and holder, in the links' order.
  pub readonly graph: Graph,
}

pub fn WaitGraph.new(links: [Link]) -> WaitGraph {
  claim result.edges.size == links.size
  claim every a in 0..links.size, b in 0..links.size {
    if links[a] == links[b] { result.edges[a].0 == result.edges[b].0 }
  }

  var nodes = Map<Transaction, Int>(), edges = List<(Int, Int)>()
  for at, link in links {
    invariant edges.size == at
    invariant every done in 0..at { nodes.get(links[done].wait.waiter) == edges[done].0 }

    waiter = copy nodes.get_or_insert(link.wait.waiter, nodes.size)
    holder = copy nodes.get_or_insert(link.wait.holder, nodes.size)
    edges.push((waiter, holder))
  }

  joined = Graph.from_edges(nodes.size, edges) else panic("the waits fit in a graph")
  WaitGraph { transactions: nodes.keys(), edges, graph: joined }
}

// Turns each path of nodes into the positions of its links. Where several links join the same two
// nodes, it takes the first. The paths come all at once, as this goes through every link.
pub fn WaitGraph.links_along(self, paths: [List<Int>]) -> List<List<Int>> {
  var link_at = Map<(Int, Int), Int>()
  for at, edge in @edges { _ = link_at.get_or_insert(edge, at) }
  paths.map(path => List.filled_by(path.size - 1, at => link_at[(path[at], path[at + 1])]))
}

// Returns the links that lie on cycles, as tangles. A tangle has the links of a cycle, and of all
// the cycles that are joined to it by shared transactions.
pub fn find_tangles(links: [Link]) -> List<List<Link>> {
  claim every tangle in result {
    every link in tangle { links.has(link) }
  }

  claim are_disjoint(result)

  joined = WaitGraph(links)
  component_of = joined.graph.strongly_connected_components().labels
  var tangles = Map<u32, List<Link>>()
  for at, (waiter, holder) in joined.edges {
    invariant every component, tangle in tangles {
      every link in tangle {
        any from in 0..at {
          links[from] == link and component_of[joined.edges[from].0] == component
        }
      }
    }

    if component_of[waiter] == component_of[holder] {
      tangles.get_or_insert(component_of[waiter], []).push(links[at])
    }
  }

  tangles.values()
}

// Returns a shortest cycle through a tangle's first waiter.
pub fn find_cycle(tangle: [Link]) -> List<Link> {
  joined = WaitGraph(tangle)
  path = joined.graph.shortest_path(0, node => node == 0) else panic("a tangle is made of cycles")
  joined.links_along([path])[0].map(at => tangle[at])
}

// Whether no link is in two of the tangles.
pub spec fn are_disjoint(tangles: [List<Link>]) -> Bool {
  every a in 0..tangles.size, b in 0..tangles.size {
    a == b or every link in tangles[a] { not tangles[b].has(link) }
  }
}
