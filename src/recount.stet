// The direct recount: each measure's definition, straight from the links and the nodes' positions.
// The claims are written in terms of these, and they're never compiled.
import ./adjacency { Adjacency }
import ./graph { Link, has_link, stay_inside }
import ./measures { Measure, Measures }

pub spec fn is_recount(measures: Measures, links: [Link], positions: [Int]) -> Bool {
  is_longest_span(measures.bandwidth, links, positions)
    and measures.profile == range_list(0, positions.size).sum(node => reach(links, positions, node))
    and is_most_open(measures.wavefront, links, positions)
}

// One measure of the graph that has just these nodes, in this order.
pub spec fn count_alone(adjacency: Adjacency, nodes: [Int], goal: Measure) -> Int {
  opaque

  links = links_among(adjacency, nodes)
  positions = range_list(0, nodes.size)
  match goal {
    :bandwidth => largest(links.map(link => span(link, positions)))
    :profile => positions.sum(node => reach(links, positions, node))
    :wavefront => largest(positions.map(step => open_count(links, positions, step)))
  }
}

// The links that join two of these nodes, with each node's index in the list as its number.
pub spec fn links_among(adjacency: Adjacency, nodes: [Int]) -> [Link] {
  opaque

  claim stay_inside(result, nodes.size)
  claim every link in result { adjacency.joins(nodes[link.0], nodes[link.1]) }
  claim every a in 0..nodes.size {
    every b in 0..nodes.size {
      if adjacency.joins(nodes[a], nodes[b]) { result.has((a, b)) }
    }
  }

  indexes = range_list(0, nodes.size)
  indexes.flat_map(
    a => indexes.filter(b => adjacency.joins(at(nodes, a), at(nodes, b))).map(b => (a, b))
  )
}

spec fn largest(counts: [Int]) -> Int {
  claim every count in counts { count <= result }
  claim result >= 0 and (result == 0 or counts.has(result))

  last = counts.last() else return 0
  max(largest(counts[..counts.size - 1]), last)
}

pub proof fn a_recount_gives_each_count(measures: Measures, adjacency: Adjacency, nodes: [Int]) {
  require is_recount(measures, links_among(adjacency, nodes), range_list(0, nodes.size))
  claim measures.bandwidth == count_alone(adjacency, nodes, :bandwidth)
  claim measures.profile == count_alone(adjacency, nodes, :profile)
  claim measures.wavefront == count_alone(adjacency, nodes, :wavefront)
}

spec fn is_longest_span(longest: Int, links: [Link], positions: [Int]) -> Bool {
  (every link in links { span(link, positions) <= longest })
    and if links.size == 0 {
      longest == 0
    } else {
      any link in links { span(link, positions) == longest }
    }
}

spec fn span(link: Link, positions: [Int]) -> Int {
  (at(positions, link.0) - at(positions, link.1)).abs()
}

// The longest span among the links that lead back from this node, or 0 if there are none.
pub spec fn reach(links: [Link], positions: [Int], node: Int) -> Int {
  claim result >= 0
  claim every link in links { reach_along(link, positions, node) <= result }
  claim result == 0 or any link in links { reach_along(link, positions, node) == result }

  last = links.last() else return 0
  max(reach(links[..links.size - 1], positions, node), reach_along(last, positions, node))
}

spec fn reach_along(link: Link, positions: [Int], node: Int) -> Int {
  if link.0 != node and link.1 != node { return 0 }
  at(positions, node) - min(at(positions, link.0), at(positions, link.1))
}

spec fn is_most_open(most: Int, links: [Link], positions: [Int]) -> Bool {
  (every step in 0..positions.size { open_count(links, positions, step) <= most })
    and if positions.size == 0 {
      most == 0
    } else {
      any step in 0..positions.size { open_count(links, positions, step) == most }
    }
}

pub spec fn open_count(links: [Link], positions: [Int], step: Int) -> Int {
  range_list(0, positions.size).count(node => is_open(links, positions, node, step))
}

// A node is open if it's being placed now, or is still to come and has a neighbor that's placed.
spec fn is_open(links: [Link], positions: [Int], node: Int, step: Int) -> Bool {
  at(positions, node) == step
    or at(positions, node) > step and any link in links {
      link.0 == node and at(positions, link.1) <= step
        or link.1 == node and at(positions, link.0) <= step
    }
}

// A definition needs a value for every input. The default is never used for a node of the graph.
pub spec fn at(numbers: [Int], node: Int) -> Int { numbers.get(node) else 0 }
