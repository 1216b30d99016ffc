// Measures how close together an ordering keeps linked nodes. Smaller is better for each measure.
part proofs/measures

import ./adjacency { Adjacency }
import ./graph { Graph, Link, stay_inside }
import ./ordering { Ordering }
import ./recount {
  a_recount_gives_each_count, at, count_alone, is_recount, links_among, open_count, reach,
}

pub type Measure = bandwidth | profile | wavefront

pub data Measures {
  // The longest link span: the largest gap between the positions of two linked nodes.
  bandwidth: Int,
  // The total backward reach: the sum of how far back each node's earliest neighbor is.
  profile: Int,
  // The most nodes that are open at once, as they're placed one by one. A node opens when it or
  // one of its neighbors is placed, and closes after it has been placed itself.
  wavefront: Int,
}

pub table Measures.get(self, measure: Measure) -> Int {
  _ | :bandwidth => @bandwidth
  _ | :profile   => @profile
  _ | :wavefront => @wavefront
}

pub fn measure(graph: Graph, ordering: Ordering) -> Measures {
  require ordering.size() == graph.node_count
  claim is_recount(result, graph.links, ordering.positions)

  reaches = backward_reaches(graph.links, ordering.positions)
  from_reaches(ordering.positions, reaches, proof_only(graph.links))
}

// Measures the nodes at the positions from..to as a graph of their own, in time proportional to
// just those nodes and their links.
pub fn measure_alone(adjacency: Adjacency, ordering: Ordering, from: Int, to: Int) -> Measures {
  require ordering.size() == adjacency.node_count, 0 <= from <= to <= ordering.size()

  spec nodes = ordering.nodes[from..to]

  claim result.bandwidth == count_alone(adjacency, nodes, :bandwidth)
  claim result.profile == count_alone(adjacency, nodes, :profile)
  claim result.wavefront == count_alone(adjacency, nodes, :wavefront)
  claim before profile_overflows() { ordering.size() > 3_000_000_000 }

  positions = List.filled_by(to - from, index => index)
  reaches = List.filled_by(to - from, index => reach_after(adjacency, ordering, from, from + index))
  spec links = links_among(adjacency, nodes)
  prove every index, found in reaches { found == reach(links, positions, index) } by {
    reach_among(adjacency, nodes, index, found)
  }

  measures = from_reaches(positions, reaches, proof_only(links))
  proof a_recount_gives_each_count(measures, adjacency, nodes)
  measures
}

// How far back the node at this position reaches, if the nodes before `from` are left out.
fn reach_after(adjacency: Adjacency, ordering: Ordering, from: Int, position: Int) -> Int {
  // `ordering.size()` is an ordinary function, so calling it here would break a caller's release.
  proved require ordering.nodes.size == adjacency.node_count
    and 0 <= from <= position < ordering.nodes.size
  claim 0 <= result <= position - from
  claim result == 0 or adjacency.joins(ordering.nodes[position], ordering.nodes[position - result])
  claim every earlier in from..position - result {
    not adjacency.joins(ordering.nodes[position], ordering.nodes[earlier])
  }

  node = ordering.nodes[position]
  var earliest = position
  for count, neighbor in adjacency.neighbors(node) {
    invariant every seen in adjacency.neighbors(node)[..count] {
      not from <= ordering.positions[seen] < earliest
    }

    other = ordering.positions[neighbor]
    if other >= from { earliest = min(earliest, other) }
  }

  position - earliest
}

fn from_reaches(positions: [Int], reaches: [Int], links: ProofOnly<List<Link>>) -> Measures {
  proved require reaches.size == positions.size and stay_inside(links, positions.size)
  proved require every position in positions { 0 <= position < positions.size }
  proved require every node, found in reaches { found == reach(links, positions, node) }
  claim is_recount(result, links, positions)

  prove every node, position in positions { reach(links, positions, node) <= position }

  // A node is open exactly from its earliest neighbor's position through its own.
  prove every step in 0..positions.size {
    open_count(links, positions, step) == runs_at(positions, reaches, positions.size, step)
  }

  Measures {
    bandwidth: reaches.max() else 0,
    profile: total_reach(reaches),
    wavefront: most_open(positions, reaches),
  }
}

// Returns how far back each node's earliest neighbor is, or 0 if no neighbor comes before it.
fn backward_reaches(links: [Link], positions: [Int]) -> List<Int> {
  proved require stay_inside(links, positions.size)
  claim result.size == positions.size
  claim every node, found in result { found == reach(links, positions, node) }

  var reaches = List.filled(positions.size, 0)
  for (a, b) in links {
    gap = positions[a] - positions[b]
    reaches[a] = max(reaches[a], gap)
    reaches[b] = max(reaches[b], -gap)
  }

  reaches
}

fn total_reach(reaches: [Int]) -> Int {
  proved require every found in reaches { 0 <= found < reaches.size }
  claim result == reaches.sum()
  claim before profile_overflows() { reaches.size > 3_000_000_000 }

  var total = 0
  for count, found in reaches {
    invariant reaches.size > 3_000_000_000 or 0 <= total <= 3_000_000_000 * count

    total = total.checked_add(found) else profile_overflows()
  }

  total
}

// This is a function of its own so that a claim can allow just this panic.
pub fn profile_overflows() -> never { panic("the profile is too large for an Int") }

// Each node is open for one run of steps, which ends at its position. So it's enough to mark where
// the runs begin and end, and keep a running total.
fn most_open(positions: [Int], reaches: [Int]) -> Int {
  proved require reaches.size == positions.size
  proved require every node, position in positions {
    0 <= reaches[node] <= position < positions.size
  }

  claim every step in 0..positions.size {
    runs_at(positions, reaches, positions.size, step) <= result
  }

  claim if positions.size == 0 {
    result == 0
  } else {
    any step in 0..positions.size { runs_at(positions, reaches, positions.size, step) == result }
  }

  var changes = List.filled(positions.size + 1, 0)
  for node, position in positions {
    invariant changes.size == positions.size + 1
    invariant every step in 0..positions.size {
      changes[..step + 1].sum() == runs_at(positions, reaches, node, step)
    }

    changes[position - reaches[node]] += 1
    changes[position + 1] -= 1
  }

  var open = 0, most = 0
  for step in 0..positions.size {
    invariant open == changes[..step].sum()
    invariant every earlier in 0..step {
      runs_at(positions, reaches, positions.size, earlier) <= most
    }

    invariant if step == 0 {
      most == 0
    } else {
      any earlier in 0..step { runs_at(positions, reaches, positions.size, earlier) == most }
    }

    open += changes[step]
    most = max(most, open)
  }

  most
}

// How many of the first `count` nodes have a run that includes this step.
spec fn runs_at(positions: [Int], reaches: [Int], count: Int, step: Int) -> Int {
  range_list(0, count)
    .count(node => at(positions, node) - at(reaches, node) <= step <= at(positions, node))
}
