// Each node's neighbors, laid out for the searches and the sweeps.
part proofs/adjacency

import ./graph { Graph, Link, has_link, stay_inside }
import ./node_lists { are_nodes }
import ./runs { cuts_up, has_between, is_in_run, shuffling_keeps_runs }

// A node's neighbors are targets[starts[node]..starts[node + 1]]. Loops and repeats are left out,
// and the rest are sorted by rank, so nothing that's built on this depends on how the links were
// listed.
pub type Adjacency {
  // This is a field so that a `proved require` can read it. If one called an ordinary function, no
  // program that reaches it could prove a guard by a claim (test/release.sh).
  pub readonly node_count: Size,
  starts: List<Int>,
  targets: List<Int>,
} where starts.size == node_count + 1
  claim cuts_up(@starts, @targets.size) and are_nodes(@targets, @node_count)
  // Every link goes both ways.
  claim every a in 0..@node_count {
    every b in 0..@node_count {
      is_in_run(@starts, @targets, a, b) == is_in_run(@starts, @targets, b, a)
    }
  }

pub fn Adjacency.new(graph: Graph) -> Adjacency {
  // No link is lost or made up.
  claim result.node_count == graph.node_count
  claim every a in 0..graph.node_count {
    every b in 0..graph.node_count {
      result.joins(a, b) == (a != b and has_link(graph.links, a, b))
    }
  }

  var adjacency = both_directions(graph)
  adjacency.drop_loops_and_repeats()
  adjacency.sort_by_rank()
  adjacency
}

pub spec fn Adjacency.joins(self, a: Int, b: Int) -> Bool {
  opaque

  claim if result { 0 <= a < @node_count and 0 <= b < @node_count }
  claim result == is_in_run(@starts, @targets, b, a)

  is_in_run(@starts, @targets, a, b)
}

pub fn Adjacency.neighbors(self, node: Int) -> [Int] {
  claim every other in result { @joins(node, other) }
  claim every other in 0..@node_count {
    if @joins(node, other) { result.has(other) }
  }

  @targets[@starts[node]..@starts[node + 1]]
}

pub fn Adjacency.degree(self, node: Int) -> Int { @starts[node + 1] - @starts[node] }

// The total of the degrees of the first `count` nodes.
pub spec fn Adjacency.degrees_below(self, count: Int) -> Int { @starts.get(count) else 0 }

// Nodes with fewer neighbors come first, and the lower number wins a tie.
pub fn Adjacency.rank(self, node: Int) -> (Int, Int) { (@degree(node), node) }

// A counting sort. Each node's entry in `starts` begins at the end of its row, and moves back as
// the row is filled.
fn both_directions(graph: Graph) -> Adjacency {
  claim result.node_count == graph.node_count
  claim every a in 0..graph.node_count {
    every b in 0..graph.node_count { result.joins(a, b) == has_link(graph.links, a, b) }
  }

  var starts = row_ends(graph), targets = List.filled(2 * graph.links.size, 0)
  spec ends = starts
  for count, (a, b) in graph.links {
    spec done = graph.links[..count]

    invariant starts.size == ends.size and targets.size == 2 * graph.links.size
    invariant every node, start in starts { start == ends[node] - ends_at(done, node) }
    invariant every node in 0..graph.node_count {
      every index in starts[node]..ends[node] { has_link(graph.links, node, targets[index]) }
    }

    invariant every link in done { has_between(targets, starts[link.0], ends[link.0], link.1) }
    invariant every link in done { has_between(targets, starts[link.1], ends[link.1], link.0) }

    spec (starts_before, targets_before) = (starts, targets)
    starts[a] -= 1
    targets[starts[a]] = b
    starts[b] -= 1
    targets[starts[b]] = a

    prove every node, start in starts {
      start == ends[node] - ends_at(graph.links[..count + 1], node)
    }

    prove every node, start in starts { start >= ends[node] - ends_at(graph.links, node) }
    prove every node, start in starts_before {
      every index in start..ends[node] { targets[index] == targets_before[index] }
    }

    prove targets[starts[b]] == a and targets[starts_before[a] - 1] == b
  }

  Adjacency { node_count: graph.node_count, starts, targets }
}

// Where each node's row ends, with one more entry for the end of them all.
fn row_ends(graph: Graph) -> List<Int> {
  claim result.size == graph.node_count + 1 and has_room(result, graph.links)

  var ends = List.filled(graph.node_count + 1, 0)
  for count, (a, b) in graph.links {
    invariant ends.size == graph.node_count + 1
    invariant every node, end in ends { end == ends_at(graph.links[..count], node) }

    ends[a] += 1
    ends[b] += 1
  }

  for node in 1..ends.size {
    invariant ends.size == graph.node_count + 1
    invariant every earlier in 0..node { ends[earlier] == ends_below(graph.links, earlier + 1) }
    invariant every later in node..ends.size { ends[later] == ends_at(graph.links, later) }

    proof ends_add_up(graph.links, node)
    ends[node] += ends[node - 1]
  }

  proof running_totals_leave_room(ends, graph.links)
  ends
}

fn Adjacency.drop_loops_and_repeats(edit self) {
  claim @starts.size == old @starts.size and has_rows_without_loops(@starts, @targets, old self)

  var last_seen_from = List.filled(@node_count, -1), kept = 0
  for node in 0..@node_count {
    spec new_starts = @starts[..node] + [kept]

    invariant 0 <= kept <= @starts[node] and are_nodes(@targets, @node_count)
    invariant cuts_up(new_starts, kept) and has_rows_without_loops(new_starts, @targets, old self)

    // The later rows haven't been touched.
    invariant every later in node..@node_count + 1 { @starts[later] == (old @starts)[later] }
    invariant every at in @starts[node]..@targets.size { @targets[at] == (old @targets)[at] }

    spec before = @targets
    last_seen_from[node] = node
    row_start = replace(edit @starts[node], kept)
    for index in row_start..@starts[node + 1] {
      invariant @starts[node] <= kept <= index and are_nodes(@targets, @node_count)
      invariant every at, was in before { @starts[node] <= at < kept or @targets[at] == was }
      invariant every other, from in last_seen_from {
        from <= node
          and (from == node) == (other == node or has_between(before, row_start, index, other))
          and (from == node and other != node) == has_between(@targets, @starts[node], kept, other)
      }

      target = @targets[index]
      if last_seen_from[target] == node { continue }
      last_seen_from[target] = node
      @targets[kept] = target
      kept += 1
    }
  }

  @starts[@node_count] = kept
  @targets.truncate(kept)
}

fn Adjacency.sort_by_rank(edit self) {
  claim @starts == old @starts
  claim every a in 0..@node_count {
    every b in 0..@node_count { @joins(a, b) == (old self).joins(a, b) }
  }

  ranks = List.filled_by(@node_count, node => @rank(node))
  for node in 0..@node_count {
    invariant are_nodes(@targets, ranks.size)
    invariant every a in 0..ranks.size {
      every b in 0..ranks.size { is_in_run(@starts, @targets, a, b) == (old self).joins(a, b) }
    }

    spec before = @targets
    @targets[@starts[node]..@starts[node + 1]].sort_by(target => ranks[target])
    proof shuffling_keeps_runs(@starts, before, @targets, node)
  }
}
