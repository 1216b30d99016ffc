// Each node's neighbors, laid out for the searches and the sweeps.
import ./graph { Graph }

// A node's neighbors are targets[starts[node]..starts[node + 1]]. Loops and repeats are left out,
// and the rest are sorted by rank, so nothing that's built on this depends on how the links were
// listed.
pub type Adjacency { starts: List<Int>, targets: List<Int> }

pub fn Adjacency.new(graph: Graph) -> Adjacency {
  var adjacency = both_directions(graph)
  adjacency.drop_loops_and_repeats()
  adjacency.sort_by_rank()
  adjacency
}

pub fn Adjacency.node_count(self) -> Size { @starts.size - 1 }

pub fn Adjacency.neighbors(self, node: Int) -> [Int] { @targets[@starts[node]..@starts[node + 1]] }

pub fn Adjacency.degree(self, node: Int) -> Int { @starts[node + 1] - @starts[node] }

// Nodes with fewer neighbors come first, and the lower number wins a tie.
pub fn Adjacency.rank(self, node: Int) -> (Int, Int) { (@degree(node), node) }

// A counting sort. Each node's entry in `starts` begins at the end of its row, and moves back as
// the row is filled.
fn both_directions(graph: Graph) -> Adjacency {
  var starts = List.filled(graph.node_count + 1, 0)
  for (a, b) in graph.links {
    starts[a] += 1
    starts[b] += 1
  }

  for node in 1..starts.size { starts[node] += starts[node - 1] }

  var targets = List.filled(2 * graph.links.size, 0)
  for (a, b) in graph.links {
    starts[a] -= 1
    targets[starts[a]] = b
    starts[b] -= 1
    targets[starts[b]] = a
  }

  Adjacency { starts, targets }
}

fn Adjacency.drop_loops_and_repeats(edit self) {
  node_count = @node_count()
  var last_seen_from = List.filled(node_count, -1), kept = 0
  for node in 0..node_count {
    last_seen_from[node] = node
    row_start = replace(edit @starts[node], kept)
    for index in row_start..@starts[node + 1] {
      target = @targets[index]
      if last_seen_from[target] == node { continue }
      last_seen_from[target] = node
      @targets[kept] = target
      kept += 1
    }
  }

  @starts[node_count] = kept
  @targets.truncate(kept)
}

fn Adjacency.sort_by_rank(edit self) {
  ranks = List.filled_by(@node_count(), node => @rank(node))
  for node in 0..@node_count() {
    @targets[@starts[node]..@starts[node + 1]].sort_by(target => ranks[target])
  }
}
