// The outward, inward and both-ways sweeps, which are breadth-first searches from held nodes.
import ./adjacency { Adjacency }
import ./graph { Graph }
import ./held { Held }
import ./hubs { is_hub }
import ./node_lists {
  are_different_nodes, are_nodes, has_each_node_once, there_are_no_more_than_all,
}
import ./ordering { Ordering, to_ordering }

// Outward sweeps away from the first list, and inward finishes at the last. Both ways does one and
// then the other, and is the only one that starts from hubs too.
pub type Direction = outward | inward | both_ways

// A graph in which some nodes are held. Here a held node always has its number in `whole`, and a
// free one its number in `rest`, the graph that's left. Only `free_neighbors` crosses between them.
pub type HeldGraph { held: read Held, whole: Adjacency, pub readonly rest: Adjacency }
  claim @whole.node_count == @held.node_count and @rest.node_count == @held.free.size

pub fn HeldGraph.new(graph: Graph, held: Held) -> HeldGraph {
  require held.node_count == graph.node_count

  HeldGraph { held, whole: Adjacency(graph), rest: Adjacency(held.free_graph(graph)) }
}

// Orders the free nodes. Those that the sweep never reaches keep the fallback's order.
pub fn HeldGraph.sweep(self, direction: Direction, fallback: Ordering) -> Ordering {
  require fallback.size() == @rest.node_count
  claim result.size() == @rest.node_count

  var queue = Queue(@rest.node_count)
  match direction {
    :outward => queue.search(self, @without_hubs(@held.first))
    :inward => {}
    :both_ways => queue.search(self, @held.first)
  }

  from_first = queue.nodes.size
  match direction {
    :outward => {}
    :inward => queue.search(self, @without_hubs(@held.last.reversed()))
    :both_ways => queue.search(self, @held.last.reversed())
  }

  // What the first list reached goes right after it, and what the last reached right before it.
  between = queue.unreached(fallback)
  to_ordering(queue.nodes[..from_first] + between + queue.nodes[from_first..].reversed())
}

// A hub's neighbors may be all over the graph, and then a sweep from there has no direction.
fn HeldGraph.without_hubs(self, held_nodes: [Int]) -> List<Int> {
  held_nodes.filter(node => not is_hub(@whole, node))
}

// Those with the fewest free neighbors of their own come first.
fn HeldGraph.free_neighbors(self, held_node: Int) -> List<Int> {
  proved require 0 <= held_node < @whole.node_count
  claim are_nodes(result, @rest.node_count)

  free = @whole.neighbors(held_node).filter_map(node => @held.free_numbers[node])
  free.sorted_by(node => @rest.rank(node))
}

// The free nodes that the searches have reached, in the order that they reached them.
type Queue { nodes: List<Int>, is_queued: List<Bool> }
  claim are_different_nodes(@nodes, @is_queued.size)
  claim every node, is_marked in @is_queued { is_marked == @nodes.has(node) }

fn Queue.new(node_count: Size) -> Queue {
  Queue { nodes: [], is_queued: List.filled(node_count, false) }
}

// Adds the free nodes that these held ones lead to, unless an earlier search has reached them.
fn Queue.search(edit self, graph: HeldGraph, roots: [Int]) {
  proved require @is_queued.size == graph.rest.node_count
  proved require are_nodes(roots, graph.whole.node_count)
  claim @is_queued.size == old @is_queued.size and @nodes.size >= old @nodes.size

  var next = @nodes.size
  for root in roots { @add_new(graph.free_neighbors(root)) }
  while next < @nodes.size {
    decreases @is_queued.size - next

    proof there_are_no_more_than_all(@nodes, @is_queued.size)
    @add_new(graph.rest.neighbors(@nodes[next]))
    next += 1
  }
}

fn Queue.add_new(edit self, nodes: [Int]) {
  proved require are_nodes(nodes, @is_queued.size)
  claim @is_queued.size == old @is_queued.size and @nodes.size >= old @nodes.size

  for node in nodes {
    if @is_queued[node] { continue }
    @is_queued[node] = true
    @nodes.push(node)
  }
}

// The nodes that aren't in the queue, in the given order.
fn Queue.unreached(self, ordering: Ordering) -> List<Int> {
  // `ordering.size()` is an ordinary function, so calling it here would break a caller's release.
  proved require ordering.nodes.size == @is_queued.size
  claim has_each_node_once(@nodes + result, ordering.size())

  others = ordering.nodes.filter(node => not @is_queued[node])
  proof there_are_no_more_than_all(@nodes + others, ordering.size())
  others
}
