// The outward, inward and both-ways sweeps, which are breadth-first searches from held nodes.
//
// They order the free nodes, by their numbers in the graph that's left. `whole` has the neighbors
// in the whole graph, and `rest` those in what's left.
import ./adjacency { Adjacency }
import ./held { Held }
import ./hubs { is_hub }
import ./node_lists {
  are_different_nodes, are_nodes, has_each_node_once, there_are_no_more_than_all,
}
import ./ordering { Ordering }

// Sweeps away from the first list. The nodes that it never reaches follow, in the fallback's order.
pub fn outward(whole: Adjacency, held: Held, rest: Adjacency, fallback: Ordering) -> List<Int> {
  require whole.node_count == held.node_count, rest.node_count == held.free.size
  require fallback.size() == held.free.size
  claim has_each_node_once(result, held.free.size)

  var queue = Queue(held.free.size)
  queue.search(whole, held, rest, without_hubs(whole, held.first))
  queue.nodes + queue.unreached(fallback)
}

// Finishes at the last list. The nodes that it never reaches go before, in the fallback's order.
pub fn inward(whole: Adjacency, held: Held, rest: Adjacency, fallback: Ordering) -> List<Int> {
  require whole.node_count == held.node_count, rest.node_count == held.free.size
  require fallback.size() == held.free.size
  claim has_each_node_once(result, held.free.size)

  var queue = Queue(held.free.size)
  queue.search(whole, held, rest, without_hubs(whole, held.last.reversed()))
  queue.unreached(fallback) + queue.nodes.reversed()
}

// Sweeps away from the whole first list, and then finishes at the whole last list with the nodes
// that are left. Those that neither reaches go between, in the fallback's order.
pub fn both_ways(whole: Adjacency, held: Held, rest: Adjacency, fallback: Ordering) -> List<Int> {
  require whole.node_count == held.node_count, rest.node_count == held.free.size
  require fallback.size() == held.free.size
  claim has_each_node_once(result, held.free.size)

  var queue = Queue(held.free.size)
  queue.search(whole, held, rest, held.first)
  from_first = queue.nodes.size
  queue.search(whole, held, rest, held.last.reversed())
  queue.nodes[..from_first] + queue.unreached(fallback) + queue.nodes[from_first..].reversed()
}

// A hub's neighbors may be all over the graph, and then a sweep from there has no direction.
fn without_hubs(whole: Adjacency, nodes: [Int]) -> List<Int> {
  nodes.filter(node => not is_hub(whole, node))
}

// The free nodes that the searches have reached, in the order that they reached them.
type Queue { nodes: List<Int>, is_queued: List<Bool> }
  claim are_different_nodes(@nodes, @is_queued.size)
  claim every node, is_marked in @is_queued { is_marked == @nodes.has(node) }

fn Queue.new(node_count: Size) -> Queue {
  Queue { nodes: [], is_queued: List.filled(node_count, false) }
}

// Adds the free nodes that the roots lead to, unless an earlier search has reached them.
fn Queue.search(edit self, whole: Adjacency, held: Held, rest: Adjacency, roots: [Int]) {
  proved require whole.node_count == held.node_count and rest.node_count == held.free.size
  proved require are_nodes(roots, held.node_count) and @is_queued.size == held.free.size
  claim @is_queued.size == old @is_queued.size and @nodes.size >= old @nodes.size

  var next = @nodes.size
  for root in roots {
    // `whole` ranks them by all of their neighbors, and only the free ones count here.
    free_neighbors = whole.neighbors(root).filter_map(node => held.free_numbers[node])
    @add_new(free_neighbors.sorted_by(node => rest.rank(node)))
  }

  while next < @nodes.size {
    decreases @is_queued.size - next

    proof there_are_no_more_than_all(@nodes, @is_queued.size)
    @add_new(rest.neighbors(@nodes[next]))
    next += 1
  }
}

fn Queue.add_new(edit self, nodes: [Int]) {
  proved require are_nodes(nodes, @is_queued.size)
  claim @is_queued.size == old @is_queued.size and @nodes.size >= old @nodes.size

  for node in nodes {
    if @is_queued[node] { continue }
    @is_queued[node] = true
    @nodes.push(node)
  }
}

// The nodes that aren't in the queue, in the given order.
fn Queue.unreached(self, ordering: Ordering) -> List<Int> {
  // `ordering.size()` is an ordinary function, so calling it here would break a caller's release.
  proved require ordering.nodes.size == @is_queued.size
  claim has_each_node_once(@nodes + result, ordering.size())

  others = ordering.nodes.filter(node => not @is_queued[node])
  proof there_are_no_more_than_all(@nodes + others, ordering.size())
  others
}
