// The nodes that are held at the ends of an ordering, and the graph that's left without them.
import ./graph { Graph, has_link }
import ./node_lists { are_different_nodes, has_each_node_once, there_are_no_more_than_all }
import ./ordering { Ordering }

// Why the lists can't be held. Each case holds the node at fault.
pub type HoldError = no_such_node(Int) | listed_twice(Int)

HoldError is Shown {
  fn text(self) -> Text {
    match self {
      :no_such_node(node) => "held node {node} isn't in the graph"
      :listed_twice(node) => "held node {node} is listed twice"
    }
  }
}

// Each node of a graph is in exactly one of `first`, `free` and `last`.
pub type Held {
  // This is a field for the same reason as Adjacency's.
  pub readonly node_count: Size,
  pub readonly first: List<Int>,
  // These are lowest first. A free node's index here is its number in the graph that's left, so
  // a tie that goes to the lower number goes the same way in both graphs.
  pub readonly free: List<Int>,
  pub readonly last: List<Int>,
  // Each node's index in `free`, or none if it's held.
  pub readonly free_numbers: List<Int?>,
} where free_numbers.size == node_count
  claim has_each_node_once(@first + @free + @last, @node_count)
  claim is_rising(@free) and numbers_each(@free_numbers, @free)

pub fn Held.new(node_count: Size, first: [Int], last: [Int]) -> Held fails HoldError {
  claim succeeds == are_different_nodes(first + last, node_count)
  claim if fails HoldError(fault) { is_earliest_fault(fault, first + last, node_count) }
  claim if succeeds {
    result.first == first and result.last == last and result.node_count == node_count
  }

  marks = mark_held(node_count, first + last)
  var free = List<Int>(), free_numbers = List<Int?>()
  for node, is_held in marks {
    invariant free_numbers.size == node and is_rising(free) and numbers_each(free_numbers, free)
    invariant every earlier in 0..node { marks[earlier] == (free_numbers[earlier] is none) }

    if is_held {
      free_numbers.push(none)
    } else {
      free_numbers.push(free.size)
      free.push(node)
    }
  }

  proof there_are_no_more_than_all(first + free + last, node_count)
  Held { node_count, first, free, last, free_numbers }
}

// The graph that's left when the held nodes and their links are taken out.
pub fn Held.free_graph(self, graph: Graph) -> Graph {
  require graph.node_count == @node_count
  claim result.node_count == @free.size
  claim every a in 0..@free.size {
    every b in 0..@free.size {
      has_link(result.links, a, b) == has_link(graph.links, @free[a], @free[b])
    }
  }

  links = graph.links.filter_map(((a, b)) => (try @free_numbers[a], try @free_numbers[b]))
  Graph(@free.size, links) catch e { panic("a free node has the wrong number: {e}") }
}

// Puts the held nodes around an ordering of the graph that's left, and lists all of them by their
// numbers in the whole graph.
pub fn Held.around(self, free_ordering: Ordering) -> List<Int> {
  require free_ordering.size() == @free.size
  claim has_each_node_once(result, @node_count)
  claim has_ends(result, @first, @last)
  claim every position, number in free_ordering.nodes {
    result[@first.size + position] == @free[number]
  }

  @first + free_ordering.arrange(@free) + @last
}

// Returns whether each node is listed, or fails at the list's earliest fault.
fn mark_held(node_count: Size, listed: [Int]) -> List<Bool> fails HoldError {
  claim succeeds == are_different_nodes(listed, node_count)
  claim if fails HoldError(fault) { is_earliest_fault(fault, listed, node_count) }
  claim if succeeds {
    result.size == node_count and every node, is_marked in result { is_marked == listed.has(node) }
  }

  var is_held = List.filled(node_count, false)
  for node in listed {
    if not 0 <= node < node_count { fail :no_such_node(node) }
    if is_held[node] { fail :listed_twice(node) }
    is_held[node] = true
  }

  is_held
}

// The fault names a node of the list and what's wrong with it, and nothing before that is wrong.
pub spec fn is_earliest_fault(fault: HoldError, listed: [Int], node_count: Int) -> Bool {
  any index in 0..listed.size {
    are_different_nodes(listed[..index], node_count) and match fault {
      :no_such_node(node) => node == listed[index] and not 0 <= node < node_count
      :listed_twice(node) => node == listed[index] and listed[..index].has(node)
    }
  }
}

pub spec fn has_ends(nodes: [Int], first: [Int], last: [Int]) -> Bool {
  first.size + last.size <= nodes.size
    and nodes[..first.size] == first
    and nodes[nodes.size - last.size..] == last
}

// If the held nodes are in their places already, then so are the free ones.
pub proof fn nothing_has_to_move(held: Held) {
  require has_ends(range_list(0, held.node_count), held.first, held.last)
  claim held.first + held.free + held.last == range_list(0, held.node_count)

  from = held.first.size
  to = from + held.free.size
  all = held.first + held.free + held.last

  // The held nodes have all the other numbers, so the free ones have to fill from..to, in order.
  prove every index, node in held.free {
    all[from + index] == node and (all[node] == node or from <= node < to)
  }

  rising_leaves_gaps(held.free)
}

proof fn rising_leaves_gaps(nodes: [Int]) {
  require is_rising(nodes)
  claim every index, node in nodes {
    nodes[0] + index <= node <= nodes[nodes.size - 1] - (nodes.size - 1 - index)
  }

  if nodes.size > 1 { rising_leaves_gaps(nodes[..nodes.size - 1]) }
}

spec fn is_rising(nodes: [Int]) -> Bool {
  every later in 0..nodes.size {
    every earlier in 0..later { nodes[earlier] < nodes[later] }
  }
}

// Whether `numbers` has the index of each of the nodes, and nothing for any other.
spec fn numbers_each(numbers: [Int?], nodes: [Int]) -> Bool {
  (every index, node in nodes { 0 <= node < numbers.size and numbers[node] == index })
    and every node, number in numbers {
      if number is some(index) { 0 <= index < nodes.size and nodes[index] == node }
    }
}
