// The nodes that are held at the ends of an ordering, and the graph that's left without them.
import ./graph { Graph }
import ./ordering { Ordering }

// Why the lists can't be held. Each case holds the node at fault.
pub type HoldError = no_such_node(Int) | listed_twice(Int)

HoldError is Shown {
  fn text(self) -> Text {
    match self {
      :no_such_node(node) => "held node {node} isn't in the graph"
      :listed_twice(node) => "held node {node} is listed twice"
    }
  }
}

// Each node of a graph is in exactly one of `first`, `free` and `last`.
pub type Held {
  pub readonly first: List<Int>,
  // These are lowest first. A free node's index here is its number in the graph that's left, so
  // a tie that goes to the lower number goes the same way in both graphs.
  pub readonly free: List<Int>,
  pub readonly last: List<Int>,
  // Each node's index in `free`, or none if it's held.
  pub readonly free_numbers: List<Int?>,
}

pub fn Held.new(node_count: Size, first: [Int], last: [Int]) -> Held fails HoldError {
  var free = List<Int>(), free_numbers = List<Int?>()
  for node, is_held in mark_held(node_count, first + last) {
    if is_held {
      free_numbers.push(none)
    } else {
      free_numbers.push(free.size)
      free.push(node)
    }
  }

  Held { first, free, last, free_numbers }
}

pub fn Held.node_count(self) -> Size { @free_numbers.size }

// The graph that's left when the held nodes and their links are taken out.
pub fn Held.free_graph(self, graph: Graph) -> Graph {
  require graph.node_count == @node_count()

  links = graph.links.filter_map(((a, b)) => (try @free_numbers[a], try @free_numbers[b]))
  Graph(@free.size, links) catch e { panic("a free node has the wrong number: {e}") }
}

// Puts the held nodes around an ordering of the graph that's left, and lists all of them by their
// numbers in the whole graph.
pub fn Held.around(self, free_ordering: Ordering) -> List<Int> {
  require free_ordering.size() == @free.size

  @first + free_ordering.arrange(@free) + @last
}

// Returns whether each node is listed, or fails at the list's earliest fault.
fn mark_held(node_count: Size, listed: [Int]) -> List<Bool> fails HoldError {
  var is_held = List.filled(node_count, false)
  for node in listed {
    if not 0 <= node < node_count { fail :no_such_node(node) }
    if is_held[node] { fail :listed_twice(node) }
    is_held[node] = true
  }

  is_held
}
