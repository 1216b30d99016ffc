// Orderings of a graph's nodes, and the helpers that rearrange data to match one.
import ./node_lists { has_each_node_once }

// Puts each of the nodes 0..size at a position of its own. A node's position is its new number.
pub type Ordering {
  // The node that's at each position.
  pub readonly nodes: List<Int>,
  // The position that each node is at.
  pub readonly positions: List<Int>,
}
  claim @nodes.size == @positions.size
  claim undoes(@positions, @nodes) and undoes(@nodes, @positions)

Ordering is Equal

// Why a list isn't an ordering. Each case holds the node at fault.
pub type OrderingError = out_of_range(Int) | repeated(Int)

OrderingError is Shown {
  fn text(self) -> Text {
    match self {
      :out_of_range(node) => "node {node} is out of range for this ordering"
      :repeated(node) => "node {node} is in the ordering twice"
    }
  }
}

const unplaced = -1

// Makes an ordering from the nodes, first to last. It fails unless the list has each of
// 0..nodes.size exactly once.
pub fn Ordering.new(take nodes: List<Int>) -> Ordering fails OrderingError {
  claim succeeds == has_each_node_once(old nodes, old nodes.size)
  claim if succeeds { result.nodes == old nodes }
  claim terminates
  claim never panics

  var positions = List.filled(nodes.size, unplaced)
  for position, node in nodes {
    if not 0 <= node < nodes.size { fail :out_of_range(node) }
    if positions[node] != unplaced { fail :repeated(node) }
    positions[node] = position
  }

  proof pigeonhole_in_range(nodes, node => node, 0, nodes.size)
  Ordering { nodes, positions }
}

// Each sweep is proved to place every node once, so its list is never refused. This isn't `pub`,
// since every importer would then have to prove its `proved require` again.
internal fn to_ordering(take nodes: List<Int>) -> Ordering {
  proved require has_each_node_once(nodes, nodes.size)
  claim result.nodes == old nodes
  claim never panics

  Ordering(nodes) catch e { panic("a sweep went wrong: {e}") }
}

// The ordering that leaves each node where it is.
pub fn Ordering.identity(size: Size) -> Ordering {
  claim result.nodes.size == size and result.is_identity()
  claim terminates
  claim never panics

  nodes = List.filled_by(size, node => node)
  Ordering { nodes, positions: nodes }
}

pub fn Ordering.size(self) -> Size { @nodes.size }

// The ordering that moves each node back to where it came from.
pub fn Ordering.inverse(self) -> Ordering {
  claim result.nodes == @positions and result.positions == @nodes
  claim terminates
  claim never panics

  Ordering { nodes: @positions, positions: @nodes }
}

// Takes an item for each node, by the old numbers, and returns the items in the new order.
pub fn Ordering.arrange<T: Copy>(self, items: [T]) -> List<T> {
  require items.size == @size()
  claim result.size == items.size
  claim every node, position in @positions { identical(result[position], items[node]) }
  claim terminates
  claim never panics

  @nodes.map(node => items[node])
}

// Undoes `arrange`. It takes items that are in the new order, and returns them in the old one.
pub fn Ordering.restore<T: Copy>(self, items: [T]) -> List<T> {
  require items.size == @size()
  claim result.size == items.size
  claim every node, position in @positions { identical(result[node], items[position]) }
  claim terminates
  claim never panics

  @positions.map(position => items[position])
}

// Rearranges both the rows and the columns of a square table, such as an adjacency chart.
pub fn Ordering.arrange_matrix<T: Copy>(self, rows: [List<T>]) -> List<List<T>> {
  require rows.size == @size(), rows.all(row => row.size == @size())
  claim result.size == rows.size and every row in result { row.size == rows.size }
  claim every i, row in result {
    every j, cell in row { identical(cell, rows[@nodes[i]][@nodes[j]]) }
  }

  claim terminates
  claim never panics

  @nodes.map(node => @arrange(rows[node]))
}

pub spec fn Ordering.is_identity(self) -> Bool {
  every position, node in @nodes { node == position and @positions[node] == position }
}

// Whether looking a number up in `forward`, and the answer in `back`, always gives that number.
spec fn undoes(back: [Int], forward: [Int]) -> Bool {
  every from, to in forward { 0 <= to < back.size and back[to] == from }
}
