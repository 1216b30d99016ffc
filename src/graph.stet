// The graph as its user gave it.
import ./ordering { Ordering }

// Joins two nodes. It doesn't matter which comes first.
pub type Link = (Int, Int)

// An undirected graph with the nodes 0..node_count. A link may be given twice, or join a node to
// itself, as the entries of a sparse matrix do. Neither affects an ordering or a measure.
pub type Graph { pub readonly node_count: Size, pub readonly links: List<Link> }
  claim stay_inside(@links, @node_count)

Graph is Equal

// The link at this index in the list names a node that isn't in the graph.
pub data NoSuchNode { link_index: Int, node: Int }

NoSuchNode is Shown {
  fn text(self) -> Text {
    "link {@link_index} names node {@node}, which isn't in the graph"
  }
}

pub fn Graph.new(node_count: Size, take links: List<Link>) -> Graph fails NoSuchNode {
  claim succeeds == stay_inside(old links, node_count)
  claim if succeeds {
    result.node_count == node_count and result.links == old links
  }

  claim terminates
  claim never panics

  for link_index, (a, b) in links {
    if not 0 <= a < node_count { fail NoSuchNode { link_index, node: a } }
    if not 0 <= b < node_count { fail NoSuchNode { link_index, node: b } }
  }

  Graph { node_count, links }
}

// The same graph, with each node's position as its number. The links keep their order and their
// direction, so a list of their weights still lines up with them.
pub fn Graph.renumbered(self, ordering: Ordering) -> Graph {
  require ordering.size() == @node_count
  claim result.node_count == @node_count and result.links.size == @links.size
  claim every index, link in @links {
    result.links[index] == (ordering.positions[link.0], ordering.positions[link.1])
  }

  claim terminates
  claim never panics

  links = @links.map(((a, b)) => (ordering.positions[a], ordering.positions[b]))
  Graph { node_count: @node_count, links }
}

pub spec fn stay_inside(links: [Link], node_count: Int) -> Bool {
  every link in links { 0 <= link.0 < node_count and 0 <= link.1 < node_count }
}

// Whether a link joins the two nodes, in either direction.
pub spec fn has_link(links: [Link], a: Int, b: Int) -> Bool {
  any link in links { link.0 == a and link.1 == b or link.0 == b and link.1 == a }
}
