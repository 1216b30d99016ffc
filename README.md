# neighbors
A Stet package that numbers a graph's nodes so that linked ones sit near each other, as sparse solvers and adjacency charts like them to. It finds two distant nodes in each piece of the graph, and sweeps from one to the other by reverse Cuthill-McKee and by Sloan's method. You pick a measure, and get the best of those two orderings and the one that you came with.

Add it with `stet add PATH_TO_THIS_FOLDER local/neighbors`, and then:

```stet
import local/neighbors { Graph }

fn main() {
  // The nodes are 0 to 4, and they form the path 0 - 3 - 1 - 4 - 2.
  graph = Graph(5, [(0, 3), (3, 1), (1, 4), (4, 2)])
  best = neighbors.reorder(graph, :bandwidth)
  Console.print("{best.comparison.incoming.bandwidth} to {best.measures.bandwidth}")  // 3 to 1

  labels = best.ordering.arrange(["a", "b", "c", "d", "e"])
  Console.print(labels.join(" "))  // a d b e c
  Console.print(best.ordering.restore(labels).join(" "))  // a b c d e
}
```

demo/main.stet is a longer program, which draws an adjacency chart before and after.

## The measures
Smaller is better for each.

| Measure | What it counts | What it suits |
|-|-|-|
| `:bandwidth` | The longest link span: the largest gap between two linked nodes' positions. | Banded solvers |
| `:profile` | The total backward reach: how far back each node's earliest neighbor is, added up. | Skyline solvers, charts |
| `:wavefront` | The most nodes open at once, as they're placed one by one. A node opens when it or a neighbor is placed, and closes after it has been placed itself. | Frontal solvers |

## The calls
| Call | What it does |
|-|-|
| `Graph(node_count, links)` | Makes a graph with the nodes `0..node_count`. It fails with `NoSuchNode` if a link names any other. Direction, repeats and loops make no difference, so a sparse matrix's `(row, column)` pairs will do as they are. |
| `reorder(graph, goal)` | Returns the best `ordering`, the `method` that made it, its `measures`, and a `comparison` of all three candidates. |
| `reverse_cuthill_mckee(graph)`, `sloan(graph)` | Return one sweep's ordering, even if it's worse than the graph's own. |
| `measure(graph, ordering)` | Returns the three measures of any ordering. |
| `distant_pairs(graph)` | Returns the two nodes that each piece is swept between. |
| `ordering.nodes[position]`, `ordering.positions[node]` | Give the old number for a new one, and the new number for an old one. |
| `ordering.arrange(items)`, `ordering.restore(items)` | Put a list with an item for each node into the new order, and back into the old one. |
| `ordering.arrange_matrix(rows)` | Rearranges both the rows and the columns of a square table. |
| `graph.renumbered(ordering)` | Returns the graph with the new numbers. Its links stay in the same order, so a matrix's values still line up with them. |
| `ordering.inverse()` | Returns the ordering that undoes this one. |
| `Ordering(nodes)`, `Ordering.identity(size)` | Make an ordering of your own. The first fails with `OrderingError` if a node is repeated or out of range. |

A call panics if it's given an ordering whose size isn't that of the list or the graph, a negative size, or an index that's out of range.

Both sweeps are heuristics, so an even better ordering may exist. On one core, `reorder` took about 1.5 seconds for a scrambled square mesh of a million nodes, and 7 seconds for a million nodes with three million random links.

## What's proved
The proofs assume that memory doesn't run out, and that Stet's standard library does what it claims.
- Every call in the table finishes without a panic, if its sizes and indexes are valid. The one exception is that `reorder` and `measure` panic if a profile is too large for an Int, which can't happen with 3 billion nodes or fewer.
- An ordering has each node exactly once. Both sweeps always place every node of the graph, and none twice.
- The lists of neighbors that the sweeps use have the links that you gave, with none lost or made up, apart from loops. The pieces that they use are the graph's connected pieces, with each node in exactly one.
- `arrange`, `arrange_matrix` and `renumbered` move each item to its node's position. `restore` and the inverse bring back the original list, and the inverse brings back the original graph.
- Every measure that's reported equals a direct recount from the links that you gave (src/recount.stet).
- `reorder` returns one of its three candidates, and none of them is better on your measure. Unless it's strictly better than the incoming order, it leaves every node where it was.
- Finding a piece's pair takes at most 110 breadth-first searches, whatever its size or shape.
- `Graph` and `Ordering` refuse exactly the input that the table says they do.

The helpers for lists and tables are proved just for items that are Ints. No proof says that a sweep's order is a good one, or how long a call takes.

## What's checked on every call
- An ordering has the size of the list, the table or the graph that it's used with.

## What's only tested
The generated graphs have up to 24 nodes with any links, or up to 200 in six shapes. The slow, plain versions are in tests/model.tests, and haven't been compared with an outside implementation.
- The sweeps are really reverse Cuthill-McKee and Sloan's. They're compared with plain versions on generated graphs.
- Which pair is chosen in each piece, the order of the pieces, and that a sweep keeps each piece together. That's compared with a plain version too, and the search's rules have small examples.
- Each of a pair's nodes is as far from the other as any node is, and the way that the links are listed makes no difference. Those two are tested on the graphs of up to 24 nodes. In the rare piece where the search stops at its limit of 20 moves, only one of the pair is the farthest from the other.
- Reverse Cuthill-McKee wins a tie with Sloan's.
- On eight shapes of a million nodes, the bandwidth, the profile and the wavefront stay within limits, and equal a recount (test/large.stet).
- A graph that could keep the search for a pair going isn't much slower than one that can't (test/long_search.stet).
