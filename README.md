# neighbors
This Stet package numbers a graph's nodes so that linked ones sit near each other. Sparse equation solvers need less time and memory when they do, and adjacency charts are easier to read.

You give it a graph, and choose a measure of how near the linked nodes are. It tries several orderings, among them reverse Cuthill-McKee and Sloan's, and gives you the best, with helpers that rearrange your data to match. If none beats the numbering that you came with, you get that back unchanged.

## Reordering a graph
Add the package to your project with `stet add PATH_TO_THIS_FOLDER local/neighbors`. Then put this program in src/main.stet, and run it with `stet run`. Each comment at the end of a line shows what that line prints.

```stet
import local/neighbors { Graph }

fn main() {
  // The nodes are 0 to 4, and they form the path 0 - 3 - 1 - 4 - 2.
  graph = Graph(5, [(0, 3), (3, 1), (1, 4), (4, 2)])
  best = neighbors.reorder(graph, :bandwidth)
  Console.print("{best.comparison.incoming.bandwidth} to {best.measures.bandwidth}")  // 3 to 1

  labels = best.ordering.arrange(["a", "b", "c", "d", "e"])
  Console.print(labels.join(" "))  // a d b e c
  Console.print(best.ordering.restore(labels).join(" "))  // a b c d e
}
```

demo/main.stet is a longer program, which draws an adjacency chart before and after.

You can choose any of three measures, and smaller is better for each.

| Measure | What it counts | What it suits |
|-|-|-|
| `:bandwidth` | It's the longest link span: the largest gap between two linked nodes' positions. | Banded solvers |
| `:profile` | It's the total backward reach: how far back each node's earliest neighbor is, added up. A graph with no links has a profile of 0. | Skyline solvers, charts |
| `:wavefront` | It's the most nodes that are open at once, as they're placed one by one. A node opens when it or a neighbor is placed, and closes after it has been placed itself, so a lone node counts as 1. | Frontal solvers |

## The calls
A *piece* is a connected part of the graph, which may be a single node with no links. A *sweep* numbers a piece's nodes from one end of it to the other, and reverse Cuthill-McKee and Sloan's method are two ways to do that. A *candidate* is one of the orderings that a call tries.

| Call | What it does |
|-|-|
| `Graph(node_count, links)` | It makes a graph with the nodes `0..node_count`, and fails with `NoSuchNode` if a link names any other. Direction, repeats and loops make no difference, so a sparse matrix's `(row, column)` pairs will do as they are. |
| `reorder(graph, goal)` | It tries [four candidates](#the-candidates). It returns the best `ordering`, the `method` that made it, its `measures`, and a `comparison` that has the three measures of every candidate. |
| `reorder_holding(graph, goal, first: …, last: …)` | It does the same with [chosen nodes held at the ends](#holding-nodes-first-or-last), and tries seven candidates. It fails with `HoldError` if a held node isn't in the graph (`:no_such_node(node)`), or is in the lists twice (`:listed_twice(node)`). |
| `hubs(graph)` | It returns the nodes that [may be worth holding](#which-nodes-to-hold), lowest first. |
| `reverse_cuthill_mckee(graph)`, `sloan(graph)` | Each returns one sweep's ordering, even if it's worse than the graph's own. |
| `measure(graph, ordering)` | It returns the three measures of any ordering. |
| `distant_pairs(graph)` | It returns the two distant nodes that each piece is swept between. |
| `ordering.nodes[position]`, `ordering.positions[node]` | They give the old number for a new one, and the new number for an old one. |
| `ordering.arrange(items)`, `ordering.restore(items)` | They put a list with an item for each node into the new order, and back into the old one. |
| `ordering.arrange_matrix(rows)` | It rearranges both the rows and the columns of a square table. |
| `graph.renumbered(ordering)` | It returns the graph with the new numbers. The links stay in the same order, so a matrix's values still line up with them. |
| `ordering.inverse()` | It returns the ordering that undoes this one. |
| `Ordering(nodes)`, `Ordering.identity(size)` | They make an ordering of your own. The first fails with `OrderingError` if a node is repeated or out of range. |

If the input has several faults, the failure names the earliest. `reorder_holding` reads the first list and then the last, and a repeat is at fault where it appears again.

## What's proved
Stet's prover has shown that each of these holds for every input. The proofs assume that memory doesn't run out, and that Stet's standard library does what it claims.
- Every call under [The calls](#the-calls) finishes without a panic, if its sizes and indexes are valid. The one exception is that `reorder`, `reorder_holding` and `measure` panic if a profile is too large for an Int, which can't happen with 3 billion nodes or fewer.
- An ordering has each node exactly once. Both sweeps and the piece-by-piece ordering always place every node of the graph, and none twice, and they keep each piece together.
- The lists of neighbors that the sweeps use have the links that you gave, with none lost or made up, apart from loops. The pieces that they use are the graph's connected pieces, with each node in exactly one.
- `arrange`, `arrange_matrix` and `renumbered` move each item to its node's position. `restore` and the inverse bring back the original list, and the inverse brings back the original graph.
- Every measure that's reported equals a direct recount from the links that you gave (src/recount.stet).
- `reorder` returns one of its four candidates, and none of them is better on your measure. Unless it's strictly better than the incoming order on that measure, it leaves every node where it was.
- Inside the piece-by-piece ordering, no piece does worse on your measure than it would in its own order or in either sweep's, by a direct recount of that piece alone. Which order it takes on a tie is only tested.
- `reorder_holding` has the held nodes exactly where you asked, in your order, and every node exactly once, in each of its candidates. It returns one of its seven candidates, and none of them is better on your measure. If your numbering has the held nodes in their places, it leaves every node where it was, unless it's strictly better than that numbering on your measure.
- When you hold nodes, the first four candidates order the free nodes just as they would if the held nodes and their links weren't in the graph. Outward, inward and both ways place each free node once, but the order that they choose is only tested.
- When `reorder` or `reorder_holding` gives you a new numbering, no candidate that ties with it on your measure does better on the other two, taken in the order under [Ties](#ties), and no earlier candidate ties with it on all three. So no candidate is as good on every measure and better on one.
- The ordering, the method and the measures that either call returns all belong to the same candidate.
- Finding a piece's pair takes at most 110 breadth-first searches, whatever its size or shape.
- `Graph`, `Ordering` and `reorder_holding` refuse exactly the input that [The calls](#the-calls) says they do. `reorder_holding` names the earliest fault's node, and what's wrong with it. Which fault the other two name is only tested.

The helpers for lists and tables are proved just for items that are Ints. No proof says that a sweep's order is a good one, or how long a call takes.

## What's checked on every call
A call panics if it's given an ordering whose size isn't that of the list, the table or the graph, a negative size, or an index that's out of range.

A program that says `must only panic explicitly` can prove those sizes from the calls' claims, as in `neighbors.sloan(graph).arrange(items)` given `require items.size == graph.node_count`. Its first release may take up to about a minute, as it proves the claims that it relies on.

## What's only tested
The generated graphs have up to 24 nodes with any links, up to 200 in six shapes, or up to 84 in several parts whose numbers are mixed together. The tests of hubs add up to three nodes with many links. The slow, plain versions are in tests/model.tests, and haven't been compared with an outside implementation.
- The sweeps are really reverse Cuthill-McKee and Sloan's. They're compared with plain versions on generated graphs.
- The pair that's chosen in each piece and the order of the pieces are compared with a plain version too, and the search's rules have small examples.
- Each of a pair's nodes is as far from the other as any node is, and the way that the links are listed makes no difference. Those two are tested on the graphs of up to 24 nodes. [Limits](#limits) has the one exception to the first.
- Each piece settles a tie among its three orders as [The candidates](#the-candidates) says. The piece-by-piece ordering is compared with a plain version, whether or not it wins.
- The hubs, and all seven candidates that there are when you hold nodes, are compared with plain versions.
- Scrambled strips that are held by their ends do as well as they would row by row, and a layered graph that's held by its center gets a bandwidth of under two layers, even if the center is a hub (tests/held_shapes.tests).
- With nothing held, `reorder_holding` gives the ordering, the method and the measures that `reorder` does.
- On eight shapes of a million nodes, the bandwidth, the profile and the wavefront stay within limits, and equal a recount (test/large.stet).
- A million nodes in 200,000 pieces get the right piece-by-piece ordering within 10 seconds (test/many_pieces.stet).
- A path and a star of a million nodes, with half of them held, are reordered within 10 seconds. So are two paths of 500,000 nodes, with an end of each held (test/many_held.stet).
- A graph that could keep the search for a pair going isn't much slower than one that can't (test/long_search.stet).
- Separate programs that must only panic explicitly are released, whichever call their ordering comes from (test/release.sh).
- The examples on this page print what their comments say (test/readme.sh).
- `stet publish` says that programs which trust the package can assume its claims (slow/publish.sh, which has to be run by hand).

## The candidates
`reorder` tries these four. The last three put the pieces one after another, in the order of their lowest nodes.

| Method | Its ordering |
|-|-|
| `:incoming` | This is the numbering that the graph came with. |
| `:reverse_cuthill_mckee` | Every piece is in its reverse Cuthill-McKee order. |
| `:sloan` | Every piece is in its Sloan order. |
| `:piece_by_piece` | Each piece is in whichever of three orders does best on your measure, counted for that piece alone: its own (its nodes from the lowest number to the highest), its reverse Cuthill-McKee order or its Sloan order. A tie goes to the first of those, whatever the other two measures are. |

So the measures that the `comparison` has for `:piece_by_piece` depend on the measure that you chose, while those of the other three don't.

## Ties
Your numbering keeps any tie on your measure, even with a candidate that's better on the other two. When you hold nodes, that's so only if your numbering already has them in their places.

When you get a new numbering, and several candidates tie for best on your measure, the other two measures settle it. They never outweigh yours, however small its lead.

| Your measure | First look at | And then at |
|-|-|-|
| `:bandwidth` | profile | wavefront |
| `:profile` | wavefront | bandwidth |
| `:wavefront` | profile | bandwidth |

Of those that tie on all three, the one that comes first in its table of candidates wins.

## Holding nodes first or last
Some nodes have to go at an end, such as a substructure's interface or a ground node. `reorder_holding` takes a `first` and a `last` list, and either may be left out. The ordering is the first list exactly as you gave it, then the other nodes, which are *free*, and then the last list exactly as you gave it.

```stet
import local/neighbors { Graph }

fn main() {
  // The path 0 - 1 - 2 - 3 - 4, whose middle node has to come last.
  path = Graph(5, [(0, 1), (1, 2), (2, 3), (3, 4)])
  best = neighbors.reorder_holding(path, :bandwidth, last: [2])
  Console.print("{best.method.name}: {best.ordering.nodes}")  // inward: [4, 0, 3, 1, 2]
  Console.print("{best.unmoved.bandwidth} to {best.measures.bandwidth}")  // 1 to 2

  // Node 0 is a ground node, which is linked to all 20 of the others.
  star = Graph(21, List.filled_by(20, leaf => (0, leaf + 1)))
  held = neighbors.reorder_holding(star, :profile, last: neighbors.hubs(star))

  // Holding the hubs can be worse than holding nothing, so try both, and keep the better.
  plain = neighbors.reorder(star, :profile)
  ordering =
    if held.measures.profile <= plain.measures.profile { held.ordering } else { plain.ordering }
  Console.print("{held.unmoved.profile} to {neighbors.measure(star, ordering).profile}")  // 210 to 20
}
```

`unmoved` has the measures of your numbering as it came, to show what holding costs. If that numbering doesn't have the held nodes in their places, the result may be worse than it. In that case `comparison.incoming_moves` is true, and `:incoming` is a new numbering like the other candidates.

These are the seven candidates. Their measures count the whole graph, with the held nodes and all their links.

| HeldMethod | How it orders the free nodes |
|-|-|
| `:incoming`, `:reverse_cuthill_mckee`, `:sloan`, `:piece_by_piece` | Each orders the graph that's left when the held nodes and their links are taken out, as it would for `reorder`. So `:incoming` has them from the lowest to the highest, and a piece chooses its order without counting its links to held nodes. |
| `:outward` | It sweeps away from the first list. A queue begins with that list, leaving out any hubs. Each node of the queue adds its free neighbors that aren't there yet: those with the fewest free neighbors first, and then the lowest. Nodes that are never reached follow, in the reverse Cuthill-McKee candidate's order. |
| `:inward` | It finishes at the last list. It's the same sweep, begun with the last list read backwards, and the nodes that it reaches are placed in reverse. Those never reached go before them, in the reverse Cuthill-McKee candidate's order. |
| `:both_ways` | It makes outward's sweep from the whole first list, hubs included, and puts the nodes that it reaches right after that list. Then it makes inward's sweep from the whole last list, hubs included, over the free nodes that are still unplaced, and puts those in reverse right before that list. So a piece that both lists reach goes with the first. The nodes that neither reaches go between, in the reverse Cuthill-McKee candidate's order. |

## Which nodes to hold
A *hub* has 16 neighbors or more, and over half of them have at most a quarter as many neighbors as it has. That's counted in the whole graph, and repeats and loops add nothing. A hub is only held if you put it in a list. The list that `hubs` returns is only a hint:
- **It can miss a node that's worth holding.** A ground node with ten links spread along a mesh of 2000 rows of 5 isn't a hub, yet it misleads both sweeps. Holding it last cuts the profile from 575224 to 59965.
- **Holding the nodes that it lists can be worse than holding nothing, so compare the two.** Run `reorder` too, as the example above does, since `unmoved` only measures the numbering that you came with. A tree whose root has 100 branches of 100 leaves gets a profile of 500051 with nothing held, and 510050 with its hubs, the branches, held last. Holding just the root, which isn't a hub, gives 20001.

**A held hub whose neighbors are spread over the graph, as a ground node's are, keeps the bandwidth large, so choose `:profile` or `:wavefront` when you hold one.** A hub whose neighbors are close together needn't. A disc of 100 rings of 16 nodes, with its center held last, goes ring by ring, and gets a bandwidth of 16.

**A scrambled mesh whose ground node is already last can come back scrambled if you choose `:bandwidth`.** If that node is held last and is linked to all the others, every candidate has the same bandwidth, and your numbering keeps the tie.

## Limits
- The sweeps are heuristics, so an even better ordering may exist, and a second call on the renumbered graph sometimes finds one. On a wide tree they can be far from the best, as the one under [Which nodes to hold](#which-nodes-to-hold) shows.
- The search for a piece's pair stops after 20 moves. In the rare piece where it hasn't settled by then, only one of the pair is the farthest from the other.
- On one core, `reorder` took about 1.5 seconds for a scrambled square mesh of a million nodes, 7 seconds for a million nodes with three million random links, and 0.4 seconds for a million nodes in 200,000 small pieces. `reorder_holding` can take up to about twice as long, and takes less when many nodes are held.
