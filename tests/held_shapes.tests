// Holding nodes shouldn't cost a graph the good numbering that its shape allows. These graphs are
// built with such a numbering, and then scrambled, so the limits don't depend on any sweep's rules.
import random
import ../neighbors { Graph, Link, Measure, reorder_holding }
import ./model
import ./samples

type Width = Int where 1 <= it <= 8
type Length = Int where 0 <= it <= 20

test "separate strips that are held by their ends do as well as they would row by row" (
  first_width: Width,
  first_length: Length,
  loose_length: Length,
  last_width: Width,
  last_length: Length,
  goal: Measure,
  seed: u64,
) {
  graph = samples.side_by_side([
    samples.grid(first_width, 1 + first_length),
    samples.path(loose_length),
    samples.grid(last_width, 1 + last_length),
  ])
  scramble = samples.shuffled(graph.node_count, seed)
  first = scramble.positions.first_items(first_width)
  last = scramble.positions.last_items(last_width)
  best = reorder_holding(graph.renumbered(scramble), goal, first, last)
  expect best.measures.get(goal) <= model.recount(graph, model.all_nodes(graph)).get(goal)
}

// Node 0 is linked to all of the first layer. Every later node is linked to one in the layer before
// its own, and perhaps to others in those two. So layer by layer, no link spans two whole layers.
fn layers(width: Size, seed: u64) -> Graph {
  var rng = random.new(seed), links: List<Link> = samples.star(width).links
  layer_count = 1 + rng.below(20)
  for node in 1 + width..1 + width * layer_count {
    layer_before = node - (node - 1) % width - width
    links.push((node, layer_before + rng.below(width)))
    for _ in 0..rng.below(2) { links.push((node, layer_before + rng.below(2 * width))) }
  }

  Graph(1 + width * layer_count, links)
}

// From a width of 16 on, the center is nearly always a hub.
type LayerWidth = Int where 1 <= it <= 40

test "a held center keeps the bandwidth under two layers, however many neighbors it has" (
  width: LayerWidth,
  seed: u64,
) {
  (holds_first, holds_last) = each((true, false), (false, true), (true, true))
  first_part = if holds_first { layers(width, seed) } else { Graph(0, []) }
  last_part = if holds_last { layers(width, seed +% 1) } else { Graph(0, []) }
  graph = samples.side_by_side([first_part, last_part])
  scramble = samples.shuffled(graph.node_count, seed)
  first: List<Int> = if holds_first { [scramble.positions[0]] } else { [] }
  last: List<Int> = if holds_last { [scramble.positions[first_part.node_count]] } else { [] }
  best = reorder_holding(graph.renumbered(scramble), :bandwidth, first, last)
  expect best.measures.bandwidth < 2 * width
}
