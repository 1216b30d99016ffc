#!/bin/sh
# Releases separate programs that add this package, and that must only panic explicitly. Each has to
# prove an ordering's size from the package's claims.
set -eu

package=$PWD
folder=$(mktemp -d)
trap 'rm -rf "$folder"' EXIT
cd "$folder"
stet new . tool empty > /dev/null
stet add "$package" local/neighbors > /dev/null

# Releases the program on standard input, and checks that it prints $1.
expect_release() {
  cat > src/main.stet
  stet release
  printed=$(out/main)
  if [ "$printed" != "$1" ]; then
    echo "it printed $printed, and not $1"
    exit 1
  fi
}

# Arranging a list by the ordering $1 should give $2.
expect_arranged() {
  expect_release "$2" << END
must only panic explicitly

import local/neighbors { Graph }

fn arranged(graph: Graph, items: [Int]) -> List<Int> {
  require items.size == graph.node_count

  neighbors.$1.arrange(items)
}

fn main() {
  Console.print("{arranged(Graph(3, [(0, 2), (1, 2)]), [7, 8, 9])}")
}
END
}

expect_arranged 'reorder(graph, :profile).ordering' '[7, 8, 9]'
expect_arranged 'sloan(graph)' '[7, 9, 8]'
expect_arranged 'reverse_cuthill_mckee(graph)' '[7, 9, 8]'

# One `proved require` that calls an ordinary function, anywhere that a program reaches, keeps it
# from proving guards by any claim. So this reaches every call, and needs each one's claim on sizes.
expect_release '[7, 8, 9]' << 'END'
must only panic explicitly

import local/neighbors { Graph, Ordering }

fn there_and_back(graph: Graph, ordering: Ordering, items: [Int]) -> List<Int> {
  require items.size == graph.node_count, ordering.size() == graph.node_count
  claim result.size == items.size

  _ = neighbors.measure(graph.renumbered(ordering), ordering.inverse())
  _ = ordering.inverse().arrange_matrix(ordering.arrange_matrix(items.map(_ => copy items)))
  _ = ordering.arrange(ordering.restore(items))
  ordering.restore(ordering.arrange(items))
}

fn by_every_ordering(graph: Graph, take start: List<Int>) -> List<Int> {
  require start.size == graph.node_count

  held = neighbors.reorder_holding(graph, :profile, [2], neighbors.hubs(graph))
  var items = there_and_back(graph, held.ordering, start)
  items = there_and_back(graph, neighbors.reorder(graph, :profile).ordering, items)
  items = there_and_back(graph, neighbors.sloan(graph), items)
  items = there_and_back(graph, neighbors.reverse_cuthill_mckee(graph), items)
  items = there_and_back(graph, Ordering.identity(graph.node_count), items)
  there_and_back(graph, Ordering(List.filled_by(graph.node_count, node => node)), items)
}

fn main() {
  graph = Graph(3, [(0, 2), (1, 2)])
  _ = neighbors.distant_pairs(graph)
  Console.print("{by_every_ordering(graph, [7, 8, 9])}")
}
END
