#!/bin/sh
# Releases separate programs that add this package, and that must only panic explicitly. Each has to
# prove an ordering's size from the package's claims.
set -eu

package=$PWD
folder=$(mktemp -d)
trap 'rm -rf "$folder"' EXIT
cd "$folder"
stet new . tool empty > /dev/null
stet add "$package" local/neighbors > /dev/null

# Releases the program on standard input, and checks that it prints $1.
expect_release() {
  cat > src/main.stet
  stet release
  printed=$(out/main)
  if [ "$printed" != "$1" ]; then
    echo "it printed $printed, and not $1"
    exit 1
  fi
}

# Arranging a list by the ordering $1 should give $2.
expect_arranged() {
  expect_release "$2" << END
must only panic explicitly

import local/neighbors { Graph }

fn arranged(graph: Graph, items: [Int]) -> List<Int> {
  require items.size == graph.node_count

  neighbors.$1.arrange(items)
}

fn main() {
  Console.print("{arranged(Graph(3, [(0, 2), (1, 2)]), [7, 8, 9])}")
}
END
}

expect_arranged 'reorder(graph, :profile).ordering' '[7, 8, 9]'
expect_arranged 'sloan(graph)' '[7, 9, 8]'
expect_arranged 'reverse_cuthill_mckee(graph)' '[7, 9, 8]'
