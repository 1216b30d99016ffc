// Draws the adjacency chart of the borders in South America, first in alphabetical order and then
// with neighbors close together.
import neighbors { Graph, Link, Method }

// Each border is listed once, under whichever of its countries comes first.
const countries: List<(Text, List<Text>)> = [
  ("Argentina", ["Bolivia", "Brazil", "Chile", "Paraguay", "Uruguay"]),
  ("Bolivia", ["Brazil", "Chile", "Paraguay", "Peru"]),
  (
    "Brazil",
    ["Colombia", "French Guiana", "Guyana", "Paraguay", "Peru", "Suriname", "Uruguay", "Venezuela"],
  ),
  ("Chile", ["Peru"]),
  ("Colombia", ["Ecuador", "Peru", "Venezuela"]),
  ("Ecuador", ["Peru"]),
  ("French Guiana", ["Suriname"]),
  ("Guyana", ["Suriname", "Venezuela"]),
  ("Paraguay", []),
  ("Peru", []),
  ("Suriname", []),
  ("Uruguay", []),
  ("Venezuela", []),
]

// A country's node is its index in the list.
fn border_graph() -> Graph {
  node_of = Map.of_pairs(List.filled_by(countries.size, node => (countries[node].0, node)))
  var links = List<Link>()
  for node, (_, bordering) in countries {
    for name in bordering {
      links.push((node, node_of.get(name) else panic("{name} isn't listed")))
    }
  }

  Graph(countries.size, links)
}

fn print_chart(names: [Text], graph: Graph) {
  var cells = List.filled(names.size, List.filled(names.size, "."))
  for node in 0..names.size { cells[node][node] = "o" }
  for (a, b) in graph.links {
    cells[a][b] = "#"
    cells[b][a] = "#"
  }

  for node, name in names { Console.print("{name.pad_end(14)}{cells[node].join(" ")}") }
}

fn main() {
  names = countries.map(((name, _)) => name)
  graph = border_graph()
  best = neighbors.reorder(graph, :profile)

  Console.print("In alphabetical order:")
  print_chart(names, graph)
  Console.print("\nIn the order with the best profile ({best.method.name}):")
  print_chart(best.ordering.arrange(names), graph.renumbered(best.ordering))

  Console.print("")
  for method in Method.all {
    found = best.comparison.get(method)
    counts = "bandwidth {found.bandwidth}, profile {found.profile}, wavefront {found.wavefront}"
    Console.print("{method.name}: {counts}")
  }
}
