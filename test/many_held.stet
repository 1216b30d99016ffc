// Holds up to half of a million nodes. If each held node cost time in proportion to the graph, or
// to the lists, this would take many minutes.
import neighbors { Graph, HeldBest, Measure, Measures }

const size = 1_000_000

fn timed(name: Str, graph: Graph, goal: Measure, first: [Int], last: [Int]) -> HeldBest {
  start = Clock.monotonic()
  best = neighbors.reorder_holding(graph, goal, first, last)
  elapsed = Clock.monotonic() - start
  Console.print("{name}, for {goal.name}: {best.method.name}, {best.measures}, in {elapsed}")
  if elapsed > 10s { panic("it took over 10 seconds") }
  best
}

fn check_path(goal: Measure) {
  path = Graph(size, List.filled_by(size - 1, node => (node, node + 1)))
  backward = List.filled_by(size, position => size - 1 - position)
  best = timed("path", path, goal, backward[..250_000], backward[750_000..])
  if best.method != :outward { panic("another method won") }
  if best.ordering.nodes != backward { panic("the path isn't backward") }
  if best.measures != (Measures { bandwidth: 1, profile: 999_999, wavefront: 2 }) {
    panic("the measures are wrong")
  }
}

// Only both ways turns each of the two paths round.
fn check_two_paths(goal: Measure) {
  half = size / 2
  links = List.filled_by(size - 1, node => (node, node + 1)).filter(link => link.1 != half)
  best = timed("two paths", Graph(size, links), goal, [half - 1], [half])
  if best.method != :both_ways { panic("another method won") }
  if best.measures != (Measures { bandwidth: 1, profile: 999_998, wavefront: 2 }) {
    panic("the measures are wrong")
  }
}

// Every held leaf is beside the hub, whose neighbors should only be read a few times in all.
fn check_star() {
  star = Graph(size, List.filled_by(size - 1, leaf => (0, leaf + 1)))
  if neighbors.hubs(star) != [0] { panic("the hubs are wrong") }

  leaves = List.filled_by(size / 2, leaf => leaf + 1)
  if timed("star's leaves", star, :profile, leaves, []).measures.profile != size - 1 {
    panic("the free hub isn't last, or next to last")
  }

  if timed("star's leaves and hub", star, :profile, [], leaves + [0]).measures.profile != size - 1 {
    panic("the held hub isn't last")
  }
}

fn main() {
  for goal in Measure.all {
    check_path(goal)
    check_two_paths(goal)
  }

  check_star()
}
