// Terms for claims about a list that's cut into runs, as the neighbors and the levels are.

// Whether `starts` cuts a whole list of this size into runs that follow one another.
pub spec fn cuts_up(starts: [Int], size: Int) -> Bool {
  starts.size > 0
    and starts[0] == 0
    and starts[starts.size - 1] == size
    and every later in 0..starts.size {
      every earlier in 0..later { starts[earlier] <= starts[later] }
    }
}

pub spec fn is_in_run(starts: [Int], nodes: [Int], run: Int, node: Int) -> Bool {
  0 <= run < starts.size - 1 and has_between(nodes, starts[run], starts[run + 1], node)
}

pub spec fn has_between(nodes: [Int], from: Int, to: Int, node: Int) -> Bool {
  any index in from..to { 0 <= index < nodes.size and nodes[index] == node }
}

pub proof fn shuffling_keeps_runs(starts: [Int], before: [Int], after: [Int], shuffled: Int) {
  require cuts_up(starts, before.size), after.size == before.size, 0 <= shuffled < starts.size - 1

  spec from = starts[shuffled]
  spec to = starts[shuffled + 1]

  require is_permutation(after[from..to], before[from..to])
  require every index in 0..before.size { from <= index < to or after[index] == before[index] }

  claim every run in 0..starts.size - 1 {
    every node: Int {
      is_in_run(starts, after, run, node) == is_in_run(starts, before, run, node)
    }
  }
}
