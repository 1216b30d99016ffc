expect Ordering([2, 0, 1]).positions == [1, 2, 0]
expect Ordering([2, 0, 1]).inverse() == Ordering([1, 2, 0])
expect Ordering.identity(3) == Ordering([0, 1, 2])
expect Ordering([]).size() == 0

test "a list that isn't an ordering is refused, with the node at fault" {
  expect Ordering([0, 2]) fails :out_of_range(2)
  expect Ordering([-1, 0]) fails :out_of_range(-1)
  expect Ordering([1, 0, 1]) fails :repeated(1)
  expect "{OrderingError.out_of_range(2)}" == "node 2 is out of range for this ordering"
  expect "{OrderingError.repeated(1)}" == "node 1 is in the ordering twice"
}

test "the earliest of several faults is the one that's refused" {
  expect Ordering([1, 1, 5]) fails :repeated(1)
  expect Ordering([5, 1, 1]) fails :out_of_range(5)
}

test "each item moves to its node's position, and back" {
  ordering = Ordering([2, 0, 1])
  expect ordering.arrange(["a", "b", "c"]) == ["c", "a", "b"]
  expect ordering.restore(["c", "a", "b"]) == ["a", "b", "c"]
}

test "a matrix's rows and columns move together" {
  rows: List<List<Int>> = [[11, 12, 13], [21, 22, 23], [31, 32, 33]]
  expect Ordering([2, 0, 1]).arrange_matrix(rows) == [[33, 31, 32], [13, 11, 12], [23, 21, 22]]
}

test "the order that sorts some items arranges them, and its inverse undoes that" (
  items: List<Text>,
) {
  ordering = Ordering(List.filled_by(items.size, node => node).sorted_by(node => items[node]))
  arranged = ordering.arrange(items)
  expect arranged == items.sorted()
  expect ordering.restore(arranged) == items
  expect ordering.inverse().arrange(arranged) == items
}
