# neighbors
A package that numbers a graph's nodes so that linked ones sit near each other.
