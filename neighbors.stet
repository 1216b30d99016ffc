// Numbers a graph's nodes so that linked ones sit near each other.

pub module

import ./src/graph
import ./src/ordering

pub type Graph = graph.Graph
pub type Link = graph.Link
pub type NoSuchNode = graph.NoSuchNode
pub type Ordering = ordering.Ordering
pub type OrderingError = ordering.OrderingError
