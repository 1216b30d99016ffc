// Numbers a graph's nodes so that linked ones sit near each other.

pub module

import ./src/ordering

pub type Ordering = ordering.Ordering
pub type OrderingError = ordering.OrderingError
