part of unexplained

spec fn are_at(level: Int, subtrees: [Subtree]) -> Bool {
  every subtree in subtrees { subtree.cell.level == level }
}

spec fn one_keeps(subtrees: [Subtree], point: Point) -> Bool {
  any subtree in subtrees { subtree.node.keeps(subtree.cell, point) }
}

// Says whether one of the first `count` children of a split cube keeps the point.
spec fn a_child_keeps(children: [Node; 8], count: Int, cell: Cell, point: Point) -> Bool {
  cell.level < max_depth and any octant in 0..8 {
    octant < count and children[octant].keeps(cell.child(octant), point)
  }
}
