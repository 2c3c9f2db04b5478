part of octree

spec fn undecided_on(cell: Cell, sights: [Sight]) -> [Sight] {
  sights.filter(sight => sight.judge(cell) is :undecided)
}

spec fn is_join_of(node: Node, children: [Node; 8]) -> Bool {
  match node {
    :leaf(state) => every child in children { child is :leaf(same) and same == state }
    :split(same) => same == children
  }
}

proof fn children_make_it_sound(children: [Node; 8], cell: Cell, sights: [Sight], extent: Extent) {
  require cell.level < max_depth
  require every sight in sights { sight.judge(cell) is not :excluded }
  require every octant in 0..8 {
    children[octant].is_sound(cell.child(octant), undecided_on(cell, sights), extent)
  }

  claim every node: Node {
    if is_join_of(node, children) { node.is_sound(cell, sights, extent) }
  } by {
    prove every point: Point {
      if cell.owns(point) { is_right(node.state_of(cell, point), point, sights, extent) }
    } by {
      cells.a_child_owns(cell, point)
      octant = cell.octant_owning(point)
      state = children[octant].state_of(cell.child(octant), point)
      prove node.state_of(cell, point) == state
      prove is_right(state, point, undecided_on(cell, sights), extent)
    }
  }
}
