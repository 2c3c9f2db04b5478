// Finds the parts of a silhouette that no remaining cube falls on.

part proofs/unexplained

import ./cameras { Image }
import ./cells { Cell, Point, max_depth, root }
import ./lenses { Lens }
import ./masks { Mask }
import ./octree { Node, Subtree }
import ./shadows

// Says whether a mask has the other's size, and only some of its pixels.
internal spec fn is_part_of(part: Mask, whole: Mask) -> Bool {
  part.width == whole.width and part.height == whole.height and every x: Int, y: Int {
    if part.has(x, y) { whole.has(x, y) }
  }
}

// Says whether the point may fall on one of the mask's pixels.
internal spec fn may_fall_on(mask: Mask, lens: Lens, point: Point) -> Bool {
  any image: Image { lens.takes(point, image) and image.is_on(mask) }
}

// Starts from the silhouette, and erases each remaining cube's shadow. Larger cubes go first, since
// most of the smaller ones can then be skipped.
internal fn find(lens: Lens, silhouette: Mask, tree: Node) -> Mask {
  spec is_sound = lens.is_sound(silhouette.width, silhouette.height)
  claim is_part_of(result, silhouette)
  claim if is_sound {
    every point: Point {
      if tree.keeps(root, point) { not may_fall_on(result, lens, point) }
    }
  }

  var left = copy silhouette, subtrees = List<Subtree>()
  if tree is not :leaf(:excluded) { subtrees.push(Subtree { node: tree, cell: root }) }

  for level in 0..max_depth + 1 {
    invariant is_part_of(left, silhouette) and are_at(level, subtrees)

    // A point whose pixel hasn't been erased yet is still in some subtree.
    invariant if is_sound {
      every point: Point {
        if tree.keeps(root, point) and may_fall_on(left, lens, point) { one_keeps(subtrees, point) }
      }
    }

    var next = List<Subtree>()
    for at, subtree in subtrees {
      invariant if is_sound {
        every point: Point {
          if tree.keeps(root, point) and may_fall_on(left, lens, point) {
            one_keeps(subtrees[at..], point) or one_keeps(next, point)
          }
        }
      }

      erase_or_descend(subtree, lens, edit left, edit next)
    }

    subtrees = next
  }

  left
}

// Erases a leaf's shadow from `left`, or adds a split cube's children to `next`.
fn erase_or_descend(subtree: Subtree, lens: Lens, edit left: Mask, edit next: List<Subtree>) {
  from subtree

  claim is_part_of(left, old left)
  claim if are_at(subtree.cell.level + 1, old next) { are_at(subtree.cell.level + 1, next) }
  claim every point: Point {
    if one_keeps(old next, point) { one_keeps(next, point) }
  }

  claim if lens.is_sound(left.width, left.height) {
    every point: Point {
      if subtree.node.keeps(subtree.cell, point) and may_fall_on(left, lens, point) {
        one_keeps(next, point)
      }
    }
  }

  Subtree { node, cell } = subtree
  prove every point: Point {
    if node.keeps(cell, point) { cell.holds(point) }
  } by {
    // What's kept is in a leaf of either state.
    octree.a_leaf_is_in_its_cube(node, cell, point, :certain)
    octree.a_leaf_is_in_its_cube(node, cell, point, :undecided)
  }

  reach = lens.camera.reach_in(left, cell) else return
  if left.is_all(reach, false) { return }

  if node is :split(children) {
    add_children(children, cell, edit next)
  } else {
    found = lens.fine_shadows(cell, left.width, left.height)
    shadows.erase_all(found, edit left, reach)
  }
}

// Adds the children of a split cube that aren't excluded.
fn add_children(children: [Node; 8], cell: Cell, edit next: List<Subtree>) {
  from children

  claim if are_at(cell.level + 1, old next) { are_at(cell.level + 1, next) }
  claim every point: Point {
    if one_keeps(old next, point) or a_child_keeps(children, 8, cell, point) {
      one_keeps(next, point)
    }
  }

  for octant, child in children {
    invariant every point: Point {
      if one_keeps(old next, point) or a_child_keeps(children, octant, cell, point) {
        one_keeps(next, point)
      }
    }

    if child is not :leaf(:excluded) {
      next.push(Subtree { node: child, cell: cell.child(octant) })
    }
  }
}
