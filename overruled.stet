// Finds where a picture was outvoted: the pixels at which it objects, and on which a certain cube
// falls all the same.

import ./cells { Cell, root }
import ./lenses { Lens }
import ./masks { Mask }
import ./octree { Node }

// Starts from the objections, erases each certain cube's shadow, and returns what was erased. The
// silhouette has been grown by its margin, so the objections are just its background.
internal fn find(lens: Lens, silhouette: Mask, tree: Node, forgiven: Int) -> Mask {
  claim result.width == silhouette.width and result.height == silhouette.height
  claim every x: Int, y: Int {
    if result.has(x, y) { forgiven > 0 and not silhouette.has(x, y) }
  }

  // No view objects to a certain cube then, though its shadow might touch a pixel where one does.
  (width, height) = (silhouette.width, silhouette.height)
  if forgiven <= 0 { return Mask.blank(width, height) }

  objections = Mask.full(width, height).without(silhouette)
  var upheld = copy objections
  erase_certain(tree, root, lens, edit upheld)
  objections.without(upheld)
}

// Erases the shadows of the certain cubes under a node, whose cube is `cell`.
fn erase_certain(node: Node, cell: Cell, lens: Lens, edit left: Mask) {
  claim left.width == old left.width and left.height == old left.height

  if node is :leaf(:excluded) | :leaf(:undecided) { return }
  reach = lens.camera.reach_in(left, cell) else return
  if left.is_all(reach, false) { return }

  if node is :split(children) {
    for octant, child in children { erase_certain(child, cell.child(octant), lens, edit left) }
  } else {
    lens.erase_coarse_shadow(cell, edit left, reach)
  }
}
