// Finds where a picture was outvoted: the pixels at which it objects, and on which a certain cube
// falls all the same.

import ./cameras { Camera }
import ./cells { Cell, root }
import ./masks { Mask }
import ./octree { Node }
import ./shadows { Shadow }
import ./sights { Sight }

// A cube has no useful shadow if its far side is more than this many times as far away as its near
// side, as when it's beside the camera. It's drawn face by face.
const max_depth_ratio = 16

// Starts from the objections, erases each certain cube's shadow, and returns what was erased.
internal fn find(sight: Sight, tree: Node, forgiven: Int) -> Mask {
  claim result.width == sight.mask.width and result.height == sight.mask.height
  claim every x: Int, y: Int {
    if result.has(x, y) { forgiven > 0 and not sight.mask.has(x, y) }
  }

  // No view objects to a certain cube then, though its shadow might touch a pixel where one does.
  (width, height) = (sight.mask.width, sight.mask.height)
  if forgiven <= 0 { return Mask.blank(width, height) }

  objections = Mask.full(width, height).without(sight.mask)
  var upheld = copy objections
  erase_certain(tree, root, sight.camera, edit upheld)
  objections.without(upheld)
}

// Erases the shadows of the certain cubes under a node, whose cube is `cell`.
fn erase_certain(node: Node, cell: Cell, camera: Camera, edit left: Mask) {
  claim left.width == old left.width and left.height == old left.height

  if node is :leaf(:excluded) | :leaf(:undecided) { return }
  reach = camera.reach_in(left, cell) else return
  if left.is_all(reach, false) { return }

  if node is :split(children) {
    for octant, child in children { erase_certain(child, cell.child(octant), camera, edit left) }
  } else if is_beside(camera, cell) {
    shadows.erase_faces(camera, cell, edit left, reach)
  } else {
    Shadow.new(camera, cell, left.width, left.height).erase_from(edit left, reach)
  }
}

fn is_beside(camera: Camera, cell: Cell) -> Bool {
  var nearest = Int.max_value(), farthest = Int.min_value()
  for octant in 0..8 {
    w = camera.w.at(cell.corner(octant))
    nearest = min(nearest, w)
    farthest = max(farthest, w)
  }

  nearest <= max(farthest / max_depth_ratio, cameras.max_error)
}
