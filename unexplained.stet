// Finds the parts of a silhouette that no remaining cube falls on.

import ./cameras { Camera }
import ./cells { Cell, Level, max_depth, root }
import ./masks { Mask, Rect }
import ./octree { Node, Piece }
import ./shadows { Shadow }
import ./sights { Sight }

// A leaf has no useful shadow if its far side is more than this many times as far away as its near
// side, as when it's beside the camera. It's cut into pieces, even below the smallest cubes.
const max_depth_ratio = 16

// That takes a few pieces at each level. But it would take four times as many at each for a camera
// that sees nearly half of space, so the cutting stops here, and the pieces explain all they might.
const max_pieces = 4096

// Starts from the silhouette, and erases each remaining cube's shadow. Larger cubes go first, since
// most of the smaller ones can then be skipped.
internal fn find(sight: Sight, tree: Node, depth: Level) -> Mask {
  camera = sight.camera
  var left = copy sight.mask, pieces = List<Piece>()
  if tree is not :leaf(:excluded) { pieces.push(Piece { node: tree, cell: root }) }

  for level in 0..=max_depth {
    may_cut = level < max_depth and (level <= depth or pieces.size <= max_pieces)
    var next = List<Piece>()
    for piece in pieces {
      Piece { node, cell } = piece
      footprint = camera.footprint(cell)
      reach = reach_in(left, camera, cell, footprint) else continue
      if left.is_all(reach, false) { continue }

      if node is :split(children) {
        for octant, child in children {
          if child is not :leaf(:excluded) {
            next.push(Piece { node: child, cell: cell.child(octant) })
          }
        }
      } else if may_cut and is_beside(camera, cell) {
        for octant in 0..8 { next.push(Piece { node, cell: cell.child(octant) }) }
      } else if footprint is none {
        left.erase(reach)
      } else {
        Shadow.new(camera, cell, left).erase_from(edit left, reach)
      }
    }

    pieces = next
  }

  left
}

// Returns a block of the frame that has every pixel on which the cube might fall, if there are any.
fn reach_in(frame: Mask, camera: Camera, cell: Cell, footprint: Rect?) -> Rect? {
  if footprint is some(rect) { return frame.clip(rect) }
  if camera.misses(cell, frame.width, frame.height) { return none }
  Rect { left: 0, top: 0, right: frame.width - 1, bottom: frame.height - 1 }
}

fn is_beside(camera: Camera, cell: Cell) -> Bool {
  var nearest = Int.max_value(), farthest = Int.min_value()
  for octant in 0..8 {
    w = camera.w.at(cell.corner(octant))
    nearest = min(nearest, w)
    farthest = max(farthest, w)
  }

  nearest <= max(farthest / max_depth_ratio, cameras.max_error)
}
