// Finds the parts of a silhouette that no remaining cube falls on.

part proofs/unexplained

import ./cameras { Image }
import ./cells { Cell, Point, max_depth, root }
import ./lenses { Lens }
import ./masks { Mask }
import ./octree { Node, Piece }
import ./shadows

// Says whether a mask has the other's size, and only some of its pixels.
internal spec fn is_part_of(part: Mask, whole: Mask) -> Bool {
  part.width == whole.width and part.height == whole.height and every x: Int, y: Int {
    if part.has(x, y) { whole.has(x, y) }
  }
}

// Says whether the point may fall on one of the mask's pixels.
internal spec fn may_fall_on(mask: Mask, lens: Lens, point: Point) -> Bool {
  any image: Image { lens.takes(point, image) and image.is_on(mask) }
}

// Starts from the silhouette, and erases each remaining cube's shadow. Larger cubes go first, since
// most of the smaller ones can then be skipped.
internal fn find(lens: Lens, silhouette: Mask, tree: Node) -> Mask {
  spec is_sound = lens.is_sound(silhouette.width, silhouette.height)
  claim is_part_of(result, silhouette)
  claim if is_sound {
    every point: Point {
      if tree.keeps(root, point) { not may_fall_on(result, lens, point) }
    }
  }

  var left = copy silhouette, pieces = List<Piece>()
  if tree is not :leaf(:excluded) { pieces.push(Piece { node: tree, cell: root }) }

  for level in 0..max_depth + 1 {
    invariant is_part_of(left, silhouette) and are_at(level, pieces)

    // A point whose pixel hasn't been erased yet is still in some piece.
    invariant if is_sound {
      every point: Point {
        if tree.keeps(root, point) and may_fall_on(left, lens, point) { one_keeps(pieces, point) }
      }
    }

    var next = List<Piece>()
    for at, piece in pieces {
      invariant if is_sound {
        every point: Point {
          if tree.keeps(root, point) and may_fall_on(left, lens, point) {
            one_keeps(pieces[at..], point) or one_keeps(next, point)
          }
        }
      }

      erase_or_split(piece, lens, edit left, edit next)
    }

    pieces = next
  }

  left
}

// Erases the piece's shadow from `left`, or else adds its parts to `next`.
fn erase_or_split(piece: Piece, lens: Lens, edit left: Mask, edit next: List<Piece>) {
  from piece

  claim is_part_of(left, old left)
  claim if are_at(piece.cell.level + 1, old next) { are_at(piece.cell.level + 1, next) }
  claim every point: Point {
    if one_keeps(old next, point) { one_keeps(next, point) }
  }

  claim if lens.is_sound(left.width, left.height) {
    every point: Point {
      if piece.node.keeps(piece.cell, point) and may_fall_on(left, lens, point) {
        one_keeps(next, point)
      }
    }
  }

  Piece { node, cell } = piece
  prove every point: Point {
    if node.keeps(cell, point) { cell.holds(point) }
  } by {
    // What's kept is in a leaf of either state.
    octree.a_leaf_is_in_its_cube(node, cell, point, :certain)
    octree.a_leaf_is_in_its_cube(node, cell, point, :undecided)
  }

  reach = lens.camera.reach_in(left, cell) else return
  if left.is_all(reach, false) { return }

  if node is :split(_) {
    split(piece, edit next)
  } else {
    found = lens.shadows_of(cell, left.width, left.height)
    shadows.erase_all(found, edit left, reach)
  }
}

// Adds the parts of a piece that aren't excluded.
fn split(piece: Piece, edit next: List<Piece>) {
  from piece

  claim if are_at(piece.cell.level + 1, old next) { are_at(piece.cell.level + 1, next) }
  claim every point: Point {
    if one_keeps(old next, point) or piece.node.keeps(piece.cell, point) { one_keeps(next, point) }
  } by {
    octree.a_part_keeps_it(piece.node, piece.cell, point)
  }

  for octant in 0..8 {
    invariant piece.cell.level < max_depth or octant == 0
    invariant every point: Point {
      if one_keeps(old next, point)
          or any done in 0..octant { piece.node.part(done).keeps(piece.cell.child(done), point) } {
        one_keeps(next, point)
      }
    }

    cell = piece.cell.child(octant)
    node = piece.node.part(octant)
    if node is not :leaf(:excluded) { next.push(Piece { node, cell }) }
  }
}
