test "a cube's children are its eight corners, at half the size" {
  parent = root.child(5)
  expect parent == Cell { x: span / 2, y: 0, z: span / 2, level: 1 }

  octant = each(0..8)
  expect parent.child(octant).side() == span / 4
  expect parent.child(octant).corner(octant) == parent.corner(octant)
  expect parent.child(octant).corner(7 - octant) == parent.child(0).corner(7)
}

test "the box keeps what's inside it, and excludes what only touches it" {
  extent = Extent {
    inner: Corner { x: span, y: span / 2, z: span - 1 },
    outer: Corner { x: span, y: span / 2, z: span },
  }

  expect extent.judge(root) == :undecided
  expect extent.judge(root.child(1)) == :certain
  expect extent.judge(root.child(2)) == :excluded
  expect extent.judge(root.child(4)) == :undecided
}
