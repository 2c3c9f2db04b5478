// Carves the grid into a tree of cubes.

part proofs/octree

import ./cells { AxisIndex, Cell, Corner, Extent, Level, Octant, Point, State, max_depth, root }
import ./sights { Sight }

// A cube with this many levels below it is enough work to share among the cores.
const parallel_levels = 6

// A node's children are in the order of their octants.
internal type Node = leaf(State) | split([Node; 8])

// The state of the leaf that owns a point of `cell`, which is this node's cube.
internal spec fn Node.state_of(self, cell: Cell, point: Point) -> State {
  match self {
    :leaf(state) => state
    :split(children) => {
      if cell.level == max_depth { return :undecided }
      octant = cell.octant_owning(point)
      children[octant].state_of(cell.child(octant), point)
    }
  }
}

// Says whether some leaf in this state holds the point. A point on a face is in several leaves.
internal spec fn Node.has(self, cell: Cell, point: Point, state: State) -> Bool {
  decreases max_depth - cell.level

  match self {
    :leaf(found) => found == state and cell.holds(point)
    :split(children) => cell.level < max_depth
      and any octant in 0..8 { children[octant].has(cell.child(octant), point, state) }
  }
}

internal spec fn Node.keeps(self, cell: Cell, point: Point) -> Bool {
  @has(cell, point, :certain) or @has(cell, point, :undecided)
}

// Says whether the tree is at most this deep, and is only undecided at that depth.
internal spec fn Node.fits(self, levels: Int) -> Bool {
  match self {
    :leaf(state) => levels == 0 or levels > 0 and state is not :undecided
    :split(children) => levels > 0 and every child in children { child.fits(levels - 1) }
  }
}

// Says whether the box and the pictures bear out this state for a point.
internal spec fn is_right(
  state: State,
  point: Point,
  sights: [Sight],
  forgiven: Int,
  extent: Extent,
) -> Bool {
  match state {
    :excluded =>
      not extent.outer.bounds(point) or sights.count(sight => sight.excludes(point)) > forgiven
    :certain =>
      extent.inner.bounds(point) and sights.count(sight => not sight.keeps(point)) <= forgiven
    :undecided => true
  }
}

internal spec fn Node.is_sound(
  self,
  cell: Cell,
  sights: [Sight],
  forgiven: Int,
  extent: Extent,
) -> Bool {
  every point: Point {
    if cell.owns(point) {
      is_right(@state_of(cell, point), point, sights, forgiven, extent)
    }
  }
}

// A certain cube is right on all six faces, and not just on those that it owns.
internal spec fn Node.is_sure(
  self,
  cell: Cell,
  sights: [Sight],
  forgiven: Int,
  extent: Extent,
) -> Bool {
  every point: Point {
    if @has(cell, point, :certain) { is_right(:certain, point, sights, forgiven, extent) }
  }
}

// The smallest cubes in this state, if the smallest are `levels` below this node.
internal spec fn Node.tally(self, state: State, levels: Int) -> Int {
  match self {
    :leaf(found) => if found == state { cubes_in(levels) } else { 0 }
    :split(children) => children.sum(child => child.tally(state, levels - 1))
  }
}

// The same, in the slices `from..to` along an axis, counting one smallest cube at a time.
internal spec fn Node.tally_slices(
  self,
  state: State,
  levels: Int,
  axis: AxisIndex,
  from: Int,
  to: Int,
) -> Int {
  decreases levels

  if not (0 < levels <= max_depth) { return Int(@is_all(state) and from <= 0 < to) }
  range_list(0, 8).sum(octant => {
    first = first_slice(octant, axis, levels - 1)
    @part(octant).tally_slices(state, levels - 1, axis, from - first, to - first)
  })
}

internal spec fn Node.is_all(self, state: State) -> Bool { self is :leaf(found) and found == state }

internal spec fn cubes_in(levels: Int) -> Int { 1 << (3 * max(levels, 0)) }

internal spec fn Node.remaining(self, levels: Int) -> Int {
  @tally(:certain, levels) + @tally(:undecided, levels)
}

// Says whether the node has just the smallest cubes of `cell` that a carving leaves.
internal spec fn Node.is_left_by(
  self,
  sights: [Sight],
  forgiven: Int,
  extent: Extent,
  cell: Cell,
  levels: Int,
) -> Bool {
  decreases levels

  if extent.judge(cell) is :excluded { return @is_all(:excluded) }
  (undecided, spare) = (undecided_on(cell, sights), forgiven - objections_to(cell, sights))
  if levels <= 0 or cell.level == max_depth { return @is_all(:excluded) == (spare < 0) }
  every octant in 0..8 {
    @part(octant).is_left_by(undecided, spare, extent, cell.child(octant), levels - 1)
  }
}

// Says whether each smallest cube that remains of this node remains of the other too.
internal spec fn Node.is_part_of(self, other: Node, levels: Int) -> Bool {
  decreases levels

  if @is_all(:excluded) { return true }
  if levels <= 0 { return not other.is_all(:excluded) }
  every octant in 0..8 { @part(octant).is_part_of(other.part(octant), levels - 1) }
}

// Subdivides `cell` wherever the box or a picture is undecided, down to the level `depth`. A point
// stays if no more than `forgiven` of these pictures object to it.
internal fn build(
  sights: [read Sight],
  forgiven: Int,
  extent: Extent,
  cell: Cell,
  depth: Level,
) -> Node {
  require cell.level <= depth, forgiven >= 0

  decreases depth - cell.level
  claim result.is_sound(cell, sights, forgiven, extent)
  claim result.is_sure(cell, sights, forgiven, extent)
  claim result.fits(depth - cell.level)
  claim result.is_left_by(sights, forgiven, extent, cell, depth - cell.level)

  in_box = extent.judge(cell)
  if in_box is :excluded { return :leaf(:excluded) }

  // A picture that keeps all of a cube has nothing to say about its children, and one that objects
  // to all of it just leaves them one less to forgive.
  var undecided = List<read Sight>(), spare = forgiven
  for at, sight in sights {
    invariant undecided == undecided_on(cell, sights[..at])
    invariant spare == forgiven - objections_to(cell, sights[..at]) and spare >= 0

    match sight.judge(cell) {
      :excluded => {
        if spare == 0 {
          proof too_many_object(sights, forgiven, extent, cell, depth)
          return :leaf(:excluded)
        }

        spare -= 1
      }
      :undecided => undecided.push(sight)
      :certain => {}
    }
  }

  if in_box is :certain and undecided.size <= spare {
    proof few_enough_object(sights, forgiven, extent, cell, depth)
    return :leaf(:certain)
  }

  if cell.level == depth { return :leaf(:undecided) }

  var children = [Node.leaf(:excluded); 8]
  if depth - cell.level >= parallel_levels {
    children.parallel_each((octant, edit child) => {
      invariant every done in 0..octant {
        is_built(children[done], undecided, spare, extent, cell.child(done), depth)
      }

      child = build(undecided, spare, extent, cell.child(octant), depth)
    })
  } else {
    for octant, edit child in children {
      invariant every done in 0..octant {
        is_built(children[done], undecided, spare, extent, cell.child(done), depth)
      }

      child = build(undecided, spare, extent, cell.child(octant), depth)
    }
  }

  proof children_make_it_sound(children, cell, sights, forgiven, extent)
  proof children_make_it_sure(children, cell, sights, forgiven, extent)
  proof children_leave_the_same(children, cell, sights, forgiven, extent, depth)
  joined(children)
}

// Eight children that were all settled the same way become one cube.
fn joined(take children: [Node; 8]) -> Node {
  claim is_join_of(result, old children)

  if children.all(child => child is :leaf(:excluded)) { return :leaf(:excluded) }
  if children.all(child => child is :leaf(:certain)) { return :leaf(:certain) }
  :split(children)
}

// Returns how many smallest cubes are in this state, if the smallest are `levels` below this node.
internal fn Node.count(self, state: State, levels: Level) -> Int {
  claim result == @tally(state, levels)

  match self {
    :leaf(found) => if found == state { 1 << (3 * levels) } else { 0 }
    :split(children) => children.sum(child => child.count(state, levels - 1))
  }
}

// Returns which of its parent's slices a child starts at, if the child has `levels` below it.
internal fn first_slice(octant: Octant, axis: AxisIndex, levels: Level) -> Int {
  if (octant >> axis) % 2 == 1 { 1 << levels } else { 0 }
}

// Returns the state of the leaf that holds a point of `cell`, which is this node's cube.
internal fn Node.state_at(self, cell: Cell, point: Corner) -> State {
  claim every exact: Point {
    if point.is_ceiling_of(exact) { result == @state_of(cell, exact) }
  }

  match self {
    :leaf(state) => state
    :split(children) => {
      octant = cell.octant_of(point)
      children[octant].state_at(cell.child(octant), point)
    }
  }
}

// Returns a child. A node that isn't split stands for each of its cube's children too.
internal fn Node.part(self, octant: Octant) -> read Node {
  match self {
    :leaf(_) => self
    :split(children) => children[octant]
  }
}

// A cube that isn't split or excluded.
internal data Leaf { cell: Cell, state: State }

// The leaves under this node, whose cube is `cell`.
internal spec fn Node.leaves(self, cell: Cell) -> [Leaf] {
  decreases (max_depth - cell.level, 9)

  match self {
    :leaf(state) => if state is :excluded { [] } else { [Leaf { cell, state }] }
    :split(children) => leaves_from(children, cell, 0)
  }
}

// The leaves under the children from the octant `first` on.
spec fn leaves_from(children: [Node; 8], cell: Cell, first: Int) -> [Leaf] {
  decreases (max_depth - cell.level, max(8 - first, 0))

  if cell.level == max_depth or not (0 <= first < 8) { return [] }
  children[first].leaves(cell.child(first)) + leaves_from(children, cell, first + 1)
}

// A node, with its cube.
internal data Subtree { node: read Node, cell: Cell }

// Goes through a tree's leaves. It's an iterator because a proof can't follow a closure into a
// recursion.
internal type Walk { pending: List<Subtree> }

internal fn Node.walk(self) -> Walk {
  claim result.remaining() == @leaves(root)

  Walk { pending: [Subtree { node: self, cell: root }] }
}

internal spec fn Walk.remaining(self) -> [Leaf] { leaves_under(@pending) }

pub Walk is Iterator {
  fn next(edit self) -> Leaf? {
    claim if result is some(leaf) {
      (old self).remaining() == [leaf] + @remaining()
    } else {
      (old self).remaining().size == 0 and @remaining().size == 0
    }

    while @pending.pop() is some(subtree) {
      invariant @remaining() == (old self).remaining()

      match subtree.node {
        :leaf(:excluded) => {}
        :leaf(state) => return Leaf { cell: subtree.cell, state }
        :split(children) => {
          spec before = @remaining()
          for octant in reverse 0..8 {
            invariant @remaining() == leaves_from(children, subtree.cell, octant) + before

            @pending.push(Subtree { node: children[octant], cell: subtree.cell.child(octant) })
          }
        }
      }
    }

    none
  }
}
