// Counts a carving's cubes below many places along an axis, in one pass. The top of layers.stet
// says what slices, edges and runs are.

part proofs/profiles

import ./cells { AxisIndex, Level, State }
import ./octree { Node, first_slice }

// Smallest cubes, by their state.
internal data Counts { certain: Int = 0, undecided: Int = 0 }

// Says whether these are the tree's cubes below an edge.
internal spec fn Counts.are_below(
  self,
  edge: Int,
  tree: Node,
  depth: Level,
  axis: AxisIndex,
) -> Bool {
  @certain == tree.tally_slices(:certain, depth, axis, 0, edge)
    and @undecided == tree.tally_slices(:undecided, depth, axis, 0, edge)
}

// Some edges, lowest first, and the cubes below each.
internal type Profile { edges: List<Int>, totals: List<Counts> }
  claim @edges.is_sorted() and @totals.size == @edges.size

internal spec fn Profile.has(self, edge: Int) -> Bool { @edges.has(edge) }

internal spec fn Profile.is_of(self, tree: Node, depth: Level, axis: AxisIndex) -> Bool {
  every at, total in @totals { total.are_below(@edges[at], tree, depth, axis) }
}

// The edges that are wanted may be in any order, and it costs little to repeat one.
internal fn Profile.new(tree: Node, depth: Level, axis: AxisIndex, wanted: [Int]) -> Profile {
  proved require tree.fits(depth), every edge in wanted { edge >= 0 }

  claim result.is_of(tree, depth, axis) and every edge in wanted { result.has(edge) }

  var edges = [0] + wanted
  edges.sort()
  edges.dedup()
  prove edges.has(0) and every edge in edges { edge >= 0 }

  var runs = List.filled(edges.size - 1, Counts {})
  add(tree, depth, axis, 0, edges, edit runs)

  var totals: List<Counts> = [Counts {}]
  proof octree.slices_add_up(tree, :certain, depth, axis, 0, 0, 0)
  proof octree.slices_add_up(tree, :undecided, depth, axis, 0, 0, 0)
  for at, run in runs {
    proof octree.slices_add_up(tree, :certain, depth, axis, 0, edges[at], edges[at + 1])
    proof octree.slices_add_up(tree, :undecided, depth, axis, 0, edges[at], edges[at + 1])
    Counts { certain, undecided } = totals[at]
    totals.push(Counts { certain: certain + run.certain, undecided: undecided + run.undecided })
  }

  Profile { edges, totals }
}

// Returns the cubes below one of the edges that were wanted.
internal fn Profile.below(self, edge: Int) -> Counts {
  proved require @has(edge)

  claim any at, total in @totals { @edges[at] == edge and total == result }

  @totals[@edges.partition_point(other => other < edge)]
}

// Adds to each run the node's cubes between the edge at its position and the next. The node starts
// at the slice `first`. It's inline because a call for each leaf would take most of the time.
inline fn add(
  node: Node,
  levels: Level,
  axis: AxisIndex,
  first: Int,
  edges: [Int],
  edit runs: [Counts],
) {
  proved require node.fits(levels), edges.is_sorted(), runs.size < edges.size

  claim every at, run in runs {
    run.has_gained((old runs)[at], node, levels, axis, edges[at] - first, edges[at + 1] - first)
  } by {
    (from, to) = (edges[at] - first, edges[at + 1] - first)
    octree.slices_of_a_whole_cube(node, :certain, levels, axis, from, to)
    octree.slices_of_a_whole_cube(node, :undecided, levels, axis, from, to)
  }

  match node {
    :leaf(:excluded) => {}
    :leaf(state) => {
      for at, edit run in runs {
        thickness = max(min(edges[at + 1] - first, 1 << levels) - max(edges[at] - first, 0), 0)
        count = thickness << (2 * levels)
        if state is :certain { run.certain += count } else { run.undecided += count }
      }
    }
    :split(children) => add_children(children, levels - 1, axis, first, edges, edit runs)
  }
}

fn add_children(
  children: [Node; 8],
  levels: Level,
  axis: AxisIndex,
  first: Int,
  edges: [Int],
  edit runs: [Counts],
) {
  proved require every child in children { child.fits(levels) }
  proved require edges.is_sorted(), runs.size < edges.size

  claim have_gained(runs, old runs, children, 8, levels, axis, first, edges)

  // The lower children only reach the runs that start below the middle, and the upper ones only
  // those that end above it.
  middle = first + (1 << levels)
  lower_end = edges[..runs.size].partition_point(edge => edge < middle)
  upper_start = edges[1..runs.size + 1].partition_point(edge => edge <= middle)
  prove every at in lower_end..runs.size { edges[at] >= middle }
  prove every at in 0..upper_start { edges[at + 1] <= middle }
  for octant, child in children {
    invariant have_gained(runs, old runs, children, octant, levels, axis, first, edges)

    spec before = runs
    if first_slice(octant, axis, levels) == 0 {
      add(child, levels, axis, first, edges, edit runs[..lower_end])
    } else {
      add(child, levels, axis, middle, edges[upper_start..], edit runs[upper_start..])
    }

    spec start = first + first_slice(octant, axis, levels)
    prove every at, run in runs {
      run.has_gained(before[at], child, levels, axis, edges[at] - start, edges[at + 1] - start)
    } by {
      (from, to) = (edges[at] - start, edges[at + 1] - start)
      octree.slices_of_a_whole_cube(child, :certain, levels, axis, from, to)
      octree.slices_of_a_whole_cube(child, :undecided, levels, axis, from, to)
    }
  }
}
