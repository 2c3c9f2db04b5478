part of profiles

// Says whether these counts are those from before, and the node's in its slices `from..to`.
spec fn Counts.has_gained(
  self,
  before: Counts,
  node: Node,
  levels: Level,
  axis: AxisIndex,
  from: Int,
  to: Int,
) -> Bool {
  @certain == before.certain + node.tally_slices(:certain, levels, axis, from, to)
    and @undecided == before.undecided + node.tally_slices(:undecided, levels, axis, from, to)
}

// Says whether each run has gained what the first `count` children have in it.
spec fn have_gained(
  runs: [Counts],
  before: [Counts],
  children: [Node; 8],
  count: Int,
  levels: Level,
  axis: AxisIndex,
  first: Int,
  edges: [Int],
) -> Bool {
  runs.size == before.size and runs.size < edges.size and every at, run in runs {
    (from, to) = (edges[at] - first, edges[at + 1] - first)
    run.certain
        == before[at].certain + slices_under(children, count, :certain, levels, axis, from, to)
      and run.undecided
        == before[at].undecided + slices_under(children, count, :undecided, levels, axis, from, to)
  }
}

// What the first `count` children have in their parent's slices `from..to`.
spec fn slices_under(
  children: [Node; 8],
  count: Int,
  state: State,
  levels: Level,
  axis: AxisIndex,
  from: Int,
  to: Int,
) -> Int {
  decreases count

  if not (0 < count <= 8) { return 0 }
  first = first_slice(count - 1, axis, levels)
  slices_under(children, count - 1, state, levels, axis, from, to)
    + children[count - 1].tally_slices(state, levels, axis, from - first, to - first)
}
