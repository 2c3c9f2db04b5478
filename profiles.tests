// Two levels deep: a certain cube in the lowest corner, and an undecided one in the highest.
fn two_corners() -> Node {
  var high = [Node.leaf(:excluded); 8], children = [Node.leaf(:excluded); 8]
  high[7] = :leaf(:undecided)
  children[0] = :leaf(:certain)
  children[7] = :split(high)
  :split(children)
}

test "a profile has the cubes below each edge, in whatever order they were wanted" {
  profile = Profile.new(two_corners(), 2, each(0..3), [4, 1, 3, 1, 5])
  expect [0, 1, 3, 4, 5].map(edge => {
    Counts { certain, undecided } = profile.below(edge)
    (certain, undecided)
  }) == [(0, 0), (4, 0), (8, 0), (8, 1), (8, 1)]
}

test "cubes above the highest edge aren't counted" {
  expect Profile.new(two_corners(), 2, 0, [1]).below(1) == Counts { certain: 4 }
  expect Profile.new(two_corners(), 2, 0, []).below(0) == Counts {}
}
