part of hulls

// The new views can go anywhere in the list, and the old ones can be in another order.
pub proof fn more_views_never_raise_the_upper_bound(
  few: [View],
  many: [View],
  box: Bounds,
  depth: Int,
) {
  require every view in few {
    any other in many { identical(view, other) }
  }

  claim if Hull.new(few, box, depth) returns before and Hull.new(many, box, depth) returns after {
    after.upper_count <= before.upper_count
  }

  if Hull.new(few, box, depth) returns before and Hull.new(many, box, depth) returns after {
    grid = before.grid
    prove identical(after.grid, grid)
    if sights_of(few, grid) returns of_few and sights_of(many, grid) returns of_many {
      prove every i, view in few { of_many.has(of_few[i]) } by {
        if many.find_where(other => identical(view, other)) is some(j) {
          prove of_many[j] == of_few[i]
        }
      }

      octree.more_sights_leave_less(of_few, of_many, grid.extent, root, depth)
    }
  }
}

// Eight of the finer carving's smallest cubes make one of the coarser's.
pub proof fn another_level_never_raises_the_upper_bound(views: [View], box: Bounds, depth: Level) {
  claim if Hull.new(views, box, depth) returns before
      and Hull.new(views, box, depth + 1) returns after {
    after.upper_count <= 8 * before.upper_count
  }

  if Grid.over(box) is some(grid) and depth < max_depth {
    octree.another_level_leaves_less(sights_of(views, grid), grid.extent, root, depth)
  }
}
