import ./cells { root }
import ./grids { Grid }
import ./projections { Projection }
import ./scenes { unit_box }

fn erased(u: [F64; 4], v: [F64; 4]) -> Text {
  grid = Grid.over(unit_box) else panic("it has volume")
  camera = Camera.new(Projection.from_rows([u, v, [0.0, 0.0, 0.0, 1.0]]), grid)
  var mask = Mask.filled_by(8, 6, (_, _) => true)
  Shadow.new(camera, root, mask)
    .erase_from(edit mask, Rect { left: 0, top: 0, right: 7, bottom: 5 })
  mask.text()
}

test "a cube seen from a corner erases a hexagon" {
  expect erased([2.0, 0.0, 3.0, 1.25], [0.0, 1.0, 3.0, 0.5]) == """
    #...####
    #....###
    #.....##
    ##.....#
    ###....#
    ########
    """
}

test "a shadow may be a thin line that leaves the frame" {
  expect erased([20.0, 0.0, 0.0, -6.5], [10.0, 0.0, 0.0, -2.0]) == """
    ########
    ..######
    #...####
    ###...##
    #####...
    #######.
    """
}

test "a shadow beside the frame erases nothing" {
  expect not erased([1.0, 0.0, 0.0, each(-1.5, 8.5)], [0.0, 6.0, 0.0, 0.0]).has('.')
}
