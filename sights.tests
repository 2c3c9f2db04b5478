import ./cells { root }
import ./projections { Projection }
import ./scenes { unit_camera }

fn judge_unit_cube(rows: [[F64; 4]; 3], drawing: Str) -> State {
  camera = unit_camera(Projection.from_rows(rows))
  Sight { camera, mask: Mask.parse(drawing) }.judge(root)
}

// The cube falls on row 0, from `left` to `left + 1`.
fn judge_at(left: F64, drawing: Str) -> State {
  judge_unit_cube([[1.0, 0.0, 0.0, left], [0.0, 0.5, 0.0, 0.25], [0.0, 0.0, 0.0, 1.0]], drawing)
}

test judge_at {
  0.5, "..##"  => :excluded
  1.5, "..##"  => :undecided
  2.5, "..##"  => :certain
  // It touches the outline.
  1.0, "..##"  => :undecided
  // It's partly outside the frame.
  -0.5, "..##" => :undecided
  3.5, "...."  => :undecided
  3.5, "..##"  => :certain
  // It's wholly outside.
  -1.5, "...." => :certain
  4.5, "...."  => :certain
}

test "what's behind the camera isn't mirrored into the picture" {
  in_front = [[1.0, 0.0, 0.0, 1.0], [0.0, 1.0, 0.0, 1.0], [0.0, 0.0, 1.0, 5.0]]
  behind = [[-1.0, 0.0, 0.0, -1.0], [0.0, -1.0, 0.0, -1.0], [0.0, 0.0, -1.0, -5.0]]
  expect judge_unit_cube(in_front, ".") == :excluded
  expect judge_unit_cube(behind, ".") == :certain
}

test "a cube around the camera is undecided" {
  rows = [[1.0, 0.0, 0.0, -0.5], [0.0, 1.0, 0.0, -0.5], [0.0, 0.0, 1.0, -0.5]]
  expect judge_unit_cube(rows, ".") == :undecided
}
