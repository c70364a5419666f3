// What the library takes and rejects. The tests of each rule are in tests/rules/.
import ./src/mesh { Uv }
import ./tests/reductions { reduce_paint_within, reduce_to, reduce_within }
import ./tests/shapes

test "an empty scan gives an empty model" {
  empty = Mesh { vertices: [], uvs: [], triangles: [] }
  expect reduce_to(empty, 0).model.mesh == empty
}

test "vertices and uvs that no triangle uses are left out, however far away they are" {
  plate = shapes.flat_plate(1)
  var scan = copy plate
  scan.vertices.push(shapes.point(0.0, 0.0, 1000.0))
  scan.uvs.push(Uv { u: 9.0, v: 9.0 })
  expect reduce_to(scan, 0) == reduce_to(plate, 0)
  expect reduce_to(scan, 0).model.mesh.uvs.size == 4
}

test "a scan with no meaning is rejected" {
  expect reduce_to(Mesh { ..shapes.torus(4), vertices: [] }, 10) fails :vertex_missing(0)
}

test "an error limit that has no meaning is rejected" {
  expect reduce_within(shapes.torus(4), each(-0.1, F64.nan())) fails :bad_error_limit
}

expect describe(:bad_error_limit) == "the error limit has to be 0 or more"

test "a paint limit that has no meaning is rejected, even without a texture" {
  (scan, bad) = (each(shapes.torus(4), shapes.cube(1)), each(-1.0, F64.nan()))
  expect reduce_paint_within(scan, bad) fails :bad_paint_limit
  expect reduce_paint_within(scan, bad, max_error: bad) fails :bad_error_limit
}

expect describe(:bad_paint_limit) == "the paint limit has to be 0 or more"

test "a limit of -0 is taken as 0" {
  Reduction { model, stop, deviation, paint_shift } =
    reduce_paint_within(shapes.flat_plate(8), -0.0, max_error: -0.0)
  expect model.mesh.triangles.size == 2 and stop == :no_safe_collapse
  expect deviation == 0.0 and paint_shift == 0.0
}

test "a bad limit is named before a bad vertex" {
  var scan = shapes.flat_plate(8)
  scan.vertices[3].x = F32.nan()
  expect reduce_paint_within(scan, -1.0, max_error: -0.0) fails :bad_paint_limit
}
