// The deviation is measured both ways, and kept within the error limit.
import /reducer { Reduction }
import /tests/audit
import /tests/flakes { Flake }
import /tests/reductions { Limit, reduce_within }
import /tests/shapes { Shape }

test "a reduction stops early at the error limit, and a looser one goes further" {
  scan = Shape.hills.mesh(16)
  (tight, loose) = (reduce_within(scan, 0.004), reduce_within(scan, 0.02))
  expect tight.stop == :error_limit and loose.stop == :error_limit
  expect 0.003 < tight.deviation <= 0.004 and 0.015 < loose.deviation <= 0.02
  expect loose.model.mesh.triangles.size < tight.model.mesh.triangles.size
}

test "the error limit is named even when it only holds back a rim" {
  var scan = shapes.flat_plate(2)
  scan.vertices[1].y = -0.0005
  expect reduce_within(scan, 0.0004).stop == :error_limit
  expect reduce_within(scan, 0.0006).stop == :no_safe_collapse
}

test "a seam that moves within a flat surface counts toward the error limit" {
  var scan = shapes.with_island(shapes.flat_plate(8), p => p.x >= 0.5)
  middle = u32(4 * 9 + 4)
  scan.vertices[middle].x += 0.0005
  expect reduce_within(scan, 0.0004).model.source_vertices.has(middle)

  Reduction { model, deviation, .. } = reduce_within(scan, 0.0006)
  expect not model.source_vertices.has(middle) and deviation.is_near(0.0005, 1e-7)
}

test "a saddle isn't flattened just because its middle vertex would stay on the surface" {
  var scan = shapes.flat_plate(2)
  for vertex in [0, 5, 7] { scan.vertices[vertex].z = 0.01 }
  for vertex in [1, 3, 8] { scan.vertices[vertex].z = -0.01 }
  expect reduce_within(scan, 0.001).model.source_vertices.has(4)
}

test "a thin piece never grows far past the deviation, as it would over a hole or a notch" (
  flake: Flake,
  seed: u32,
  limit: Limit,
) {
  scan = flake.mesh(seed)
  Reduction { model, deviation, .. } = reduce_within(scan, limit.max_error)
  audit.expect_near_scan(scan, model.mesh, deviation)
  expect audit.stray(scan, model.mesh) <= 3.0 * deviation + 1e-9
}
