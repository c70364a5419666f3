// The rules hold together, however damaged or odd a scan is.
import /reducer { Goal }
import /src/mesh { Mesh, Point, Uv }
import /tests/connections
import /tests/formats { Format }
import /tests/reductions { Limit, expect_every_rule, reduce_paint_within, reduce_within }
import /tests/shapes { Shape }
import /tests/textures { Layout }

test "every rule holds, even for a damaged scan" (
  shape: Shape,
  seed: u32,
  target: u8,
  limit: Limit,
) {
  goal = Goal { target_triangles: target % 128, max_error: limit.max_error }
  expect_every_rule(shapes.damaged(shape.mesh(8), seed), goal)
}

test "every rule holds with any texture and paint limit" (
  shape: Shape,
  layout: Layout,
  seed: u32,
  limit: Limit,
  paint_limit: Limit,
) {
  goal = Goal {
    target_triangles: 0,
    max_error: limit.max_error,
    max_paint_shift: paint_limit.max_error,
  }

  expect_every_rule(shapes.damaged(layout.on(shape.mesh(8), seed), seed), goal)
}

test "every rule holds for a damaged scan whose copies are merged" (
  shape: Shape,
  layout: Layout,
  format: Format,
  seed: u32,
  limit: Limit,
  paint_limit: Limit,
) {
  goal = Goal {
    target_triangles: 0,
    max_error: limit.max_error,
    max_paint_shift: paint_limit.max_error,
    merge_copies: true,
  }

  expect_every_rule(format.of(shapes.damaged(layout.on(shape.mesh(6), seed), seed), seed), goal)
}

test "the scan's units make no difference, however large or small" {
  (scan, scale) = (Shape.hills.mesh(12), F32(2.0).powi(each(-100, 120)))
  scaled = Mesh {
    ..scan,
    vertices: scan.vertices.map(p => Point { x: p.x * scale, y: p.y * scale, z: p.z * scale }),
  }

  (plain, other) = (reduce_within(scan, 0.01), reduce_within(scaled, 0.01 * F64(scale)))
  expect other.model.mesh.triangles == plain.model.mesh.triangles
  expect other.deviation == plain.deviation * F64(scale)
  expect other.paint_shift == plain.paint_shift * F64(scale)
}

test "wherever the vertices are, the deviation is finite and the connections are kept" (
  shape: Shape,
  moves: List<(u8, Point)>,
  limit: Limit,
) {
  var scan = shape.mesh(5)
  for (vertex, point) in moves {
    if point.vector().is_finite() { scan.vertices[vertex % scan.vertices.size] = point }
  }

  reduction = reduce_within(scan, limit.max_error)
  expect reduction.deviation.is_finite()
  expect connections.of(reduction.model.mesh) == connections.of(scan)
}

test "wherever the uvs are, the paint shift is within its limit" (
  shape: Shape,
  moves: List<(u8, Uv)>,
  limit: Limit,
) {
  var scan = shape.mesh(5)
  for (index, uv) in moves {
    if uv.vector().is_finite() { scan.uvs[index % scan.uvs.size] = uv }
  }

  reduction = reduce_paint_within(scan, limit.max_error, max_error: F64.infinity())
  expect 0.0 <= reduction.paint_shift <= limit.max_error
}
