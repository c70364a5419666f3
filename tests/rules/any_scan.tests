// The rules hold together, however damaged or odd a scan is.
import vectors { vec3 }
import /reducer { Goal, Reduction }
import /src/mesh { Mesh, Point, Uv }
import /tests/connections
import /tests/crossings
import /tests/formats { Format }
import /tests/reductions { Limit, expect_every_rule, reduce_paint_within, reduce_within }
import /tests/shapes { Shape }
import /tests/textures { Layout }

test "every rule holds, even for a damaged scan" (
  shape: Shape,
  seed: u32,
  target: u8,
  limit: Limit,
) {
  goal = Goal { target_triangles: target % 128, max_error: limit.max_error }
  expect_every_rule(shapes.damaged(shape.mesh(8), seed), goal)
}

test "every rule holds with any texture and paint limit" (
  shape: Shape,
  layout: Layout,
  seed: u32,
  limit: Limit,
  paint_limit: Limit,
) {
  goal = Goal {
    target_triangles: 0,
    max_error: limit.max_error,
    max_paint_shift: paint_limit.max_error,
  }

  expect_every_rule(shapes.damaged(layout.on(shape.mesh(8), seed), seed), goal)
}

test "every rule holds for a damaged scan whose copies are merged" (
  shape: Shape,
  layout: Layout,
  format: Format,
  seed: u32,
  limit: Limit,
  paint_limit: Limit,
) {
  goal = Goal {
    target_triangles: 0,
    max_error: limit.max_error,
    max_paint_shift: paint_limit.max_error,
    merge_copies: true,
  }

  expect_every_rule(format.of(shapes.damaged(layout.on(shape.mesh(6), seed), seed), seed), goal)
}

test "the scan's units make no difference, however large or small" {
  (scan, scale) = (Shape.hills.mesh(12), F32(2.0).powi(each(-100, 120)))
  scaled = Mesh {
    ..scan,
    vertices: scan.vertices.map(p => Point { x: p.x * scale, y: p.y * scale, z: p.z * scale }),
  }

  (plain, other) = (reduce_within(scan, 0.01), reduce_within(scaled, 0.01 * F64(scale)))
  expect other.model.mesh.triangles == plain.model.mesh.triangles
  expect other.deviation == plain.deviation * F64(scale)
  expect other.paint_shift == plain.paint_shift * F64(scale)
}

test "wherever the vertices are, the deviation is finite and the connections are kept" (
  shape: Shape,
  moves: List<(u8, Point)>,
  limit: Limit,
) {
  var scan = shape.mesh(5)
  for (vertex, point) in moves {
    if point.vector().is_finite() { scan.vertices[vertex % scan.vertices.size] = point }
  }

  reduction = reduce_within(scan, limit.max_error)
  expect reduction.deviation.is_finite()
  expect connections.of(reduction.model.mesh) == connections.of(scan)
}

test "wherever the uvs are, the paint shift is within its limit" (
  shape: Shape,
  moves: List<(u8, Uv)>,
  limit: Limit,
) {
  var scan = shape.mesh(5)
  for (index, uv) in moves {
    if uv.vector().is_finite() { scan.uvs[index % scan.uvs.size] = uv }
  }

  reduction = reduce_paint_within(scan, limit.max_error, max_error: F64.infinity())
  expect 0.0 <= reduction.paint_shift <= limit.max_error
}

test "a scanner's spikes stay as they are, and the rest is reduced without crossing them" {
  var scan = shapes.moved(Mesh { ..shapes.flat_plate(40), uvs: [] }, p => {
    height = 500.0 + 10.0 * (20.0 * p.x).sin() * (15.0 * p.y).sin()
    vec3(200.0 * p.x - 100.0, 200.0 * p.y - 100.0, height)
  })

  dropout = shapes.point(0.0, 0.0, 0.0)
  for row in 5..40 by 10 {
    for column in 5..40 by 10 { scan.vertices[row * 41 + column] = dropout }
  }

  Reduction { model, stop, .. } = reduce_within(scan, 1.0)
  expect stop == :error_limit and model.mesh.triangles.size < 1000
  expect crossings.count(model.mesh) == 0
  expect triangles_at(dropout, scan).size == 96
  expect triangles_at(dropout, model.mesh) == triangles_at(dropout, scan)
}

// The corners of each triangle that has one at a place.
fn triangles_at(place: Point, mesh: Mesh) -> List<List<Point>> {
  mesh.triangles
    .map(triangle => triangle.vertices[..].map(vertex => mesh.vertices[vertex]))
    .filter(corners => corners.has(place))
}
