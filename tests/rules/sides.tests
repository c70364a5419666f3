// No face is flipped, and no surface goes through itself or another.
import random
import /src/mesh { Mesh }
import /tests/audit
import /tests/crossings
import /tests/reductions { reduce_to, reduce_within }
import /tests/shapes

fn expect_rough_relief_faces_up(seed: u32) {
  // With no texture, nothing but the shape can show that a triangle has tipped over.
  var rng = random.new(seed), scan = Mesh { ..shapes.flat_plate(32), uvs: [] }
  for edit vertex in scan.vertices { vertex.z = F32(rng.float() / 20.0) }

  model = reduce_to(scan, 400).model
  audit.expect_no_flips(scan, model)

  lighter = model.mesh
  expect lighter.triangles.size <= 400
  for triangle in lighter.triangles {
    [a, b, c] =
      triangle.vertices[..].map(vertex => lighter.vertices[vertex]) else panic("3 corners")
    expect (b.x - a.x) * (c.y - a.y) > (b.y - a.y) * (c.x - a.x)
  }
}

test "no triangle of a rough relief ends up facing its back" {
  expect_rough_relief_faces_up(u32(each(0..8)))
}

test "a thin wall that's blocked by its other side has no safe collapse, whatever the limit" {
  // The tent's top can only go down, where a loose triangle stands.
  (tent, pin) = (shapes.tent(0.1), shapes.pin_in_tent(-1.0, 0.01))
  expect reduce_within(tent, 0.09).stop == :error_limit

  reduction = reduce_within(shapes.together(tent, pin), each(0.09, F64.infinity()))
  expect reduction.stop == :no_safe_collapse and reduction.model.source_vertices.has(4)
}

test "a wall that would jump over a small piece has no safe collapse, whatever the limit" {
  (tent, chip) = (shapes.tent(0.1), shapes.pin_in_tent(0.01, 0.02))
  reduction = reduce_within(shapes.together(tent, chip), each(0.09, F64.infinity()))
  expect reduction.stop == :no_safe_collapse and reduction.model.source_vertices.has(4)
}

test "a triangle with no area is in no collapse's way" {
  line = shapes.bare([(0.4, 0.25, -1.0), (0.4, 0.25, -0.5), (0.4, 0.25, 0.01)], [[0, 1, 2]])
  model = reduce_to(shapes.together(shapes.tent(0.1), line), 0).model
  expect not model.source_vertices.has(4)
  expect model.mesh.triangles.size == 3 and model.source_triangles.has(8)
}

test "no collapse leaves two of its own triangles folded flat on each other" {
  points = [
    (0.0, 0.0, 0.0),
    (2.0, -3.0, 0.0),
    (-4.0, 2.0, -1.0),
    (1.0, 4.0, 0.0),
    (4.0, -1.0, 0.0),
    (0.0, -4.0, 0.0),
    (-3.0, 4.0, 0.0),
  ]

  scan = shapes.bare(points, [[0, 1, 2], [0, 2, 3], [0, 3, 4], [0, 4, 5], [0, 5, 6], [0, 6, 1]])
  reduction = reduce_to(scan, 0)
  expect reduction.stop == :no_safe_collapse and reduction.model.mesh.triangles.size == 6
}

test "a surface that's in the scan twice still gets light, whichever way its double faces" {
  double = each(shapes.ball(8), shapes.turned_over(shapes.ball(8)))
  expect reduce_to(shapes.together(shapes.ball(8), double), 200).stop == :reached_target
}

test "two sheets that overlap on one slope are reduced as if each were alone" {
  scan = shapes.together(slope(8, 0.0), slope(7, 0.3))
  expect crossings.count(scan) > 0  // Only rounding has taken them out of one plane.
  expect reduce_to(scan, 0).model.mesh.triangles.size == 4
}

fn slope(n: Int, shift: F64) -> Mesh {
  plate = shapes.flat_plate(n)
  vertices = plate.vertices.map(p => {
    (x, y) = (F64(p.x) + shift, F64(p.y) + shift)
    shapes.point(x, y, 10.0 + 0.3 * x + 0.7 * y)
  })

  Mesh { ..plate, vertices }
}
