// Open rims keep their outline, and texture seams never split or smear.
import math { tau }
import random
import vectors { vec3 }
import /src/mesh { Uv }
import /tests/audit
import /tests/connections
import /tests/reductions { reduce_to, reduce_within }
import /tests/shapes { Shape }

test "round rims lose vertices but keep their outline, with no error limit" {
  scan = shapes.vase(128, rings: 2)
  reduction = reduce_to(scan, 0)
  expect reduction.stop == :no_safe_collapse
  expect 32 <= reduction.model.mesh.vertices.count(p => p.z == 0.0) <= 64
  audit.expect_borders_kept(scan, reduction.model.mesh, reduction.deviation)
}

test "a straight seam is simplified on both sides at once, and no triangle spans it" {
  scan = shapes.with_island(shapes.flat_plate(8), p => p.x >= 0.5)
  lighter = reduce_to(scan, 0).model.mesh
  expect lighter.triangles.size == 4 and lighter.vertices.size == 6
  for triangle in lighter.triangles {
    expect triangle.uvs[..].count(uv => lighter.uvs[uv].u >= 2.0) is 0 | 3
  }
}

test "a seam that's straight on the surface keeps a vertex where one side bends in the texture" {
  var scan = shapes.with_island(shapes.flat_plate(8), p => p.x >= 0.5)
  middle = u32(4 * 9 + 4)
  scan.uvs[each(0, 81) + middle].u += 0.01
  expect reduce_to(scan, 0).model.source_vertices.has(middle)
}

test "a seam whose texture wanders loses vertices, but never slips too far" (seed: u32) {
  // The wander grows from nothing to three times the tolerance, so some vertices can always go.
  var rng = random.new(seed), scan = shapes.with_island(shapes.flat_plate(16), p => p.x >= 0.5)
  for edit uv in scan.uvs {
    wander = uv.v * 3.0 / 2048.0
    uv.u += wander * F32(rng.float())
    uv.v += wander * F32(rng.float())
  }

  reduction = reduce_to(scan, 0)
  expect reduction.model.mesh.vertices.count(p => p.x == 0.5) < 17
  audit.expect_borders_kept(scan, reduction.model.mesh, reduction.deviation)
}

test "the shortest seam that there can be isn't closed up" {
  // The triangles above the plate's middle vertex give it a slightly different uv.
  var scan = shapes.flat_plate(4)
  scan.uvs.push(Uv { u: 0.5, v: 0.5001 })
  for edit triangle in scan.triangles[16..] {
    for edit uv in triangle.uvs {
      if uv == 12 { uv = 25 }
    }
  }

  expect connections.of(scan).seam_networks == 1
  expect connections.of(reduce_to(scan, 0).model.mesh) == connections.of(scan)
}

test "a seam that ends inside an island is simplified right up to its end" {
  // It runs from the rim at vertex 10, through 11 and 12, and ends at 13.
  var scan = shapes.flat_plate(4)
  scan.uvs.extend(scan.uvs[10..13].map(uv => Uv { ..uv, v: uv.v + 0.0001 }))
  for edit triangle in scan.triangles[16..] {
    for edit uv in triangle.uvs {
      if 10 <= uv < 13 { uv += 15 }
    }
  }

  model = reduce_to(scan, 0).model
  expect model.source_vertices.sorted() == [0, 4, 10, 13, 20, 24]
  expect connections.of(model.mesh) == connections.of(scan)
}

test "a seam whose vertices were duplicated doesn't crack, and isn't welded" {
  left = Shape.hills.mesh(8)
  right = shapes.shifted(
    shapes.plate(8, (x, y) => 0.1 * (7.0 + 3.0 * x).sin() * (5.0 * y).cos()),
    1.0,
    0.0,
    0.0,
  )
  lighter = reduce_to(shapes.together(left, right), 0).model.mesh
  expect lighter.triangles.size < 128
  expect lighter.vertices.count(p => p.x == 1.0) == 2 * 9
  expect connections.of(lighter).pieces == 2
}

test "a duplicated seam doesn't crack where one half is a mirror image, with -0 for the other's 0" {
  half = Shape.hills.mesh(8)
  mirrored = shapes.turned_over(shapes.moved(half, p => vec3(-p.x, p.y, p.z)))
  lighter = reduce_to(shapes.together(half, mirrored), 0).model.mesh
  expect lighter.triangles.size < 128
  expect lighter.vertices.count(p => p.x == 0.0) == 2 * 9
}

test "a duplicated seam doesn't crack where its sides differ by rounding, as the sines of turns do" {
  // A wavy pipe, whose first and last columns are separate vertices.
  var pipe = shapes.flat_plate(32)
  for edit vertex in pipe.vertices {
    (angle, y) = (tau * F64(vertex.x), F64(vertex.y))
    radius = 0.3 + 0.01 * (9.0 * y).sin() * (1.0 + 0.5 * angle.sin())
    vertex = shapes.point(radius * angle.sin(), y, radius * angle.cos())
  }

  kept = reduce_within(pipe, 0.01).model.source_vertices
  expect kept.size < pipe.vertices.size / 2
  for row in 0..=u32(32) { expect kept.has(row * 33) == kept.has(row * 33 + 32) }
}

test "a scan that's cut in two never cracks along the cut, whatever its size and place" (
  shape: Shape,
  seed: u32,
) {
  var rng = random.new(seed), whole = shape.mesh(12)
  (scale, offset, line) = (F64(10.0).pow(rng.float() * 8.0 - 4.0), rng.float() * 30.0, rng.float())
  for edit vertex in whole.vertices {
    place = (vertex.vector() + vec3(offset, offset, offset)) * scale
    vertex = shapes.point(place.x, place.y, place.z)
  }

  scan = shapes.cut_apart(whole, seed, p => F64(p.y) > (offset + line / 2.0) * scale)
  used = Set.of(scan.triangles.flat_map(triangle => copy triangle.vertices[..]))
  kept = Set.of(reduce_to(scan, 0).model.source_vertices)

  // The two sides only stay together if they're thinned out alike.
  for vertex in 0..u32(whole.vertices.size) {
    twin = vertex + u32(whole.vertices.size)
    if used.has(vertex) and used.has(twin) { expect kept.has(vertex) == kept.has(twin) }
  }
}
