// Flat areas give up their triangles before carved detail does.
import random
import /src/mesh { Mesh, Uv }
import /tests/audit
import /tests/reductions { reduce_to, reduce_within }
import /tests/shapes { Shape }

test "flat areas give up their triangles before carved detail does" {
  // The carving is in the middle of a slope, and every one of its vertices is needed.
  is_carved = shapes.flat_plate(32).vertices.map(p => 0.4 < p.x < 0.6 and 0.4 < p.y < 0.6)
  var scan = shapes.plate(32, (x, y) => x / 2.0 + y / 4.0)
  for i, carved in is_carved {
    if carved { scan.vertices[i].z -= 0.001 + 0.001 * F32(i * i).sin().abs() }
  }

  kept = reduce_to(scan, 200).model.source_vertices
  expect kept.count(vertex => is_carved[vertex]) == is_carved.count(carved => carved)
}

test "a flat area goes before carving whatever shape its triangles and their uvs have" (seed: u32) {
  // The cells are up to 500 times as long as they're wide, and in the texture up to 1,000 times
  // more or less than that.
  var rng = random.new(seed)
  var flat = shapes.ruled_plate(F64(500.0).pow(rng.float()).to_int_clamped(1, 500) * 2, 2)
  stretch = F32(F64(1000.0).pow(2.0 * rng.float() - 1.0))
  for edit uv in flat.uvs {
    uv = Uv { u: uv.u / max(stretch, 1.0), v: uv.v * min(stretch, 1.0) }
  }

  carved = shapes.shifted(Shape.hills.mesh(4), 2.0, 0.0, 0.0)
  reduction = reduce_to(shapes.together(carved, flat), u64(carved.triangles.size + 8))
  expect reduction.stop == :reached_target
  expect reduction.model.source_triangles.count(source => source < carved.triangles.size)
    == carved.triangles.size
}

test "on a flat area, the shortest edge goes first" {
  // This vertex is moved most of the way to the next one in its row.
  vertex = each(u32(6), 12, 17)
  var scan = shapes.flat_plate(4)
  scan.vertices[vertex].x += 0.2

  kept = reduce_to(scan, 31).model.source_vertices
  expect kept.size == 24 and kept.has(vertex) != kept.has(vertex + 1)
}

test "a flat plate ends as its four corners, and never strays" {
  reduction = reduce_within(shapes.flat_plate(each(7, 16)), each(0.0, F64.infinity()))
  expect reduction.model.mesh.triangles.size == 2
  expect reduction.stop == :no_safe_collapse and reduction.deviation == 0.0
}

test "a flat plate that was scanned in slivers ends as two triangles" {
  scan = Mesh { ..shapes.ruled_plate(400, 4), uvs: [] }
  expect reduce_to(scan, 0).model.mesh.triangles.size == 2
}

test "a flat plate whose texture is long and narrow, like a frieze's, ends as two triangles" {
  var scan = shapes.flat_plate(16)
  for edit uv in scan.uvs { uv.v /= 100.0 }
  expect reduce_to(scan, 0).model.mesh.triangles.size == 2
}

test "a flat side that the texture's photograph saw edge on is reduced" {
  // Only the scanner's noise gives its triangles any area in the texture.
  var rng = random.new(1), scan = shapes.flat_plate(32)
  for edit uv in scan.uvs { uv.v = F32(rng.float() / 10_000.0) }

  reduction = reduce_to(scan, 100)
  expect reduction.stop == :reached_target
  audit.expect_no_flips(scan, reduction.model)
}

test "a cap with thousands of triangles at one vertex is reduced, and loses that vertex too" {
  model = reduce_to(shapes.cap(4000), 0).model
  expect model.mesh.triangles.size < 128 and not model.source_vertices.has(4000)
}

test "a block keeps its sharp edges, and ends as its eight corners" {
  reduction = reduce_within(shapes.cube(6), 0.0)
  expect reduction.model.mesh.vertices.size == 8 and reduction.model.mesh.triangles.size == 12
  expect reduction.deviation == 0.0
}
