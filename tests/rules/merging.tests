// With `merge_copies`, a scan is reduced as if it had come whole, and objects stay separate.
import random
import /reducer { Goal, Reduction, reduce }
import /src/mesh { Mesh, Triangle }
import /src/model { Model }
import /tests/connections
import /tests/formats { Format }
import /tests/reductions { Limit, expect_every_rule, no_limits, reduce_merged, reduce_to }
import /tests/shapes { Shape }
import /tests/textures { Layout }

// Vertex 0 is a copy that no triangle uses.
fn square_in_halves() -> Mesh {
  first = [(0.0, 0.0, 0.0), (0.0, 0.0, 0.0), (1.0, 0.0, 0.0), (1.0, 1.0, 0.0)]
  second = [(-0.0, 0.0, 0.0), (1.0, 1.0, 0.0), (0.0, 1.0, 0.0)]
  shapes.bare(first[..] + second[..], [[1, 2, 3], [4, 5, 6]])
}

test "copies are only merged if that's asked for, and then even in a scan that's light enough" {
  Reduction { model, stop, .. } = reduce_merged(square_in_halves(), 2)
  expect stop == :reached_target and model.source_triangles == [0, 1]
  expect model.source_vertices == [1, 2, 3, 6]
  expect model.mesh.triangles.map(triangle => triangle.vertices) == [[0, 1, 2], [0, 2, 3]]
  expect reduce_to(square_in_halves(), 2).model.mesh.vertices.size == 6
}

// Each letter is a corner, and each three are a loose triangle.
fn lettered(corners: Str) -> Mesh {
  places = [
    (0.0, 0.0, 0.0),
    (1.0, 0.0, 0.0),
    (0.0, 1.0, 0.0),
    (0.0, -1.0, 0.0),
    (0.0, 0.0, 1.0),
    (0.0, 0.0, -1.0),
  ]

  triangles = List.filled_by(corners.size / 3, i => [u32(3 * i), u32(3 * i + 1), u32(3 * i + 2)])
  shapes.bare(corners.bytes.map(letter => places[letter - 'A']), triangles)
}

fn merged_sources(corners: Str) -> List<u32> {
  reduce_merged(lettered(corners), 4).model.source_vertices
}

test "open edges are only joined if they run opposite ways, and as many run each way" {
  expect merged_sources("ABCBAD") == [0, 1, 2, 5]
  expect merged_sources("ABCABD").size == 6
  expect merged_sources("ABCBADABE").size == 9
}

test "an edge whose two ends are at one position is never joined" {
  expect merged_sources("AABAAC") == [0, 2, 3, 5]
}

test "edges that match are paired in the order of their triangles" {
  model = reduce_merged(lettered("ABCABDBAEBAF"), 4).model
  corners = model.mesh.triangles.flat_map(triangle => copy triangle.vertices[..])
  expect model.mesh.vertices.size == 8
  expect corners.map(vertex => model.source_vertices[vertex])
    == [0, 1, 2, 3, 4, 5, 1, 0, 8, 4, 3, 11]
}

test "vertices that are only near each other aren't merged" {
  var scan = square_in_halves()
  for edit vertex in scan.vertices[4..] { vertex.z = 0.000001 }
  expect each(reduce_merged(scan, 2), reduce_to(scan, 2)).model.mesh.vertices.size == 6
}

test "a scan that's to be merged is rejected by its own indexes, even for an unused vertex" {
  vertex = each(0, 5)
  var scan = square_in_halves()
  scan.triangles[1].vertices[2] = 7
  expect reduce_merged(scan, 2) fails :vertex_missing(1)
  scan.vertices[vertex].x = F32.nan()
  expect reduce_merged(scan, 2) fails :vertex_not_finite(vertex)
}

test "a cancel at the first report still gives a model whose copies are merged" {
  whole = shapes.torus(6)
  goal = Goal { ..no_limits, merge_copies: true }
  reduction = reduce(each(Format.all).of(whole), goal, _ => :cancel)
  expect reduction.stop == :canceled
  expect reduction.model.mesh == reduce(whole, no_limits, _ => :cancel).model.mesh
}

test "a scan that was taken apart is reduced exactly as if it had come whole" (
  shape: Shape,
  layout: Layout,
  format: Format,
  seed: u32,
  limit: Limit,
) {
  // The order of vertices settles ties, so the whole scan has them in that of their first copies.
  scan = format.of(layout.on(shape.mesh(6), seed), seed)
  whole = formats.without_unused(formats.merged_by_hand(scan))
  goal = Goal { target_triangles: seed % 32, max_error: 0.05, max_paint_shift: limit.max_error }
  expected = reduce(whole, goal, _ => :proceed)
  found = reduce(scan, Goal { ..goal, merge_copies: true }, _ => :proceed)
  source_vertices = found.model.source_vertices
  expect found == Reduction { ..expected, model: Model { ..expected.model, source_vertices } }
  expect connections.of(found.model.mesh) == connections.of(layout.on(shape.mesh(6), seed))
}

test "copies with different uvs make a seam, which is simplified like any other" {
  scan = each(Format.all).of(shapes.with_island(shapes.flat_plate(8), p => p.x >= 0.5))
  lighter = reduce_merged(scan).model.mesh
  expect lighter.triangles.size == 4 and lighter.vertices.size == 6 and lighter.uvs.size == 8
  for triangle in lighter.triangles {
    expect triangle.uvs[..].count(uv => lighter.uvs[uv].u >= 2.0) is 0 | 3
  }
}

test "blocks that touch each end as their own eight corners" {
  // They touch at a corner, along an edge or all over a side.
  (y, z) = each((F32(4.0), F32(4.0)), (4.0, 0.0), (0.0, 0.0))
  scan = Format.loose.of(shapes.together(shapes.cube(4), shapes.shifted(shapes.cube(4), 4.0, y, z)))
  goal = Goal { target_triangles: 0, max_error: 0.01, merge_copies: true }
  lighter = reduce(scan, goal, _ => :proceed).model.mesh
  expect lighter.triangles.size == 24 and lighter.vertices.size == 16
  expect_every_rule(scan, Goal { ..no_limits, merge_copies: true })
}

test "an edge that a fin keeps from being joined stays put, though its ends are merged around it" {
  var whole = shapes.flat_plate(8)
  whole.vertices.push(shapes.point(0.5, 0.5, 1.0))
  whole.triangles.push(Triangle { vertices: [40, 41, 81], uvs: [40, 41, 40] })
  lighter = reduce_merged(Format.loose.of(whole)).model.mesh
  expect lighter.triangles.size < 64
  for end in [40, 41] {
    expect lighter.vertices.count(p => p == whole.vertices[end]) == 2
  }
}

test "closed objects that are listed one after another stay separate and closed" (seed: u32) {
  // They're on a coarse grid, so most touch, and some overlap or are in the same place.
  var rng = random.new(seed), whole = shapes.bare([], []), scan = shapes.bare([], [])
  for _ in 0..2 + rng.below(4) {
    shape = if rng.below(4) == 0 { shapes.ball(2) } else { shapes.cube(1 + rng.below(2)) }
    object = shapes.shifted(shape, F32(rng.below(3)), F32(rng.below(3)), F32(rng.below(3)))
    whole = shapes.together(whole, object)
    scan = shapes.together(scan, Format.all[rng.below(3)].of(object, seed))
  }

  expect connections.of(reduce_merged(scan).model.mesh) == connections.of(whole)
  expect connections.of(reduce_to(whole, 0).model.mesh) == connections.of(whole)
}

test "a triangle with two copies of one vertex is kept as a flaw, and the rest is reduced" {
  var whole = shapes.flat_plate(8)
  whole.triangles.push(Triangle { vertices: each([40, 40, 41], [40, 40, 40]), uvs: [40, 40, 40] })
  model = reduce_merged(Format.loose.of(whole)).model
  expect model.source_triangles.has(128) and model.mesh.triangles.size < 64
}
