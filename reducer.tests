import math { tau }
import random
import vectors { vec3 }
import ./src/mesh { Point, Triangle, Uv }
import ./tests/audit
import ./tests/connections
import ./tests/crossings
import ./tests/flakes { Flake }
import ./tests/formats { Format }
import ./tests/shapes { Shape }
import ./tests/shifts
import ./tests/textures { Layout }

fn reduce_to(scan: Mesh, target_triangles: u64) -> Reduction {
  reduce(scan, Goal { target_triangles, max_error: F64.infinity() }, _ => :proceed)
}

test "a reduction stops at the target, or one below it" {
  target = u64(each(150, 151))
  reduction = reduce_to(shapes.torus(16), target)
  expect reduction.stop == :reached_target
  expect reduction.model.mesh.triangles.size == 150
}

test "a scan that's light enough keeps every triangle" {
  reduction = reduce_to(shapes.torus(4), each(32, 1000))
  expect reduction.stop == :reached_target
  expect reduction.model.source_triangles == List.filled_by(32, i => u32(i))
}

test "an empty scan gives an empty model" {
  empty = Mesh { vertices: [], uvs: [], triangles: [] }
  expect reduce_to(empty, 0).model.mesh == empty
}

test "vertices and uvs that no triangle uses are left out, however far away they are" {
  plate = shapes.flat_plate(1)
  var scan = copy plate
  scan.vertices.push(shapes.point(0.0, 0.0, 1000.0))
  scan.uvs.push(Uv { u: 9.0, v: 9.0 })
  expect reduce_to(scan, 0) == reduce_to(plate, 0)
  expect reduce_to(scan, 0).model.mesh.uvs.size == 4
}

test "a reduction says when no collapse is safe" {
  expect reduce_to(shapes.torus(8), 0).stop == :no_safe_collapse
}

test "a scan with no meaning is rejected" {
  expect reduce_to(Mesh { ..shapes.torus(4), vertices: [] }, 10) fails :vertex_missing(0)
}

test "flat areas give up their triangles before carved detail does" {
  // The carving is in the middle of a slope, and every one of its vertices is needed.
  is_carved = shapes.flat_plate(32).vertices.map(p => 0.4 < p.x < 0.6 and 0.4 < p.y < 0.6)
  var scan = shapes.plate(32, (x, y) => x / 2.0 + y / 4.0)
  for i, carved in is_carved {
    if carved { scan.vertices[i].z -= 0.001 + 0.001 * F32(i * i).sin().abs() }
  }

  kept = reduce_to(scan, 200).model.source_vertices
  expect kept.count(vertex => is_carved[vertex]) == is_carved.count(carved => carved)
}

test "a flat area goes before carving whatever shape its triangles and their uvs have" (seed: u32) {
  // The cells are up to 500 times as long as they're wide, and in the texture up to 1,000 times
  // more or less than that.
  var rng = random.new(seed)
  var flat = shapes.ruled_plate(F64(500.0).pow(rng.float()).to_int_clamped(1, 500) * 2, 2)
  stretch = F32(F64(1000.0).pow(2.0 * rng.float() - 1.0))
  for edit uv in flat.uvs {
    uv = Uv { u: uv.u / max(stretch, 1.0), v: uv.v * min(stretch, 1.0) }
  }

  carved = shapes.shifted(Shape.hills.mesh(4), 2.0, 0.0, 0.0)
  reduction = reduce_to(shapes.together(carved, flat), u64(carved.triangles.size + 8))
  expect reduction.stop == :reached_target
  expect reduction.model.source_triangles.count(source => source < carved.triangles.size)
    == carved.triangles.size
}

test "on a flat area, the shortest edge goes first" {
  // This vertex is moved most of the way to the next one in its row.
  vertex = each(u32(6), 12, 17)
  var scan = shapes.flat_plate(4)
  scan.vertices[vertex].x += 0.2

  kept = reduce_to(scan, 31).model.source_vertices
  expect kept.size == 24 and kept.has(vertex) != kept.has(vertex + 1)
}

fn reduce_within(scan: Mesh, max_error: F64) -> Reduction {
  reduce(scan, Goal { target_triangles: 0, max_error }, _ => :proceed)
}

test "an error limit that has no meaning is rejected" {
  expect reduce_within(shapes.torus(4), each(-0.1, F64.nan())) fails :bad_error_limit
}

test "a reduction stops early at the error limit, and a looser one goes further" {
  scan = Shape.hills.mesh(16)
  (tight, loose) = (reduce_within(scan, 0.004), reduce_within(scan, 0.02))
  expect tight.stop == :error_limit and loose.stop == :error_limit
  expect 0.003 < tight.deviation <= 0.004 and 0.015 < loose.deviation <= 0.02
  expect loose.model.mesh.triangles.size < tight.model.mesh.triangles.size
}

test "the error limit is named even when it only holds back a rim" {
  var scan = shapes.flat_plate(2)
  scan.vertices[1].y = -0.0005
  expect reduce_within(scan, 0.0004).stop == :error_limit
  expect reduce_within(scan, 0.0006).stop == :no_safe_collapse
}

test "a saddle isn't flattened just because its middle vertex would stay on the surface" {
  var scan = shapes.flat_plate(2)
  for vertex in [0, 5, 7] { scan.vertices[vertex].z = 0.01 }
  for vertex in [1, 3, 8] { scan.vertices[vertex].z = -0.01 }
  expect reduce_within(scan, 0.001).model.source_vertices.has(4)
}

table Limit | max_error: F64 {
  zero      | 0.0
  tight     | 0.005
  loose     | 0.05
  unlimited | F64.infinity()
}

test "every rule holds, even for a damaged scan" (
  shape: Shape,
  seed: u32,
  target: u8,
  limit: Limit,
) {
  goal = Goal { target_triangles: target % 128, max_error: limit.max_error }
  expect_every_rule(shapes.damaged(shape.mesh(8), seed), goal)
}

test "every rule holds with any texture and paint limit" (
  shape: Shape,
  layout: Layout,
  seed: u32,
  limit: Limit,
  paint_limit: Limit,
) {
  goal = Goal {
    target_triangles: 0,
    max_error: limit.max_error,
    max_paint_shift: paint_limit.max_error,
  }

  expect_every_rule(shapes.damaged(layout.on(shape.mesh(8), seed), seed), goal)
}

fn expect_every_rule(given: Mesh, goal: Goal) {
  max_paint_shift = goal.max_paint_shift else F64.infinity()
  Reduction { model, stop, deviation, paint_shift } = reduce(given, goal, _ => :proceed)
  scan = if goal.merge_copies { formats.merged_by_hand(given) } else { given }
  expect (stop == :reached_target) == (model.mesh.triangles.size <= goal.target_triangles)
  expect stop != :canceled and (stop != :error_limit or goal.max_error.is_finite())
  expect stop != :paint_limit or max_paint_shift.is_finite()
  expect deviation <= goal.max_error and paint_shift <= max_paint_shift
  if scan.uvs.is_empty() {
    expect paint_shift == 0.0
  } else {
    expect shifts.worst(scan, model) <= paint_shift + shifts.rounding
  }

  expect connections.of(model.mesh) == connections.of(scan)
  audit.expect_near(scan, model.mesh, deviation)
  audit.expect_near_scan(scan, model.mesh, deviation)
  audit.expect_borders_kept(scan, model.mesh, deviation)
  audit.expect_no_flips(scan, model)
  audit.expect_scanned_corners(scan, model)
  audit.expect_flaws_and_junctions_kept(scan, model)

  // Damage can leave triangles in one plane to within rounding, and those don't cross.
  expect crossings.count(model.mesh, crossings.real_depth) <= crossings.count(scan)
}

test "a thin piece never grows far past the deviation, as it would over a hole or a notch" (
  flake: Flake,
  seed: u32,
  limit: Limit,
) {
  scan = flake.mesh(seed)
  Reduction { model, deviation, .. } = reduce_within(scan, limit.max_error)
  audit.expect_near_scan(scan, model.mesh, deviation)
  expect audit.stray(scan, model.mesh) <= 3.0 * deviation + 1e-9
}

test "a thin wall that's blocked by its other side has no safe collapse, whatever the limit" {
  // The tent's top can only go down, where a loose triangle stands.
  (tent, pin) = (shapes.tent(0.1), shapes.pin_in_tent(-1.0, 0.01))
  expect reduce_within(tent, 0.09).stop == :error_limit

  reduction = reduce_within(shapes.together(tent, pin), each(0.09, F64.infinity()))
  expect reduction.stop == :no_safe_collapse and reduction.model.source_vertices.has(4)
}

test "a wall that would jump over a small piece has no safe collapse, whatever the limit" {
  (tent, chip) = (shapes.tent(0.1), shapes.pin_in_tent(0.01, 0.02))
  reduction = reduce_within(shapes.together(tent, chip), each(0.09, F64.infinity()))
  expect reduction.stop == :no_safe_collapse and reduction.model.source_vertices.has(4)
}

test "a surface that's in the scan twice still gets light, whichever way its double faces" {
  double = each(shapes.ball(8), shapes.turned_over(shapes.ball(8)))
  expect reduce_to(shapes.together(shapes.ball(8), double), 200).stop == :reached_target
}

test "two sheets that overlap on one slope are reduced as if each were alone" {
  scan = shapes.together(slope(8, 0.0), slope(7, 0.3))
  expect crossings.count(scan) > 0  // Only rounding has taken them out of one plane.
  expect reduce_to(scan, 0).model.mesh.triangles.size == 4
}

fn slope(n: Int, shift: F64) -> Mesh {
  plate = shapes.flat_plate(n)
  vertices = plate.vertices.map(p => {
    (x, y) = (F64(p.x) + shift, F64(p.y) + shift)
    shapes.point(x, y, 10.0 + 0.3 * x + 0.7 * y)
  })

  Mesh { ..plate, vertices }
}

test "a flat plate ends as its four corners, and never strays" {
  reduction = reduce_within(shapes.flat_plate(each(7, 16)), each(0.0, F64.infinity()))
  expect reduction.model.mesh.triangles.size == 2
  expect reduction.stop == :no_safe_collapse and reduction.deviation == 0.0
}

test "a flat plate that was scanned in slivers ends as two triangles" {
  scan = Mesh { ..shapes.ruled_plate(400, 4), uvs: [] }
  expect reduce_to(scan, 0).model.mesh.triangles.size == 2
}

test "a flat plate whose texture is long and narrow, like a frieze's, ends as two triangles" {
  var scan = shapes.flat_plate(16)
  for edit uv in scan.uvs { uv.v /= 100.0 }
  expect reduce_to(scan, 0).model.mesh.triangles.size == 2
}

test "a flat side that the texture's photograph saw edge on is reduced" {
  // Only the scanner's noise gives its triangles any area in the texture.
  var rng = random.new(1), scan = shapes.flat_plate(32)
  for edit uv in scan.uvs { uv.v = F32(rng.float() / 10_000.0) }

  reduction = reduce_to(scan, 100)
  expect reduction.stop == :reached_target
  audit.expect_no_flips(scan, reduction.model)
}

test "a straight seam is simplified on both sides at once, and no triangle spans it" {
  scan = shapes.with_island(shapes.flat_plate(8), p => p.x >= 0.5)
  lighter = reduce_to(scan, 0).model.mesh
  expect lighter.triangles.size == 4 and lighter.vertices.size == 6
  for triangle in lighter.triangles {
    expect triangle.uvs[..].count(uv => lighter.uvs[uv].u >= 2.0) is 0 | 3
  }
}

test "a seam that's straight on the surface keeps a vertex where one side bends in the texture" {
  var scan = shapes.with_island(shapes.flat_plate(8), p => p.x >= 0.5)
  middle = u32(4 * 9 + 4)
  scan.uvs[each(0, 81) + middle].u += 0.01
  expect reduce_to(scan, 0).model.source_vertices.has(middle)
}

test "a seam whose texture wanders loses vertices, but never slips too far" (seed: u32) {
  // The wander grows from nothing to three times the tolerance, so some vertices can always go.
  var rng = random.new(seed), scan = shapes.with_island(shapes.flat_plate(16), p => p.x >= 0.5)
  for edit uv in scan.uvs {
    wander = uv.v * 3.0 / 2048.0
    uv.u += wander * F32(rng.float())
    uv.v += wander * F32(rng.float())
  }

  reduction = reduce_to(scan, 0)
  expect reduction.model.mesh.vertices.count(p => p.x == 0.5) < 17
  audit.expect_borders_kept(scan, reduction.model.mesh, reduction.deviation)
}

test "a seam that moves within a flat surface counts toward the error limit" {
  var scan = shapes.with_island(shapes.flat_plate(8), p => p.x >= 0.5)
  middle = u32(4 * 9 + 4)
  scan.vertices[middle].x += 0.0005
  expect reduce_within(scan, 0.0004).model.source_vertices.has(middle)

  Reduction { model, deviation, .. } = reduce_within(scan, 0.0006)
  expect not model.source_vertices.has(middle) and deviation.is_near(0.0005, 1e-7)
}

test "round rims lose vertices but keep their outline, with no error limit" {
  scan = shapes.vase(128, rings: 2)
  reduction = reduce_to(scan, 0)
  expect reduction.stop == :no_safe_collapse
  expect 32 <= reduction.model.mesh.vertices.count(p => p.z == 0.0) <= 64
  audit.expect_borders_kept(scan, reduction.model.mesh, reduction.deviation)
}

test "a seam whose vertices were duplicated doesn't crack, and isn't welded" {
  left = Shape.hills.mesh(8)
  right = shapes.shifted(
    shapes.plate(8, (x, y) => 0.1 * (7.0 + 3.0 * x).sin() * (5.0 * y).cos()),
    1.0,
    0.0,
    0.0,
  )
  lighter = reduce_to(shapes.together(left, right), 0).model.mesh
  expect lighter.triangles.size < 128
  expect lighter.vertices.count(p => p.x == 1.0) == 2 * 9
  expect connections.of(lighter).pieces == 2
}

test "a duplicated seam doesn't crack where one half is a mirror image, with -0 for the other's 0" {
  half = Shape.hills.mesh(8)
  mirrored = shapes.turned_over(shapes.moved(half, p => vec3(-p.x, p.y, p.z)))
  lighter = reduce_to(shapes.together(half, mirrored), 0).model.mesh
  expect lighter.triangles.size < 128
  expect lighter.vertices.count(p => p.x == 0.0) == 2 * 9
}

test "a duplicated seam doesn't crack where its sides differ by rounding, as the sines of turns do" {
  // A wavy pipe, whose first and last columns are separate vertices.
  var pipe = shapes.flat_plate(32)
  for edit vertex in pipe.vertices {
    (angle, y) = (tau * F64(vertex.x), F64(vertex.y))
    radius = 0.3 + 0.01 * (9.0 * y).sin() * (1.0 + 0.5 * angle.sin())
    vertex = shapes.point(radius * angle.sin(), y, radius * angle.cos())
  }

  kept = reduce_within(pipe, 0.01).model.source_vertices
  expect kept.size < pipe.vertices.size / 2
  for row in 0..=u32(32) { expect kept.has(row * 33) == kept.has(row * 33 + 32) }
}

test "a scan that's cut in two never cracks along the cut, whatever its size and place" (
  shape: Shape,
  seed: u32,
) {
  var rng = random.new(seed), whole = shape.mesh(12)
  (scale, offset, line) = (F64(10.0).pow(rng.float() * 8.0 - 4.0), rng.float() * 30.0, rng.float())
  for edit vertex in whole.vertices {
    place = (vertex.vector() + vec3(offset, offset, offset)) * scale
    vertex = shapes.point(place.x, place.y, place.z)
  }

  scan = shapes.cut_apart(whole, seed, p => F64(p.y) > (offset + line / 2.0) * scale)
  used = Set.of(scan.triangles.flat_map(triangle => copy triangle.vertices[..]))
  kept = Set.of(reduce_to(scan, 0).model.source_vertices)

  // The two sides only stay together if they're thinned out alike.
  for vertex in 0..u32(whole.vertices.size) {
    twin = vertex + u32(whole.vertices.size)
    if used.has(vertex) and used.has(twin) { expect kept.has(vertex) == kept.has(twin) }
  }
}

const no_limits = Goal { target_triangles: 0, max_error: F64.infinity() }

test "progress starts at the whole scan, and only moves forward" {
  var reports = List<Progress>()
  reduction = reduce(shapes.torus(48), no_limits, progress => {
    reports.push(progress)
    :proceed
  })

  expect reports.size >= 3
    and reports[0] == Progress { triangles: 2 * 48 * 48, deviation: 0.0, paint_shift: 0.0 }
  for i in 1..reports.size {
    expect reports[i].triangles <= reports[i - 1].triangles
    expect reports[i - 1].deviation <= reports[i].deviation <= reduction.deviation
    expect reports[i - 1].paint_shift <= reports[i].paint_shift <= reduction.paint_shift
  }
}

test "a report comes about once in a thousand tries, and none if there's nothing to try" {
  var counts = List<Int>()
  _ = reduce(shapes.flat_plate(64), no_limits, progress => {
    counts.push(progress.triangles)
    :proceed
  })

  // On a flat plate nearly every try is a collapse, which removes two triangles or one.
  expect 4 <= counts.size <= 8
  for i in 1..counts.size { expect counts[i - 1] - counts[i] <= 2048 }

  light_enough = Goal { ..no_limits, target_triangles: 32 }
  expect reduce(shapes.torus(4), light_enough, _ => :cancel).stop == :reached_target

  pinned = shapes.together(shapes.flat_plate(1), shapes.flat_plate(1))
  expect reduce(pinned, no_limits, _ => :cancel).stop == :no_safe_collapse
}

test "a cancel stops at once, with the sound model that was last reported" {
  (scan, cancel_at) = (shapes.torus(48), each(1, 2))
  var reports = List<Progress>()
  Reduction { model, stop, deviation, paint_shift } = reduce(scan, no_limits, progress => {
    reports.push(progress)
    if reports.size == cancel_at { :cancel } else { :proceed }
  })

  expect stop == :canceled and reports.size == cancel_at
  expect reports.last() == Progress { triangles: model.mesh.triangles.size, deviation, paint_shift }
  expect connections.of(model.mesh) == connections.of(scan)
  audit.expect_no_flips(scan, model)
}

expect describe(:bad_error_limit) == "the error limit has to be 0 or more"

fn expect_rough_relief_faces_up(seed: u32) {
  // With no texture, nothing but the shape can show that a triangle has tipped over.
  var rng = random.new(seed), scan = Mesh { ..shapes.flat_plate(32), uvs: [] }
  for edit vertex in scan.vertices { vertex.z = F32(rng.float() / 20.0) }

  model = reduce_to(scan, 400).model
  audit.expect_no_flips(scan, model)

  lighter = model.mesh
  expect lighter.triangles.size <= 400
  for triangle in lighter.triangles {
    [a, b, c] =
      triangle.vertices[..].map(vertex => lighter.vertices[vertex]) else panic("3 corners")
    expect (b.x - a.x) * (c.y - a.y) > (b.y - a.y) * (c.x - a.x)
  }
}

test "no triangle of a rough relief ends up facing its back" {
  expect_rough_relief_faces_up(u32(each(0..8)))
}

test "a cap with thousands of triangles at one vertex is reduced, and loses that vertex too" {
  model = reduce_to(shapes.cap(4000), 0).model
  expect model.mesh.triangles.size < 128 and not model.source_vertices.has(4000)
}

test "a block keeps its sharp edges, and ends as its eight corners" {
  reduction = reduce_within(shapes.cube(6), 0.0)
  expect reduction.model.mesh.vertices.size == 8 and reduction.model.mesh.triangles.size == 12
  expect reduction.deviation == 0.0
}

test "the shortest seam that there can be isn't closed up" {
  // The triangles above the plate's middle vertex give it a slightly different uv.
  var scan = shapes.flat_plate(4)
  scan.uvs.push(Uv { u: 0.5, v: 0.5001 })
  for edit triangle in scan.triangles[16..] {
    for edit uv in triangle.uvs {
      if uv == 12 { uv = 25 }
    }
  }

  expect connections.of(scan).seam_networks == 1
  expect connections.of(reduce_to(scan, 0).model.mesh) == connections.of(scan)
}

test "a seam that ends inside an island is simplified right up to its end" {
  // It runs from the rim at vertex 10, through 11 and 12, and ends at 13.
  var scan = shapes.flat_plate(4)
  scan.uvs.extend(scan.uvs[10..13].map(uv => Uv { ..uv, v: uv.v + 0.0001 }))
  for edit triangle in scan.triangles[16..] {
    for edit uv in triangle.uvs {
      if 10 <= uv < 13 { uv += 15 }
    }
  }

  model = reduce_to(scan, 0).model
  expect model.source_vertices.sorted() == [0, 4, 10, 13, 20, 24]
  expect connections.of(model.mesh) == connections.of(scan)
}

test "the scan's units make no difference, however large or small" {
  (scan, scale) = (Shape.hills.mesh(12), F32(2.0).powi(each(-100, 120)))
  scaled = Mesh {
    ..scan,
    vertices: scan.vertices.map(p => Point { x: p.x * scale, y: p.y * scale, z: p.z * scale }),
  }

  (plain, other) = (reduce_within(scan, 0.01), reduce_within(scaled, 0.01 * F64(scale)))
  expect other.model.mesh.triangles == plain.model.mesh.triangles
  expect other.deviation == plain.deviation * F64(scale)
  expect other.paint_shift == plain.paint_shift * F64(scale)
}

test "wherever the vertices are, the deviation is finite and the connections are kept" (
  shape: Shape,
  moves: List<(u8, Point)>,
  limit: Limit,
) {
  var scan = shape.mesh(5)
  for (vertex, point) in moves {
    if point.vector().is_finite() { scan.vertices[vertex % scan.vertices.size] = point }
  }

  reduction = reduce_within(scan, limit.max_error)
  expect reduction.deviation.is_finite()
  expect connections.of(reduction.model.mesh) == connections.of(scan)
}

test "paint that slides over a flat plate is reported, though the surface never strays" {
  reduction = reduce_within(Layout.bulging.on(shapes.flat_plate(10)), 0.0)
  expect reduction.model.mesh.triangles.size == 2 and reduction.deviation == 0.0
  expect reduction.paint_shift.is_near(0.05, 1e-6)
}

test "the paint shift is infinite if part of the texture is lost, and 0 if there's none" {
  expect reduce_to(Layout.mirrored.on(shapes.flat_plate(20)), 0).paint_shift == F64.infinity()
  expect reduce_to(Mesh { ..shapes.torus(8), uvs: [] }, 0).paint_shift == 0.0
}

fn reduce_paint_within(scan: Mesh, max_paint_shift: F64, max_error: F64 = 0.0) -> Reduction {
  reduce(scan, Goal { target_triangles: 0, max_error, max_paint_shift }, _ => :proceed)
}

test "a paint limit that has no meaning is rejected, even without a texture" {
  (scan, bad) = (each(shapes.torus(4), shapes.cube(1)), each(-1.0, F64.nan()))
  expect reduce_paint_within(scan, bad) fails :bad_paint_limit
  expect reduce_paint_within(scan, bad, max_error: bad) fails :bad_error_limit
}

expect describe(:bad_paint_limit) == "the paint limit has to be 0 or more"

test "a flat area keeps the triangles that its paint needs, and more for a tighter limit" {
  scan = Layout.bulging.on(shapes.flat_plate(20))
  (tight, loose) = (reduce_paint_within(scan, 0.001), reduce_paint_within(scan, 0.005))
  expect tight.stop == :paint_limit and loose.stop == :paint_limit
  expect 0.0009 < tight.paint_shift <= 0.001 and 0.004 < loose.paint_shift <= 0.005
  expect loose.model.mesh.triangles.size < tight.model.mesh.triangles.size < 300
}

test "a flat area gives up the triangles that its paint doesn't need before carving does" {
  carved = shapes.shifted(shapes.plate(4, (x, y) => 0.01 * (x * x + y * y)), 2.0, 0.0, 0.0)
  scan = shapes.together(carved, Layout.bulging.on(shapes.flat_plate(20)))
  goal = Goal { target_triangles: 100, max_error: 1.0, max_paint_shift: 0.005 }
  Reduction { model, stop, .. } = reduce(scan, goal, _ => :proceed)
  expect stop == :reached_target and model.source_triangles.count(source => source < 32) == 32

  // Once the flat area can give no more, the dearer collapses are still made.
  lightest = reduce_paint_within(scan, 0.005, max_error: 1.0).model
  expect lightest.source_triangles.count(source => source < 32) < 32
}

test "a paint limit of 0 allows what moves no paint" {
  reduction = reduce_paint_within(each(Layout.even, Layout.plain).on(shapes.flat_plate(16)), 0.0)
  expect reduction.model.mesh.triangles.size == 2
  expect reduction.stop == :no_safe_collapse and reduction.paint_shift == 0.0
}

test "a paint limit doesn't affect a scan without a texture" {
  scan = Mesh { ..Shape.hills.mesh(8), uvs: [] }
  expect reduce_paint_within(scan, 0.0, max_error: 0.05) == reduce_within(scan, 0.05)
}

test "a paint limit that's never passed changes nothing in the model" (
  shape: Shape,
  layout: Layout,
  seed: u32,
  limit: Limit,
) {
  scan = shapes.damaged(layout.on(shape.mesh(8), seed), seed)
  free = reduce_within(scan, limit.max_error)
  expect reduce_paint_within(scan, F64.infinity(), limit.max_error) == free

  // The reason can differ, if all that the error limit holds back would pass this one too.
  held = reduce_paint_within(scan, free.paint_shift, limit.max_error)
  expect Reduction { ..held, stop: free.stop } == free
  expect held.stop == free.stop or (held.stop == :paint_limit and free.stop == :error_limit)
}

test "wherever the uvs are, the paint shift is within its limit" (
  shape: Shape,
  moves: List<(u8, Uv)>,
  limit: Limit,
) {
  var scan = shape.mesh(5)
  for (index, uv) in moves {
    if uv.vector().is_finite() { scan.uvs[index % scan.uvs.size] = uv }
  }

  reduction = reduce_paint_within(scan, limit.max_error, max_error: F64.infinity())
  expect 0.0 <= reduction.paint_shift <= limit.max_error
}

fn reduce_merged(scan: Mesh, target_triangles: u64 = 0) -> Reduction {
  reduce(scan, Goal { ..no_limits, target_triangles, merge_copies: true }, _ => :proceed)
}

// Vertex 0 is a copy that no triangle uses.
fn square_in_halves() -> Mesh {
  first = [(0.0, 0.0, 0.0), (0.0, 0.0, 0.0), (1.0, 0.0, 0.0), (1.0, 1.0, 0.0)]
  second = [(-0.0, 0.0, 0.0), (1.0, 1.0, 0.0), (0.0, 1.0, 0.0)]
  shapes.bare(first[..] + second[..], [[1, 2, 3], [4, 5, 6]])
}

test "copies are only merged if that's asked for, and then even in a scan that's light enough" {
  Reduction { model, stop, .. } = reduce_merged(square_in_halves(), 2)
  expect stop == :reached_target and model.source_triangles == [0, 1]
  expect model.source_vertices == [1, 2, 3, 6]
  expect model.mesh.triangles.map(triangle => triangle.vertices) == [[0, 1, 2], [0, 2, 3]]
  expect reduce_to(square_in_halves(), 2).model.mesh.vertices.size == 6
}

// Each letter is a corner, and each three are a loose triangle.
fn merged_sources(corners: Str) -> List<u32> {
  places = [(0.0, 0.0, 0.0), (1.0, 0.0, 0.0), (0.0, 1.0, 0.0), (0.0, -1.0, 0.0), (0.0, 0.0, 1.0)]
  triangles = List.filled_by(corners.size / 3, i => [u32(3 * i), u32(3 * i + 1), u32(3 * i + 2)])
  scan = shapes.bare(corners.bytes.map(letter => places[letter - 'A']), triangles)
  reduce_merged(scan, 3).model.source_vertices
}

test "open edges are only joined if they run opposite ways, and as many run each way" {
  expect merged_sources("ABCBAD") == [0, 1, 2, 5]
  expect merged_sources("ABCABD").size == 6
  expect merged_sources("ABCBADABE").size == 9
}

test "vertices that are only near each other aren't merged" {
  var scan = square_in_halves()
  for edit vertex in scan.vertices[4..] { vertex.z = 0.000001 }
  expect each(reduce_merged(scan, 2), reduce_to(scan, 2)).model.mesh.vertices.size == 6
}

test "a scan that's to be merged is rejected by its own indexes, even for an unused vertex" {
  vertex = each(0, 5)
  var scan = square_in_halves()
  scan.triangles[1].vertices[2] = 7
  expect reduce_merged(scan, 2) fails :vertex_missing(1)
  scan.vertices[vertex].x = F32.nan()
  expect reduce_merged(scan, 2) fails :vertex_not_finite(vertex)
}

test "a cancel at the first report still gives a model whose copies are merged" {
  whole = shapes.torus(6)
  goal = Goal { ..no_limits, merge_copies: true }
  reduction = reduce(each(Format.all).of(whole), goal, _ => :cancel)
  expect reduction.stop == :canceled
  expect reduction.model.mesh == reduce(whole, no_limits, _ => :cancel).model.mesh
}

test "every rule holds for a damaged scan whose copies are merged" (
  shape: Shape,
  layout: Layout,
  format: Format,
  seed: u32,
  limit: Limit,
  paint_limit: Limit,
) {
  goal = Goal {
    target_triangles: 0,
    max_error: limit.max_error,
    max_paint_shift: paint_limit.max_error,
    merge_copies: true,
  }

  expect_every_rule(format.of(shapes.damaged(layout.on(shape.mesh(6), seed), seed), seed), goal)
}

test "a scan that was taken apart is reduced exactly as if it had come whole" (
  shape: Shape,
  layout: Layout,
  format: Format,
  seed: u32,
  limit: Limit,
) {
  // The order of vertices settles ties, so the whole scan has them in that of their first copies.
  scan = format.of(layout.on(shape.mesh(6), seed), seed)
  whole = formats.without_unused(formats.merged_by_hand(scan))
  goal = Goal { target_triangles: seed % 32, max_error: 0.05, max_paint_shift: limit.max_error }
  expected = reduce(whole, goal, _ => :proceed)
  found = reduce(scan, Goal { ..goal, merge_copies: true }, _ => :proceed)
  source_vertices = found.model.source_vertices
  expect found == Reduction { ..expected, model: Model { ..expected.model, source_vertices } }
  expect connections.of(found.model.mesh) == connections.of(layout.on(shape.mesh(6), seed))
}

test "copies with different uvs make a seam, which is simplified like any other" {
  scan = each(Format.all).of(shapes.with_island(shapes.flat_plate(8), p => p.x >= 0.5))
  lighter = reduce_merged(scan).model.mesh
  expect lighter.triangles.size == 4 and lighter.vertices.size == 6 and lighter.uvs.size == 8
  for triangle in lighter.triangles {
    expect triangle.uvs[..].count(uv => lighter.uvs[uv].u >= 2.0) is 0 | 3
  }
}

test "blocks that touch each end as their own eight corners" {
  // They touch at a corner, along an edge or all over a side.
  (y, z) = each((F32(4.0), F32(4.0)), (4.0, 0.0), (0.0, 0.0))
  scan = Format.loose.of(shapes.together(shapes.cube(4), shapes.shifted(shapes.cube(4), 4.0, y, z)))
  goal = Goal { target_triangles: 0, max_error: 0.01, merge_copies: true }
  lighter = reduce(scan, goal, _ => :proceed).model.mesh
  expect lighter.triangles.size == 24 and lighter.vertices.size == 16
  expect_every_rule(scan, Goal { ..no_limits, merge_copies: true })
}

test "an edge that a fin keeps from being joined stays put, though its ends are merged around it" {
  var whole = shapes.flat_plate(8)
  whole.vertices.push(shapes.point(0.5, 0.5, 1.0))
  whole.triangles.push(Triangle { vertices: [40, 41, 81], uvs: [40, 41, 40] })
  lighter = reduce_merged(Format.loose.of(whole)).model.mesh
  expect lighter.triangles.size < 64
  for end in [40, 41] {
    expect lighter.vertices.count(p => p == whole.vertices[end]) == 2
  }
}

test "closed objects that are listed one after another stay separate and closed" (seed: u32) {
  // They're on a coarse grid, so most touch, and some overlap or are in the same place.
  var rng = random.new(seed), whole = shapes.bare([], []), scan = shapes.bare([], [])
  for _ in 0..2 + rng.below(4) {
    shape = if rng.below(4) == 0 { shapes.ball(2) } else { shapes.cube(1 + rng.below(2)) }
    object = shapes.shifted(shape, F32(rng.below(3)), F32(rng.below(3)), F32(rng.below(3)))
    whole = shapes.together(whole, object)
    scan = shapes.together(scan, Format.all[rng.below(3)].of(object, seed))
  }

  expect connections.of(reduce_merged(scan).model.mesh) == connections.of(whole)
  expect connections.of(reduce_to(whole, 0).model.mesh) == connections.of(whole)
}

test "a triangle with two copies of one vertex is kept as a flaw, and the rest is reduced" {
  var whole = shapes.flat_plate(8)
  whole.triangles.push(Triangle { vertices: each([40, 40, 41], [40, 40, 40]), uvs: [40, 40, 40] })
  model = reduce_merged(Format.loose.of(whole)).model
  expect model.source_triangles.has(128) and model.mesh.triangles.size < 64
}
