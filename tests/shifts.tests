// A slow, plain measure of how far paint has moved, which shares no code with the library.
import vectors { Vec2, Vec3, vec2 }
import /src/mesh { Mesh, Triangle, Uv }
import /src/model { Model }
import ./audit
import ./connections
import ./shapes

// Distances that are worked out in another way differ from these by up to this.
pub const rounding = 1e-7

// Coordinates in the texture are the same if they're this close, for their size. A triangle whose
// uvs are one rounding of an F32 apart magnifies that 10^7 times.
const uv_rounding = 1e-15

data Dab { position: Vec3<F64>, uv: Vec2<F64> }

fn Dab.mix(self, other: Dab, share: F64) -> Dab {
  Dab { position: @position.mix(other.position, share), uv: @uv.mix(other.uv, share) }
}

fn corners(mesh: Mesh, triangle: Triangle) -> List<Dab> {
  List.filled_by(3, i => Dab {
    position: mesh.vertices[triangle.vertices[i]].vector(),
    uv: connections.uv_of(mesh, triangle.uvs[i]).vector(),
  })
}

// One of the model's triangles. `borders` has the first corner of each edge on a rim or a seam.
data Piece { island: Int, corners: List<Dab>, borders: List<Int> }

fn pieces(model: Model, scan_islands: [Int]) -> List<Piece> {
  edges = connections.edges(model.mesh)
  List.filled_by(model.mesh.triangles.size, index => {
    triangle = model.mesh.triangles[index]
    borders = [0, 1, 2].filter(i => {
      (from, to) = (triangle.vertices[i], triangle.vertices[(i + 1) % 3])
      sides = edges.get((min(from, to), max(from, to))) else panic("every edge is listed")
      connections.kind_of(sides) is not :plain
    })

    island = scan_islands[model.source_triangles[index]]
    Piece { island, corners: corners(model.mesh, triangle), borders }
  })
}

// The farthest that the paint at a corner or a middle of one of the scan's triangles has moved.
pub fn worst(scan: Mesh, model: Model) -> F64 {
  islands = connections.islands(scan)
  all = pieces(model, islands)
  var farthest = 0.0
  for index, triangle in scan.triangles {
    dabs = corners(scan, triangle)
    for dab in dabs + [dabs[0].mix(dabs[1], 0.5).mix(dabs[2], 1.0 / 3.0)] {
      var nearest = F64.infinity()
      for piece in all {
        if piece.island == islands[index] { nearest = min(nearest, piece.distance(dab)) }
        if nearest <= farthest { break }
      }

      farthest = max(farthest, nearest)
    }
  }

  farthest
}

// Cuts away all of the triangle that has another uv, and measures to what's left.
fn Piece.distance(self, dab: Dab) -> F64 {
  if @corners.all(corner => (corner.uv - dab.uv).length() <= uv_rounding) {
    face = [@corners[0].position, @corners[1].position, @corners[2].position]
    return audit.to_triangle(dab.position, face)
  }

  var left = copy @corners, nearest = F64.infinity()
  for outward in [vec2(1.0, 0.0), vec2(-1.0, 0.0), vec2(0.0, 1.0), vec2(0.0, -1.0)] {
    margin = uv_rounding * @corners.sum(corner => corner.uv.dot(outward).abs()) / 3.0
    left = clipped(left, corner => (corner.uv - dab.uv).dot(outward) - margin)
    if left.is_empty() { return @distance_over_border(dab) }
  }

  for i, from in left {
    to = left[(i + 1) % left.size]
    nearest = min(nearest, audit.to_segment(dab.position, from.position, to.position))
  }

  nearest
}

// The part of a polygon where `excess` is 0 or less.
fn clipped(polygon: [Dab], excess: fn(Dab) -> F64) -> List<Dab> {
  var kept = List<Dab>()
  for i, from in polygon {
    to = polygon[(i + 1) % polygon.size]
    (start, end) = (excess(from), excess(to))
    if start <= 0.0 { kept.push(from) }
    if (start <= 0.0) != (end <= 0.0) { kept.push(from.mix(to, start / (start - end))) }
  }

  kept
}

fn Piece.distance_over_border(self, dab: Dab) -> F64 {
  var nearest = F64.infinity()
  for i in @borders {
    (from, to, inside) = (@corners[i], @corners[(i + 1) % 3], @corners[(i + 2) % 3])
    edge = to.uv - from.uv
    inward = edge.cross(inside.uv - from.uv)
    if edge.cross(dab.uv - from.uv) * inward > 0.0 { continue }

    share = if from.uv == to.uv {
      audit.share_along(dab.position, from.position, to.position)
    } else {
      audit.share_along(Vec3.of(dab.uv, 0.0), Vec3.of(from.uv, 0.0), Vec3.of(to.uv, 0.0))
    }

    beside = from.mix(to, share)
    if (beside.uv - dab.uv).length() <= 1.0 / 2048.0 + uv_rounding {
      nearest = min(nearest, (beside.position - dab.position).length())
    }
  }

  nearest
}

// The shift if a scan's triangles became those of another mesh, one for one.
fn between(scan: Mesh, mesh: Mesh) -> F64 {
  source_triangles = List.filled_by(mesh.triangles.size, i => u32(i))
  worst(scan, Model { mesh, source_vertices: [], source_triangles })
}

test "paint moves with the surface, and within it" {
  var moved = shapes.flat_plate(2)
  moved.vertices[4] = each(shapes.point(0.5, 0.5, 0.125), shapes.point(0.625, 0.5, 0.0))
  expect between(shapes.flat_plate(2), moved).is_near(0.125, rounding)
}

test "a rim may slip by 1/2048, and paint that's farther out is lost" {
  plate = shapes.flat_plate(1)
  slipped = shapes.painted(plate, uv => Uv { ..uv, u: uv.u + 1.0 / 2048.0 })
  expect between(plate, slipped).is_near(1.0 / 2048.0, rounding)
  expect between(plate, shapes.painted(plate, uv => Uv { ..uv, u: uv.u + 0.0005 }))
    == F64.infinity()
}

test "another island never stands in, even with the same uvs" {
  (low, high) = (shapes.flat_plate(1), shapes.shifted(shapes.flat_plate(1), 0.0, 0.0, 0.5))
  expect between(shapes.together(low, high), shapes.together(high, low)).is_near(0.5, rounding)
}

test "where the uvs are all the same, any point will do" {
  plain = shapes.painted(shapes.flat_plate(2), _ => Uv { u: 0.3, v: 0.3 })
  var moved = copy plain
  moved.vertices[4].x += 0.125
  expect between(plain, moved) <= rounding
}
