// Slow, plain checks of a model against its scan, which share no code with the library.
import vectors { Vec3, vec3 }
import /src/mesh { Mesh, Triangle }
import /src/model { Model }
import ./connections

// The checks work out the same distances in another way, so they differ by rounding.
const rounding = 1e-9

fn position(mesh: Mesh, vertex: u32) -> Vec3<F64> {
  point = mesh.vertices[vertex]
  vec3(F64(point.x), F64(point.y), F64(point.z))
}

fn corners(mesh: Mesh, triangle: Triangle) -> [Vec3<F64>; 3] {
  [a, b, c] = triangle.vertices
  [position(mesh, a), position(mesh, b), position(mesh, c)]
}

fn uv_corners(mesh: Mesh, triangle: Triangle) -> List<Vec3<F64>> {
  triangle.uvs[..].map(index => {
    uv = connections.uv_of(mesh, index)
    vec3(F64(uv.u), F64(uv.v), 0.0)
  })
}

fn normal(points: [Vec3<F64>]) -> Vec3<F64> { (points[1] - points[0]).cross(points[2] - points[0]) }

pub fn share_along(point: Vec3<F64>, a: Vec3<F64>, b: Vec3<F64>) -> F64 {
  if a == b {
    0.0
  } else {
    ((point - a).dot(b - a) / (b - a).length_squared()).clamp(0.0, 1.0)
  }
}

pub fn to_segment(point: Vec3<F64>, a: Vec3<F64>, b: Vec3<F64>) -> F64 {
  (point - a.mix(b, share_along(point, a, b))).length()
}

pub fn to_triangle(point: Vec3<F64>, points: [Vec3<F64>; 3]) -> F64 {
  up = normal(points)
  var is_above = up.length() > 0.0, nearest = F64.infinity()
  for i in 0..3 {
    (a, b) = (points[i], points[(i + 1) % 3])
    if (b - a).cross(point - a).dot(up) < 0.0 { is_above = false }
    nearest = min(nearest, to_segment(point, a, b))
  }

  if is_above { (point - points[0]).dot(up).abs() / up.length() } else { nearest }
}

// Each vertex of the scan, and the middle of each of its triangles, is within `deviation`.
pub fn expect_near(scan: Mesh, lighter: Mesh, deviation: F64) {
  var points = List<Vec3<F64>>(), seen = Set<u32>()
  for triangle in scan.triangles {
    [a, b, c] = corners(scan, triangle)
    points.push((a + b + c) / 3.0)
    seen.extend(triangle.vertices)
  }

  for vertex in seen { points.push(position(scan, vertex)) }
  triangles = lighter.triangles.map(triangle => corners(lighter, triangle))
  for point in points {
    expect triangles.any(triangle => to_triangle(point, triangle) <= deviation + rounding)
  }
}

// The farthest from the scan that the model is at each of some points, which are given by the
// weights of a triangle's corners.
fn farthest(scan: Mesh, lighter: Mesh, weights: [(Int, Int, Int)]) -> F64 {
  triangles = scan.triangles.map(triangle => corners(scan, triangle))
  var most = 0.0
  for triangle in lighter.triangles {
    [a, b, c] = corners(lighter, triangle)
    for (i, j, k) in weights {
      point = (a * F64(i) + b * F64(j) + c * F64(k)) / F64(i + j + k)
      if triangles.any(other => to_triangle(point, other) <= most) { continue }

      most = F64.infinity()
      for other in triangles { most = min(most, to_triangle(point, other)) }
    }
  }

  most
}

// The middle of each of the model's triangles and edges is within `deviation` of the scan.
pub fn expect_near_scan(scan: Mesh, lighter: Mesh, deviation: F64) {
  middles = [(1, 1, 1), (1, 1, 0), (1, 0, 1), (0, 1, 1)]
  expect farthest(scan, lighter, middles) <= deviation + rounding
}

// The most that the model strays from the scan, at 36 points in each of its triangles.
pub fn stray(scan: Mesh, lighter: Mesh) -> F64 {
  var weights = List<(Int, Int, Int)>()
  for i in 0..=7 {
    for j in 0..=7 - i { weights.push((i, j, 7 - i - j)) }
  }

  farthest(scan, lighter, weights)
}

// A triangle's height, as a share of its longest edge.
fn plumpness(points: [Vec3<F64>]) -> F64 {
  var longest = 0.0
  for i in 0..3 {
    longest = max(longest, (points[(i + 1) % 3] - points[i]).length())
  }

  if longest == 0.0 { 0.0 } else { normal(points).length() / longest / longest }
}

fn is_new_sliver(before: [Vec3<F64>], after: [Vec3<F64>]) -> Bool {
  plumpness(after) < 1.0 / 50.0 - rounding and plumpness(before) >= 1.0 / 50.0 + rounding
}

fn degrees_between(a: Vec3<F64>, b: Vec3<F64>) -> F64 {
  a.cross(b).length().atan2(a.dot(b)).to_degrees()
}

// Each triangle faces the same way as its source, on the surface and in the texture, and hasn't
// become a sliver, or had a sliver of the texture smeared over it.
pub fn expect_no_flips(scan: Mesh, model: Model) {
  for index, triangle in model.mesh.triangles {
    source = scan.triangles[model.source_triangles[index]]
    (before, after) = (corners(scan, source), corners(model.mesh, triangle))
    expect before == after or normal(before).dot(normal(after)) > 0.0
    expect degrees_between(normal(before), normal(after)) < 80.0
    expect not is_new_sliver(before, after)

    (uv_before, uv_after) = (uv_corners(scan, source), uv_corners(model.mesh, triangle))
    expect normal(uv_before).z.sign() == normal(uv_after).z.sign()
    if is_new_sliver(uv_before, uv_after) {
      growth = normal(after).length() / normal(before).length()
      expect normal(uv_after).z / normal(uv_before).z >= (0.5 - rounding) * growth
    }
  }
}

// Each corner has a vertex of the scan, with a uv that the scan gave to that vertex.
pub fn expect_scanned_corners(scan: Mesh, model: Model) {
  expect model.mesh.vertices == model.source_vertices.map(source => scan.vertices[source])
  for triangle in model.mesh.triangles {
    for i in 0..3 {
      vertex = model.source_vertices[triangle.vertices[i]]
      uv = connections.uv_of(model.mesh, triangle.uvs[i])
      expect scan.triangles.any(source => [0, 1, 2].any(j => {
        source.vertices[j] == vertex and connections.uv_of(scan, source.uvs[j]) == uv
      }))
    }
  }
}

// One side of an edge along a rim or a seam.
data BorderEdge {
  kind: connections.EdgeKind,
  from: Vec3<F64>,
  to: Vec3<F64>,
  from_uv: Vec3<F64>,
  to_uv: Vec3<F64>,
}

fn border_edges(mesh: Mesh) -> List<BorderEdge> {
  var found = List<BorderEdge>()
  for _, sides in connections.edges(mesh) {
    kind = connections.kind_of(sides)
    if kind is :plain { continue }
    for side in sides {
      found.push(BorderEdge {
        kind,
        from: position(mesh, side.from),
        to: position(mesh, side.to),
        from_uv: vec3(F64(side.from_uv.u), F64(side.from_uv.v), 0.0),
        to_uv: vec3(F64(side.to_uv.u), F64(side.to_uv.v), 0.0),
      })
    }
  }

  found
}

// Each of the scan's rims and seams has one of the model's beside it, which shows the same texture.
// And the model has none anywhere else.
pub fn expect_borders_kept(scan: Mesh, lighter: Mesh, deviation: F64) {
  area = scan.triangles.sum(triangle => normal(corners(scan, triangle)).length() / 2.0)
  reach = min(deviation, area.sqrt() / 1000.0) + rounding
  (before, after) = (border_edges(scan), border_edges(lighter))
  for was in before {
    expect after.any(now => {
      uv = now.from_uv.mix(now.to_uv, share_along(was.from, now.from, now.to))
      now.kind == was.kind
        and to_segment(was.from, now.from, now.to) <= reach
        and (uv - was.from_uv).length() <= 1.0 / 2048.0 + rounding
    })
  }

  for now in after {
    middle = now.from.mix(now.to, 0.5)
    expect before.any(was => was.kind == now.kind and to_segment(middle, was.from, was.to) <= reach)
  }
}

// The vertices at the flaws that NOTES.md lists, apart from sheets that are pinched together.
fn flawed_vertices(scan: Mesh) -> Set<u32> {
  var flawed = Set<u32>(), on_rims = Set<u32>()
  for triangle in scan.triangles {
    if normal(corners(scan, triangle)) == Vec3.zero() { flawed.extend(triangle.vertices) }
  }

  for (low, high), sides in connections.edges(scan) {
    match connections.kind_of(sides) {
      :flawed => flawed.extend([low, high])
      :rim => on_rims.extend([low, high])
      :plain | :seam => {}
    }
  }

  for vertex in on_rims {
    if on_rims.count(other => scan.vertices[other] == scan.vertices[vertex]) > 1 {
      flawed.add(vertex)
    }
  }

  flawed
}

// The vertices where rims and seams meet or end.
fn junctions(scan: Mesh) -> List<u32> {
  var kinds_at = Map<u32, List<connections.EdgeKind>>()
  for (low, high), sides in connections.edges(scan) {
    kind = connections.kind_of(sides)
    if kind is :plain { continue }
    for vertex in [low, high] { kinds_at.get_or_insert(vertex, []).push(kind) }
  }

  kinds_at.filter_map((vertex, kinds) => {
    if kinds.size == 2 and kinds[0] == kinds[1] { none } else { vertex }
  })
}

// No flaw or junction has moved, and nothing has been collapsed onto a flaw.
pub fn expect_flaws_and_junctions_kept(scan: Mesh, model: Model) {
  flawed = flawed_vertices(scan)
  for vertex in flawed.keys() + junctions(scan) { expect model.source_vertices.has(vertex) }

  for index, triangle in model.mesh.triangles {
    for i in 0..3 {
      vertex = model.source_vertices[triangle.vertices[i]]
      was = scan.triangles[model.source_triangles[index]].vertices[i]
      expect vertex == was or not (flawed.has(vertex) or flawed.has(was))
    }
  }
}
