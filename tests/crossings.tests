// A slow, plain count of the triangles that cross, which shares no code with the library.
import vectors { Vec3, vec3 }
import /src/mesh { Mesh }
import ./shapes

// The least depth that the arithmetic can measure, in a shape of about unit size.
const any_depth = 1e-13

// A depth that rounding such a shape's corners to F32s can't explain.
pub const real_depth = 1e-6

// A corner that's this close to a plane is on it, as a shared one has to be.
const on_plane = 1e-14

// The number of pairs whose insides meet, and that reach over `depth` through each other.
pub fn count(mesh: Mesh, depth: F64 = any_depth) -> Int {
  var faces = mesh.triangles.map(triangle => {
    triangle.vertices[..].map(vertex => {
      point = mesh.vertices[vertex]
      vec3(F64(point.x), F64(point.y), F64(point.z))
    })
  })

  // In order from left to right, each is only compared with those that start before it ends.
  faces.sort_by(face => left_of(face))
  var found = 0
  for index, face in faces {
    right = max(face[0].x, max(face[1].x, face[2].x))
    for other in faces[index + 1..] {
      if left_of(other) > right { break }
      if cross(face, other, depth) { found += 1 }
    }
  }

  found
}

fn left_of(face: [Vec3<F64>]) -> F64 { min(face[0].x, min(face[1].x, face[2].x)) }

// Each has a stretch of the line where their planes meet, and they cross if those overlap.
pub fn cross(first: [Vec3<F64>], second: [Vec3<F64>], depth: F64 = any_depth) -> Bool {
  (low, high) = stretch(first, second, depth) else return false
  (other_low, other_high) = stretch(second, first, depth) else return false

  // The second was measured in the opposite direction.
  min(high, -other_low) - max(low, -other_high) > depth
}

fn facing(face: [Vec3<F64>]) -> Vec3<F64> {
  (face[1] - face[0]).cross(face[2] - face[0]).normalize_or_zero()
}

// Where a triangle starts and ends along the line in which another's plane cuts it in two.
fn stretch(face: [Vec3<F64>], cutter: [Vec3<F64>], depth: F64) -> (F64, F64)? {
  up = facing(cutter)

  // A spike's far tip would leave more than `on_plane` of rounding in the height of a shared
  // corner.
  heights = face.map(point => if cutter.has(point) { 0.0 } else { (point - cutter[0]).dot(up) })
  if heights.all(height => height <= depth) or heights.all(height => height >= -depth) {
    return none
  }

  along = facing(face).cross(up).normalize_or_zero()
  var low = F64.infinity(), high = -F64.infinity()
  for i in 0..3 {
    for j in 0..3 {
      if heights[i] <= on_plane or heights[j] > on_plane { continue }
      share = if heights[j] >= -on_plane { 1.0 } else { heights[i] / (heights[i] - heights[j]) }
      place = face[i].mix(face[j], share).dot(along)
      doubt = on_plane / (heights[i] - heights[j])  // It's large for an edge that's almost level.
      (low, high) = (min(low, place + doubt), max(high, place - doubt))
    }
  }

  (low, high)
}

// A level triangle, and one other.
fn with_floor(a: (F64, F64, F64), b: (F64, F64, F64), c: (F64, F64, F64)) -> Mesh {
  shapes.bare([(0.0, 0.0, 0.0), (8.0, 0.0, 0.0), (0.0, 8.0, 0.0), a, b, c], [[0, 1, 2], [3, 4, 5]])
}

test "a triangle crosses another if it pierces it, cuts its edge or leaves a corner through it" {
  expect count(with_floor((1.0, 1.0, 1.0), (3.0, 1.0, 1.0), (2.0, 1.0, -1.0))) == 1
  expect count(with_floor((1.0, 1.0, 0.0), (1.0, -5.0, 1.0), (1.0, -5.0, -1.0))) == 1
  expect count(with_floor((0.0, 0.0, 0.0), (1.0, 1.0, 1.0), (1.0, 1.0, -1.0))) == 1
}

test "a triangle doesn't cross one that's close, only touches it or lies in the same plane" {
  expect count(with_floor((1.0, 1.0, 1.0), (3.0, 1.0, 1.0), (2.0, 1.0, 1e-6))) == 0
  expect count(with_floor((1.0, 1.0, 1.0), (3.0, 1.0, 1.0), (2.0, 1.0, 0.0))) == 0
  expect count(with_floor((0.0, 0.0, 0.0), (-1.0, -1.0, 1.0), (-1.0, -1.0, -1.0))) == 0
  expect count(with_floor((1.0, 1.0, 0.0), (3.0, 1.0, 0.0), (2.0, 1.0, 1.0))) == 0
  expect count(with_floor((1.0, 0.0, 1.0), (3.0, 0.0, 1.0), (2.0, 0.0, -1.0))) == 0
  expect count(with_floor((1.0, 1.0, 0.0), (9.0, 1.0, 0.0), (1.0, 9.0, 0.0))) == 0
}

test "a corner that's just off a triangle's plane, and just misses its edge, doesn't cross it" {
  points = [
    (-0.31553733348846436, 0.5465266704559326, 0.0),
    (-1.1844626665115356, 0.0, -0.3194987177848816),
    (-0.5922313928604126, 1.0257747173309326, -0.3194987177848816),
    (0.6, 1.039230465888977, 0.3464101552963257),
    (-0.7, 1.2124356031417847, 0.0),
    (-0.3, 0.5196152329444885, 0.0),
  ]
  expect count(shapes.bare(points, [[0, 1, 2], [3, 4, 5]])) == 0
}

test "a corner that touches an edge that's almost in its own plane doesn't cross it" {
  points = [
    (0.75, 0.75, 0.1125),
    (0.75, 0.5, 0.075),
    (1.0, 1.0, 0.2),
    (0.375, 0.25, 0.01875),
    (1.0, 0.25, 0.05),
    (0.75, 0.625, 0.09375),
  ]
  expect count(shapes.bare(points, [[0, 1, 2], [3, 4, 5]])) == 0
}

test "each pair is counted once" {
  // The slope passes through one column of 4 squares, whose 8 triangles each meet their own twin.
  slope = shapes.plate(4, (x, _) => x - 0.3)
  expect count(shapes.together(shapes.flat_plate(4), slope)) == 8
}
