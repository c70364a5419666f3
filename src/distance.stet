// Distances from a point to a line segment and to a triangle.
import vectors { Vec3 }
import ./face { Face, normal_of }

// How far along the segment from `start` to `end` the point nearest to `point` is, from 0 to 1.
pub fn share_along(point: Vec3<F64>, start: Vec3<F64>, end: Vec3<F64>) -> F64 {
  edge = end - start
  ((point - start).dot(edge) / edge.length_squared()).clamp(0.0, 1.0)
}

// The segment has to have some length. A point that's exactly on it gives exactly 0.
pub fn to_segment_squared(point: Vec3<F64>, start: Vec3<F64>, end: Vec3<F64>) -> F64 {
  (edge, offset) = (end - start, point - start)
  along = offset.dot(edge)
  if along <= 0.0 { return offset.length_squared() }
  if along >= edge.length_squared() { return (point - end).length_squared() }
  offset.cross(edge).length_squared() / edge.length_squared()
}

// A triangle that's ready to have many points measured against it.
pub type Facet {
  a: Vec3<F64>,
  b: Vec3<F64>,
  c: Vec3<F64>,
  normal: Vec3<F64>,
  // An offset from a, dotted with these, gives the barycentric weights of b and c.
  toward_b: Vec3<F64>,
  toward_c: Vec3<F64>,
}

// A point on an edge mustn't be rounded out of the triangles on both of its sides.
const edge_margin = 1e-12

// The triangle has to have some area.
pub fn Facet.new(face: Face) -> Facet {
  [a, b, c] = face
  across = normal_of(face)
  length = across.length()
  normal = across / length
  Facet {
    a,
    b,
    c,
    normal,
    toward_b: (c - a).cross(normal) / length,
    toward_c: normal.cross(b - a) / length,
  }
}

// The distance of a point that's straight above or below the triangle, which is quick to find.
pub fn Facet.height_squared(self, point: Vec3<F64>) -> F64? {
  offset = point - @a
  (b, c) = (offset.dot(@toward_b), offset.dot(@toward_c))
  if not ((b >= -edge_margin) & (c >= -edge_margin) & (b + c <= 1.0 + edge_margin)) { return none }
  height = offset.dot(@normal)
  height * height
}

pub fn Facet.distance_squared(self, point: Vec3<F64>) -> F64 {
  @height_squared(point) else min(
    to_segment_squared(point, @a, @b),
    min(to_segment_squared(point, @b, @c), to_segment_squared(point, @c, @a)),
  )
}
