// The terms in which claims state the rules of NOTES.md. None of this is built.
//
// The formulas and numbers are written out again on purpose, so that a slip in the code can't
// change the rule too. They're worked out in F64s, so they're true to within rounding.
import vectors { Vec3, vec3 }
import ./mesh { Mesh, Triangle, Uv }

// A triangle's corners, counterclockwise, on the surface or in the texture.
pub data Corners { a: Vec3<F64>, b: Vec3<F64>, c: Vec3<F64> }

pub spec fn in_texture(a: Uv, b: Uv, c: Uv) -> Corners {
  opaque

  Corners {
    a: vec3(F64(a.u), F64(a.v), 0.0),
    b: vec3(F64(b.u), F64(b.v), 0.0),
    c: vec3(F64(c.u), F64(c.v), 0.0),
  }
}

pub spec fn Corners.normal(self) -> Vec3<F64> { (@b - @a).cross(@c - @a) }

pub spec fn is_under_60_degrees(a: Vec3<F64>, b: Vec3<F64>) -> Bool {
  a.dot(b) > 0.5 * a.length() * b.length()
}

pub spec fn is_under_80_degrees(a: Vec3<F64>, b: Vec3<F64>) -> Bool {
  a.dot(b) > 0.174 * a.length() * b.length()
}

pub spec fn Corners.longest_edge_squared(self) -> F64 {
  max((@b - @a).length_squared(), max((@c - @b).length_squared(), (@a - @c).length_squared()))
}

// The square of its height, as a share of its longest edge.
spec fn Corners.plumpness(self) -> F64 {
  @normal().length_squared() / (@longest_edge_squared() * @longest_edge_squared())
}

// It's thinner than 1 in 50.
spec fn Corners.is_sliver(self) -> Bool { @plumpness() < 0.02 * 0.02 }

pub spec fn Corners.turns_little_from(self, before: Corners) -> Bool {
  opaque

  is_under_60_degrees(@normal(), before.normal())
}

// It has turned by under 60 degrees. A sliver already was one, and keeps half of its height.
pub spec fn Corners.may_follow(self, before: Corners) -> Bool {
  opaque

  @turns_little_from(before)
    and (not @is_sliver() or (before.is_sliver() and @plumpness() >= 0.25 * before.plumpness()))
}

// It's a sliver of the texture, which is spread over a face at less than half of some density.
pub spec fn Corners.is_smeared_on(self, face: Corners, density: F64) -> Bool {
  opaque

  @is_sliver() and @normal().length() / face.normal().length() < 0.5 * density
}

// It leans over 45 degrees from `up`, and further than it did.
pub spec fn Corners.tips_over(self, before: Corners, up: Vec3<F64>) -> Bool {
  opaque

  cosine = @normal().dot(up) / @normal().length()
  cosine < 0.7072 and cosine < before.normal().dot(up) / before.normal().length() - 1e-9
}

// The texture runs the same way round in both triangles, or neither has any of it.
pub spec fn Corners.winds_like(self, other: Corners) -> Bool {
  opaque

  (now, was) = (@normal().z, other.normal().z)
  (now > 0.0 and was > 0.0) or (now < 0.0 and was < 0.0) or (now == 0.0 and was == 0.0)
}

// In a plane, a triangle can only turn by being mirrored.
pub proof fn a_small_turn_never_mirrors(a: Uv, b: Uv, c: Uv, moved: Uv) {
  spec (before, after) = (in_texture(a, b, c), in_texture(moved, b, c))
  claim if after.turns_little_from(before) { after.winds_like(before) }

  texture_is_flat(moved, b, c)
  same_side(after.normal(), before.normal())
}

spec fn is_along_z(v: Vec3<F64>) -> Bool { not (v.x > 0.0 or v.x < 0.0 or v.y > 0.0 or v.y < 0.0) }

proof fn texture_is_flat(a: Uv, b: Uv, c: Uv) { claim is_along_z(in_texture(a, b, c).normal()) }

proof fn same_side(a: Vec3<F64>, b: Vec3<F64>) {
  require is_along_z(a)
  claim if is_under_60_degrees(a, b) { (a.z > 0.0 and b.z > 0.0) or (a.z < 0.0 and b.z < 0.0) }

  prove if is_under_60_degrees(a, b) { a.dot(b) > 0.0 }
}

pub spec fn position(scan: Mesh, vertex: Int) -> Vec3<F64> {
  opaque

  point = scan.vertices.get(vertex) else return Vec3.zero()
  vec3(F64(point.x), F64(point.y), F64(point.z))
}

pub spec fn normal(scan: Mesh, a: u32, b: u32, c: u32) -> Vec3<F64> {
  Corners { a: position(scan, a), b: position(scan, b), c: position(scan, c) }.normal()
}

// The way that one of the scan's triangles faces, to the precision of an F32.
pub spec fn direction(scan: Mesh, source: Int) -> Vec3<F32> {
  opaque

  triangle = scan.triangles.get(source) else return Vec3.zero()
  normal(scan, triangle.vertices[0], triangle.vertices[1], triangle.vertices[2])
    .normalize_or_zero()
    .to_f32()
}

// A triangle on three of the scan's vertices faces within 80 degrees of how its source did.
pub spec fn faces_like(scan: Mesh, source: Int, a: u32, b: u32, c: u32) -> Bool {
  opaque

  is_under_80_degrees(normal(scan, a, b, c), direction(scan, source).to_f64())
}

// It's the source itself, or faces like it. Only rounding depends on which corner comes first.
pub spec fn is_unflipped(scan: Mesh, source: Int, a: u32, b: u32, c: u32) -> Bool {
  (scan.triangles.get(source) is some(was)
      and was.vertices[0] == a
      and was.vertices[1] == b
      and was.vertices[2] == c)
    or faces_like(scan, source, a, b, c)
    or faces_like(scan, source, b, c, a)
    or faces_like(scan, source, c, a, b)
}

pub spec fn is_used(scan: Mesh, vertex: Int) -> Bool {
  any triangle in scan.triangles {
    any i in 0..3 { triangle.vertices[i] == vertex }
  }
}

// They have exactly the same position, in which 0 and -0 are the same.
pub spec fn are_copies(scan: Mesh, vertex: Int, other: Int) -> Bool {
  scan.vertices.get(vertex) is some(a)
    and scan.vertices.get(other) is some(b)
    and a.x == b.x
    and a.y == b.y
    and a.z == b.z
}

// Each vertex is given a copy of itself whose index is no higher, and that's its own first.
pub spec fn are_first_copies(firsts: [u32], scan: Mesh) -> Bool {
  firsts.size == scan.vertices.size and every vertex, first in firsts {
    first <= vertex and firsts[first] == first and are_copies(scan, first, vertex)
  }
}

// The scan once each corner has been changed to name the first copy of its vertex.
pub spec fn merged(scan: Mesh, firsts: [u32]) -> Mesh {
  Mesh {
    ..scan,
    triangles: scan.triangles.map(triangle => Triangle {
      ..triangle,
      vertices: [
        firsts.get(triangle.vertices[0]) else 0,
        firsts.get(triangle.vertices[1]) else 0,
        firsts.get(triangle.vertices[2]) else 0,
      ],
    }),
  }
}
