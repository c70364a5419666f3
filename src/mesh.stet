// The mesh that a caller hands in and gets back, and the reasons that one is rejected.
import vectors { Vec2, Vec3, vec2, vec3 }

// Coordinates come in as F32s and are worked on as F64s, so no formula can overflow.
pub data Point { x: F32, y: F32, z: F32 }

// A texture coordinate. The texture runs from 0 to 1 each way.
pub data Uv { u: F32, v: F32 }

// The corners go counterclockwise, seen from outside. Each has an index in the mesh's vertices and
// one in its uvs, as in an OBJ file. So the two sides of a seam share vertices, but not uvs.
pub data Triangle { vertices: [u32; 3], uvs: [u32; 3] }

// A mesh with no texture has no uvs, and its triangles' indexes in them are ignored.
pub data Mesh { vertices: List<Point>, uvs: List<Uv>, triangles: List<Triangle> }

// Why a call is rejected. The number is the index of the vertex, the uv or the triangle.
pub type BadInput =
  | bad_error_limit
  | too_large
  | vertex_not_finite(Int)
  | uv_not_finite(Int)
  | vertex_missing(Int)
  | uv_missing(Int)
  | bad_paint_limit

BadInput is Shown {
  fn text(self) -> Text {
    match self {
      :bad_error_limit => "the error limit has to be 0 or more"
      :bad_paint_limit => "the paint limit has to be 0 or more"
      :too_large => "the mesh has more than {max_count} vertices or triangles"
      :vertex_not_finite(vertex) => "vertex {vertex} isn't finite"
      :uv_not_finite(uv) => "texture coordinate {uv} isn't finite"
      :vertex_missing(triangle) => "triangle {triangle} names a vertex that doesn't exist"
      :uv_missing(triangle) => "triangle {triangle} names a texture coordinate that doesn't exist"
    }
  }
}

// Each triangle's three corners are numbered in a u32.
pub const max_count = 1 << 30

pub fn Point.vector(self) -> Vec3<F64> { vec3(F64(@x), F64(@y), F64(@z)) }

pub fn Uv.vector(self) -> Vec2<F64> { vec2(F64(@u), F64(@v)) }

// Every number is finite, and every index names something.
pub spec fn Mesh.has_meaning(self) -> Bool {
  @vertices.size <= max_count
    and @triangles.size <= max_count
    and @vertices.all(point => point.x.is_finite() and point.y.is_finite() and point.z.is_finite())
    and @uvs.all(uv => uv.u.is_finite() and uv.v.is_finite())
    and @has_indexes_in_range()
}

pub spec fn Mesh.has_indexes_in_range(self) -> Bool {
  every triangle in @triangles {
    every i in 0..3 {
      triangle.vertices[i] < @vertices.size and (@uvs.size == 0 or triangle.uvs[i] < @uvs.size)
    }
  }
}

// Whether one of the triangles gives this uv to this vertex. With no texture, any uv will do.
pub spec fn Mesh.has_corner(self, vertex: u32, uv: Uv) -> Bool {
  opaque

  any triangle in @triangles {
    any i in 0..3 {
      triangle.vertices[i] == vertex
        and (@uvs.size == 0 or identical(@uvs.get(triangle.uvs[i]), some(uv)))
    }
  }
}

// Fails if the mesh has no meaning. A flaw in its shape isn't a reason to reject it.
pub fn Mesh.validate(self) fails BadInput {
  claim succeeds == @has_meaning()

  if @vertices.size > max_count or @triangles.size > max_count { fail :too_large }

  for index, point in @vertices {
    if not (point.x.is_finite() and point.y.is_finite() and point.z.is_finite()) {
      fail :vertex_not_finite(index)
    }
  }

  for index, uv in @uvs {
    if not (uv.u.is_finite() and uv.v.is_finite()) { fail :uv_not_finite(index) }
  }

  for index, triangle in @triangles {
    if not are_below(triangle.vertices, @vertices.size) { fail :vertex_missing(index) }
    if not @uvs.is_empty() and not are_below(triangle.uvs, @uvs.size) { fail :uv_missing(index) }
  }
}

fn are_below(indexes: [u32; 3], size: Size) -> Bool {
  indexes[0] < size and indexes[1] < size and indexes[2] < size
}

// Returns the uv at a triangle's corner. A mesh with no texture has the same one everywhere.
pub fn Mesh.uv_at(self, triangle: Triangle, corner: Int) -> Uv {
  if @uvs.is_empty() { Uv { u: 0.0, v: 0.0 } } else { @uvs[triangle.uvs[corner]] }
}
