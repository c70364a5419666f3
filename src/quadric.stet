// Quadric errors (Garland and Heckbert, 1997), which say what it costs to move a vertex.
import vectors { Vec3, vec3 }

// A weighted sum of squared distances to some planes. It's a function of the offset from its own
// vertex, and not of a position, so a scan that's far from the origin loses no digits.
pub type Quadric {
  squares: Vec3<F64>,       // The factors of xx, yy and zz.
  products: Vec3<F64>,      // Half of the factors of yz, zx and xy.
  slope: Vec3<F64>,         // Half of the factors of x, y and z.
  pub readonly error: F64,  // The value at the vertex itself.
}

pub Quadric is vector

// An error below this share of the terms that it was added up from is only rounding.
const rounding_share = 1e-12

pub fn Quadric.zero() -> Quadric { Quadric.of_plane(Vec3.zero(), 0.0) }

// The quadric of a plane through the vertex. `normal` has a length of 1.
pub fn Quadric.of_plane(normal: Vec3<F64>, weight: F64) -> Quadric {
  Quadric {
    squares: normal * normal * weight,
    products: vec3(normal.y * normal.z, normal.z * normal.x, normal.x * normal.y) * weight,
    slope: Vec3.zero(),
    error: 0.0,
  }
}

// It's exactly 0 for a move that stays in all of the planes, however they're tilted.
pub fn Quadric.error_at(self, offset: Vec3<F64>) -> F64 {
  error = offset.dot(@matrix_times(offset) + @slope * 2.0) + @error
  total_weight = @squares.x + @squares.y + @squares.z
  if error > rounding_share * total_weight * offset.length_squared() { error } else { 0.0 }
}

// Returns the quadric of the same planes for a vertex that's `offset` away.
pub fn Quadric.moved_by(self, offset: Vec3<F64>) -> Quadric {
  Quadric { ..self, slope: @slope + @matrix_times(offset), error: @error_at(offset) }
}

fn Quadric.matrix_times(self, v: Vec3<F64>) -> Vec3<F64> {
  @squares * v + vec3(
    @products.z * v.y + @products.y * v.z,
    @products.z * v.x + @products.x * v.z,
    @products.y * v.x + @products.x * v.y,
  )
}
