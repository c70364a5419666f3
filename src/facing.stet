// Keeps each triangle facing the way that it did, on the surface and in the texture.
import vectors { Vec3 }
import ./fan { Fan, Target }
import ./mesh { Uv }
import ./surface { Surface }

// The way that each triangle faced in the scan. Without it, small turns could add up to a flip.
pub type Facing { scan_normals: List<Vec3<F32>> }

// One collapse turns a triangle by under 60 degrees, and all of them together by under 80.
const step_cosine = 0.5
const total_cosine = 0.174

// On a noisy scan a triangle may start out steep, so that a small turn would tip it over. So nor
// may it lean away from the surface around it by over 45 degrees, unless it already leaned as far.
const lean_cosine = 0.7072
const lean_rounding = 1e-9

// A triangle's height as a share of its longest edge. A thinner one tilts at the least unevenness,
// so that it looks like a scratch, and a texture would smear across it.
const least_height = 0.02

pub fn Facing.new(surface: Surface) -> Facing {
  Facing {
    scan_normals: List.filled_by(surface.corners.size / 3, triangle => {
      surface.normal(u32(triangle)).normalize_or_zero().to_f32()
    }),
  }
}

pub fn Facing.prefetch(self, triangle: u32) { @scan_normals.prefetch(triangle) }

pub fn Facing.is_kept(self, fan: Fan, target: Target) -> Bool {
  var around = Vec3<F64>.zero()
  for wedge in fan.wedges {
    around = around + (wedge.start.position - fan.position).cross(wedge.end.position - fan.position)
  }

  up = around.normalize_or_zero()
  for wedge in fan.wedges {
    if wedge.touches(target.vertex) { continue }

    (start, end) = (wedge.start.position, wedge.end.position)
    (before, after) = (Shape.of(fan.position, start, end), Shape.of(target.position, start, end))
    if not after.may_replace(before) or after.leans_further(before, up) { return false }
    if not is_within(total_cosine, after.normal, @scan_normals[wedge.triangle()].to_f64()) {
      return false
    }

    uv_before = Shape.in_texture(wedge.uv, wedge.start.uv, wedge.end.uv)
    uv_after = Shape.in_texture(target.uvs[wedge.side], wedge.start.uv, wedge.end.uv)
    is_untextured = uv_before.normal.z == 0.0 and uv_after.normal.z == 0.0
    if not is_untextured and not uv_after.may_replace(uv_before) { return false }
  }

  true
}

// `normal` is as long as twice the triangle's area.
data Shape { normal: Vec3<F64>, longest_edge_squared: F64 }

fn Shape.of(a: Vec3<F64>, b: Vec3<F64>, c: Vec3<F64>) -> Shape {
  Shape {
    normal: (b - a).cross(c - a),
    longest_edge_squared: max(
      (b - a).length_squared(),
      max((c - b).length_squared(), (a - c).length_squared()),
    ),
  }
}

fn Shape.in_texture(a: Uv, b: Uv, c: Uv) -> Shape {
  Shape.of(Vec3.of(a.vector(), 0.0), Vec3.of(b.vector(), 0.0), Vec3.of(c.vector(), 0.0))
}

// A scan's own slivers may be replaced, but not by thinner ones.
fn Shape.may_replace(self, before: Shape) -> Bool {
  is_within(step_cosine, @normal, before.normal)
    and (@height_squared() >= least_height * least_height
      or @height_squared() >= before.height_squared())
}

fn Shape.leans_further(self, before: Shape, up: Vec3<F64>) -> Bool {
  cosine = @normal.dot(up) / @normal.length()
  cosine < lean_cosine and cosine < before.normal.dot(up) / before.normal.length() - lean_rounding
}

fn Shape.height_squared(self) -> F64 {
  @normal.length_squared() / (@longest_edge_squared * @longest_edge_squared)
}

// Whether the angle between two vectors is less than an acute one. It's false if either is 0.
fn is_within(cosine: F64, a: Vec3<F64>, b: Vec3<F64>) -> Bool {
  a.dot(b) > cosine * a.length() * b.length()
}
