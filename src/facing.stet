// Keeps each triangle facing the way that it did, on the surface and in the texture.
import vectors { Vec3 }
import ./fan { Fan, Target, Wedge }
import ./mesh { Mesh, Uv }
import ./rules { Corners }
import ./surface { Surface }

// The way that each triangle faced in the scan. Without it, small turns could add up to a flip.
pub type Facing { scan_normals: List<Vec3<F32>> }

// One collapse turns a triangle by under 60 degrees, and all of them together by under 80.
const step_cosine = 0.5
const total_cosine = 0.174

// On a noisy scan a triangle may start out steep, so that a small turn would tip it over. So nor
// may it lean away from the surface around it by over 45 degrees, unless it already leaned as far.
const lean_cosine = 0.7072
const lean_rounding = 1e-9

// A triangle's height as a share of its longest edge. A thinner one tilts at the least unevenness,
// so that it looks like a scratch, and a texture would smear across it.
const least_height = 0.02

pub spec fn Facing.is_of(self, scan: Mesh) -> Bool {
  every triangle, normal in @scan_normals { identical(normal, rules.direction(scan, triangle)) }
}

pub fn Facing.new(surface: Surface) -> Facing {
  claim if surface.is_as_scanned() { result.is_of(surface.scan) }

  Facing {
    scan_normals: List.filled_by(surface.corners.size / 3, triangle => {
      surface.normal(u32(triangle)).normalize_or_zero().to_f32()
    }),
  }
}

pub fn Facing.prefetch(self, triangle: u32) { @scan_normals.prefetch(triangle) }

// What has to be true of a triangle for its corner to move from the fan's center to a target.
spec fn Facing.permits(self, fan: Fan, wedge: Wedge, target: Target, up: Vec3<F64>) -> Bool {
  before = Corners { a: fan.position, b: wedge.start.position, c: wedge.end.position }
  after = Corners { ..before, a: target.position }
  after.may_follow(before)
    and not after.tips_over(before, up)
    and @scan_normals.get(wedge.corner / 3) is some(scanned)
    and rules.is_under_80_degrees(after.normal(), scanned.to_f64())
    and (uv_after(wedge, target).may_follow(uv_before(wedge))
      or (uv_before(wedge).normal().z == 0.0 and uv_after(wedge, target).normal().z == 0.0))
}

spec fn uv_before(wedge: Wedge) -> Corners {
  rules.in_texture(wedge.uv, wedge.start.uv, wedge.end.uv)
}

spec fn uv_after(wedge: Wedge, target: Target) -> Corners {
  rules.in_texture(target.uvs[min(wedge.side, 1)], wedge.start.uv, wedge.end.uv)
}

pub fn Facing.is_kept(self, fan: Fan, target: Target) -> Bool {
  claim result == every wedge in fan.wedges {
    wedge.touches(target.vertex) or @permits(fan, wedge, target, up_from(fan))
  }

  claim every surface: Surface {
    if result and @is_of(surface.scan) and fan.is_in(surface) and target.is_in(surface.scan) {
      fan.flips_nothing(surface.scan, target.vertex)
    }
  }

  up = up_from(fan)
  fan.wedges.all(wedge => wedge.touches(target.vertex) or @may_stretch(fan, wedge, target, up))
}

fn Facing.may_stretch(self, fan: Fan, wedge: Wedge, target: Target, up: Vec3<F64>) -> Bool {
  claim result == @permits(fan, wedge, target, up)

  // The texture is never mirrored or squashed flat.
  claim if result { uv_after(wedge, target).winds_like(uv_before(wedge)) }

  (start, end) = (wedge.start.position, wedge.end.position)
  (before, after) = (Shape.of(fan.position, start, end), Shape.of(target.position, start, end))
  if not after.may_replace(before) or after.leans_further(before, up) { return false }
  if not is_within(total_cosine, after.normal, @scan_normals[wedge.triangle()].to_f64()) {
    return false
  }

  uv_was = Shape.in_texture(wedge.uv, wedge.start.uv, wedge.end.uv)
  uv_now = Shape.in_texture(target.uvs[wedge.side], wedge.start.uv, wedge.end.uv)
  proof rules.a_small_turn_never_mirrors(
    wedge.uv,
    wedge.start.uv,
    wedge.end.uv,
    target.uvs[wedge.side],
  )
  is_untextured = uv_was.normal.z == 0.0 and uv_now.normal.z == 0.0
  is_untextured or uv_now.may_replace(uv_was)
}

// The way that a fan faces as a whole.
fn up_from(fan: Fan) -> Vec3<F64> {
  var around = Vec3<F64>.zero()
  for wedge in fan.wedges {
    around = around + (wedge.start.position - fan.position).cross(wedge.end.position - fan.position)
  }

  around.normalize_or_zero()
}

// `normal` is as long as twice the triangle's area.
type Shape { normal: Vec3<F64>, longest_edge_squared: F64, corners: ProofOnly<Corners> }
  claim identical(@normal, @corners.normal())
  claim identical(@longest_edge_squared, @corners.longest_edge_squared())

fn Shape.of(a: Vec3<F64>, b: Vec3<F64>, c: Vec3<F64>) -> Shape {
  claim identical(result.corners, Corners { a, b, c })

  Shape {
    corners: proof_only(Corners { a, b, c }),
    normal: (b - a).cross(c - a),
    longest_edge_squared: max(
      (b - a).length_squared(),
      max((c - b).length_squared(), (a - c).length_squared()),
    ),
  }
}

fn Shape.in_texture(a: Uv, b: Uv, c: Uv) -> Shape {
  claim identical(result.corners, rules.in_texture(a, b, c))

  Shape.of(Vec3.of(a.vector(), 0.0), Vec3.of(b.vector(), 0.0), Vec3.of(c.vector(), 0.0))
}

// A scan's own slivers may be replaced, but not by thinner ones.
fn Shape.may_replace(self, before: Shape) -> Bool {
  claim result == @corners.may_follow(before.corners)

  is_within(step_cosine, @normal, before.normal)
    and (@height_squared() >= least_height * least_height
      or @height_squared() >= before.height_squared())
}

fn Shape.leans_further(self, before: Shape, up: Vec3<F64>) -> Bool {
  claim result == @corners.tips_over(before.corners, up)

  cosine = @normal.dot(up) / @normal.length()
  cosine < lean_cosine and cosine < before.normal.dot(up) / before.normal.length() - lean_rounding
}

fn Shape.height_squared(self) -> F64 {
  @normal.length_squared() / (@longest_edge_squared * @longest_edge_squared)
}

// Whether the angle between two vectors is less than an acute one. It's false if either is 0.
fn is_within(cosine: F64, a: Vec3<F64>, b: Vec3<F64>) -> Bool {
  a.dot(b) > cosine * a.length() * b.length()
}
