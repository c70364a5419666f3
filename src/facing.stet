// Keeps each triangle facing the way that it did, on the surface and in the texture.
import vectors { Vec3 }
import ./face { normal_of }
import ./fan { Fan, Target, Wedge }
import ./mesh { Mesh, Uv }
import ./rules { Corners }
import ./surface { Surface }

// How each triangle was in the scan. Without it, small changes could add up to a flip or a smear.
pub type Facing {
  scan_normals: List<Vec3<F32>>,
  // A density is a triangle's area in the texture over its area on the surface. It's 0 here for one
  // that was a sliver in the texture. Where a photograph saw a side edge on, those are only noise.
  scan_densities: List<F64>,
}

// One collapse turns a triangle by under 60 degrees, and all of them together by under 80.
const step_cosine = 0.5
const total_cosine = 0.174

// On a noisy scan a triangle may start out steep, so that a small turn would tip it over. So nor
// may it lean away from the surface around it by over 45 degrees, unless it already leaned as far.
const lean_cosine = 0.7072
const lean_rounding = 1e-9

// A triangle's height as a share of its longest edge. A thinner one is a sliver, which tilts at the
// least unevenness, so that it looks like a scratch.
const least_height = 0.02

// A sliver that's already there may get thinner, down to this share in one collapse. Otherwise an
// area of them would never be reduced, since widening some makes others a little longer.
const least_kept_height = 0.5

// A sliver in the texture is smeared if it has less than this share of the density that it had in
// the scan. Its shape alone says nothing, since a frieze's whole texture is long and narrow.
const least_kept_density = 0.5

pub spec fn Facing.is_of(self, scan: Mesh) -> Bool {
  every triangle, normal in @scan_normals { identical(normal, rules.direction(scan, triangle)) }
}

pub fn Facing.new(surface: Surface) -> Facing {
  claim if surface.is_as_scanned() { result.is_of(surface.scan) }

  Facing {
    scan_normals: List.filled_by(surface.corners.size / 3, triangle => {
      surface.normal(u32(triangle)).normalize_or_zero().to_f32()
    }),
    scan_densities: List.filled_by(surface.corners.size / 3, triangle => {
      corners = surface.corners[triangle * 3..]
      uvs = Shape.in_texture(corners[0].uv, corners[1].uv, corners[2].uv)
      if uvs.is_sliver() { 0.0 } else { uvs.density_on(surface.normal(u32(triangle))) }
    }),
  }
}

pub fn Facing.prefetch(self, triangle: u32) { @scan_normals.prefetch(triangle) }

// What has to be true of a triangle for its corner to move from the fan's center to a target.
spec fn Facing.permits(self, fan: Fan, wedge: Wedge, target: Target, up: Vec3<F64>) -> Bool {
  before = Corners { a: fan.position, b: wedge.start.position, c: wedge.end.position }
  after = Corners { ..before, a: target.position }
  after.may_follow(before)
    and not after.tips_over(before, up)
    and @scan_normals.get(wedge.corner / 3) is some(scanned)
    and rules.is_under_80_degrees(after.normal(), scanned.to_f64())
    and ((uv_before(wedge).normal().z == 0.0 and uv_after(wedge, target).normal().z == 0.0)
      or (uv_after(wedge, target).turns_little_from(uv_before(wedge))
        and @scan_densities.get(wedge.corner / 3) is some(density)
        and not uv_after(wedge, target).is_smeared_on(after, density)))
}

spec fn uv_before(wedge: Wedge) -> Corners {
  rules.in_texture(wedge.uv, wedge.start.uv, wedge.end.uv)
}

spec fn uv_after(wedge: Wedge, target: Target) -> Corners {
  rules.in_texture(target.uvs[min(wedge.side, 1)], wedge.start.uv, wedge.end.uv)
}

pub fn Facing.is_kept(self, fan: Fan, target: Target) -> Bool {
  claim result == every wedge in fan.wedges {
    wedge.touches(target.vertex) or @permits(fan, wedge, target, up_from(fan))
  }

  claim every surface: Surface {
    if result and @is_of(surface.scan) and fan.is_in(surface) and target.is_in(surface.scan) {
      fan.flips_nothing(surface.scan, target.vertex)
    }
  }

  up = up_from(fan)
  fan.wedges.all(wedge => wedge.touches(target.vertex) or @may_stretch(fan, wedge, target, up))
}

fn Facing.may_stretch(self, fan: Fan, wedge: Wedge, target: Target, up: Vec3<F64>) -> Bool {
  claim result == @permits(fan, wedge, target, up)

  // The texture is never mirrored or squashed flat.
  claim if result { uv_after(wedge, target).winds_like(uv_before(wedge)) }

  (start, end) = (wedge.start.position, wedge.end.position)
  (before, after) = (Shape.of(fan.position, start, end), Shape.of(target.position, start, end))
  if not after.may_replace(before) or after.leans_further(before, up) { return false }
  if not is_within(total_cosine, after.normal, @scan_normals[wedge.triangle()].to_f64()) {
    return false
  }

  uv_was = Shape.in_texture(wedge.uv, wedge.start.uv, wedge.end.uv)
  uv_now = Shape.in_texture(target.uvs[wedge.side], wedge.start.uv, wedge.end.uv)
  proof rules.a_small_turn_never_mirrors(
    wedge.uv,
    wedge.start.uv,
    wedge.end.uv,
    target.uvs[wedge.side],
  )
  if uv_was.normal.z == 0.0 and uv_now.normal.z == 0.0 { return true }  // It has no texture.
  uv_now.turns_little_from(uv_was)
    and not uv_now.is_smeared_on(after, @scan_densities[wedge.triangle()])
}

// The way that a fan faces as a whole.
fn up_from(fan: Fan) -> Vec3<F64> {
  var around = Vec3<F64>.zero()
  for wedge in fan.wedges { around = around + normal_of(fan.face(wedge)) }

  around.normalize_or_zero()
}

// `normal` is as long as twice the triangle's area.
type Shape { normal: Vec3<F64>, longest_edge_squared: F64, corners: ProofOnly<Corners> }
  claim identical(@normal, @corners.normal())
  claim identical(@longest_edge_squared, @corners.longest_edge_squared())

fn Shape.of(a: Vec3<F64>, b: Vec3<F64>, c: Vec3<F64>) -> Shape {
  claim identical(result.corners, Corners { a, b, c })

  Shape {
    corners: proof_only(Corners { a, b, c }),
    normal: normal_of([a, b, c]),
    longest_edge_squared: max(
      (b - a).length_squared(),
      max((c - b).length_squared(), (a - c).length_squared()),
    ),
  }
}

fn Shape.in_texture(a: Uv, b: Uv, c: Uv) -> Shape {
  claim identical(result.corners, rules.in_texture(a, b, c))

  Shape.of(Vec3.of(a.vector(), 0.0), Vec3.of(b.vector(), 0.0), Vec3.of(c.vector(), 0.0))
}

fn Shape.may_replace(self, before: Shape) -> Bool {
  claim result == @corners.may_follow(before.corners)

  if not @turns_little_from(before) { return false }
  if not @is_sliver() { return true }
  before.is_sliver()
    and @height_squared() >= least_kept_height * least_kept_height * before.height_squared()
}

fn Shape.turns_little_from(self, before: Shape) -> Bool {
  claim result == @corners.turns_little_from(before.corners)

  is_within(step_cosine, @normal, before.normal)
}

fn Shape.leans_further(self, before: Shape, up: Vec3<F64>) -> Bool {
  claim result == @corners.tips_over(before.corners, up)

  cosine = @normal.dot(up) / @normal.length()
  cosine < lean_cosine and cosine < before.normal.dot(up) / before.normal.length() - lean_rounding
}

fn Shape.is_sliver(self) -> Bool { @height_squared() < least_height * least_height }

fn Shape.is_smeared_on(self, face: Shape, scan_density: F64) -> Bool {
  claim result == @corners.is_smeared_on(face.corners, scan_density)

  @is_sliver() and @density_on(face.normal) < least_kept_density * scan_density
}

// For a shape in the texture, given the normal of its triangle on the surface.
fn Shape.density_on(self, normal: Vec3<F64>) -> F64 { @normal.length() / normal.length() }

fn Shape.height_squared(self) -> F64 {
  @normal.length_squared() / (@longest_edge_squared * @longest_edge_squared)
}

// Whether the angle between two vectors is less than an acute one. It's false if either is 0.
fn is_within(cosine: F64, a: Vec3<F64>, b: Vec3<F64>) -> Bool {
  a.dot(b) > cosine * a.length() * b.length()
}
