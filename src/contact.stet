// Whether two triangles cross, which they do if their insides meet and they don't lie in one plane.
import vectors { Vec3, vec3 }
import ./face { Face, normal_of }

pub type Contact =
  // They're apart, only touch, or lie in one plane to within the rounding of their corners.
  | clear
  // They cross, but by so little that they may have only touched before their corners were rounded.
  | shallow
  | deep

// How far off a volume can be, as a share of the sum of its terms' sizes (Shewchuk, 1997).
const arithmetic_error = 4.0 * F64.epsilon()

// How far off a coordinate can be, as a share of itself, from being stored as an F32.
const storage_error = F64(F32.epsilon()) / 2.0

// A triangle with no area has no inside, so it crosses nothing.
pub fn between(one: Face, other: Face) -> Contact {
  // Rounding mustn't depend on which triangle or corner comes first, or counts wouldn't add up.
  (a, b) = (least_corner_first(one), least_corner_first(other))
  is_in_order = (key(a[0]), key(a[1]), key(a[2])) < (key(b[0]), key(b[1]), key(b[2]))
  (first, second) = if is_in_order { (a, b) } else { (b, a) }

  if not insides_meet(first, second, side_as_stored) { return :clear }
  if is_in_plane(first, second) and is_in_plane(second, first) { return :clear }
  if insides_meet(first, second, side_despite_rounding) { :deep } else { :shallow }
}

// Whether they lie in one plane to within rounding, and their insides overlap there.
pub fn lie_flat(one: Face, other: Face) -> Bool {
  not is_beside(one, other)
    and not is_beside(other, one)
    and one.all(corner => clear_side(other, corner) == 0)
    and other.all(corner => clear_side(one, corner) == 0)
}

// Seen from above the other, it's all outside one of that one's edges.
fn is_beside(face: Face, other: Face) -> Bool {
  up = normal_of(other)
  for i in 0..3 {
    if face.all(corner => normal_of([other[i], other[(i + 1) % 3], corner]).dot(up) <= 0.0) {
      return true
    }
  }

  false
}

fn least_corner_first(face: Face) -> Face {
  [a, b, c] = face
  if key(a) < key(b) and key(a) < key(c) { return face }
  if key(b) < key(c) { [b, c, a] } else { [c, a, b] }
}

fn key(corner: Vec3<F64>) -> (F64, F64, F64) { (corner.x, corner.y, corner.z) }

// 1 or -1 for the two sides of a face's plane, and 0 for the plane itself.
pub type Side = Int where -1 <= it <= 1

// Each triangle has to cut the other's plane, on the line where the planes meet. One edge goes down
// through that line and one comes up, so the two cuts overlap if the downward edges are in one
// order along it and the upward ones are in the other. This is the test of Guigue and Devillers
// (2003).
fn insides_meet(first: Face, second: Face, side_of: fn(Face, Vec3<F64>) -> Side) -> Bool {
  (down, up) = edges_through(first, second, side_of) else return false
  (other_down, other_up) = edges_through(second, first, side_of) else return false
  side_of([down.top, down.bottom, other_down.top], other_down.bottom)
      * side_of([up.top, up.bottom, other_up.top], other_up.bottom)
    < 0
}

// An edge from above a plane to a point that's on it or below.
data Edge { top: Vec3<F64>, bottom: Vec3<F64> }

// A face's downward and upward edges, or none unless it has corners on both sides of the plane.
fn edges_through(face: Face, plane: Face, side_of: fn(Face, Vec3<F64>) -> Side) -> (Edge, Edge)? {
  sides = [side_of(plane, face[0]), side_of(plane, face[1]), side_of(plane, face[2])]
  if not sides.has(1) or not sides.has(-1) { return none }

  var down = 0, up = 0
  for i in 0..3 {
    (is_above, is_next_above) = (sides[i] > 0, sides[(i + 1) % 3] > 0)
    if is_above and not is_next_above { down = i }
    if is_next_above and not is_above { up = i }
  }

  (
    Edge { top: face[down], bottom: face[(down + 1) % 3] },
    Edge { top: face[(up + 1) % 3], bottom: face[up] },
  )
}

fn is_in_plane(face: Face, plane: Face) -> Bool {
  face.all(corner => side_despite_rounding(plane, corner) == 0)
}

fn side_as_stored(plane: Face, point: Vec3<F64>) -> Side {
  (b, c, offset) = (plane[1] - plane[0], plane[2] - plane[0], point - plane[0])
  volume = normal_of(plane).dot(offset)
  doubt = arithmetic_error * cross_without_signs(b.abs(), c.abs()).dot(offset.abs())
  Int(volume > doubt) - Int(volume < -doubt)
}

// It's 0 if rounding the four points to F32s could have taken them out of one plane. Moving one
// changes their volume in proportion to the normal of the other three.
fn side_despite_rounding(plane: Face, point: Vec3<F64>) -> Side {
  [a, b, c] = plane
  doubt = normal_of(plane).abs().dot(point.abs())
    + normal_of([point, b, c]).abs().dot(a.abs())
    + normal_of([a, point, c]).abs().dot(b.abs())
    + normal_of([a, b, point]).abs().dot(c.abs())
  if normal_of(plane).dot(point - a).abs() <= storage_error * doubt { return 0 }
  side_as_stored(plane, point)
}

// It's also 0 if the point is as near for the face's size. Coordinates that are almost 0, such as
// the sine of half a turn, have hardly any rounding.
pub fn clear_side(plane: Face, point: Vec3<F64>) -> Side {
  (b, c, offset) = (plane[1] - plane[0], plane[2] - plane[0], point - plane[0])
  size = (b.length_squared() * c.length_squared() * offset.length_squared()).sqrt()
  if normal_of(plane).dot(offset).abs() <= storage_error * size { return 0 }
  side_despite_rounding(plane, point)
}

fn cross_without_signs(a: Vec3<F64>, b: Vec3<F64>) -> Vec3<F64> {
  vec3(a.y * b.z + a.z * b.y, a.z * b.x + a.x * b.z, a.x * b.y + a.y * b.x)
}
