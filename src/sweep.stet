// The space that a fan's triangles pass through, as its center slides onto a target.
import vectors { Vec3, Vec4, vec4 }
import ./box_tree { Box3 }
import ./contact { Side }
import ./face { Face, box_of, is_level, normal_of }
import ./fan { Fan, Target }
import ./surface { Surface }

// A triangle that turns about its outer edge, and so passes through a tetrahedron.
type Swing {
  before: Face,
  after: Face,
  normal: Vec3<F64>,
  // It's 1 if it goes the way that it faces, -1 if it backs away, and 0 if it stays in its plane to
  // within rounding.
  toward: Side,
  box: Box3,
  // An offset from the center, dotted with these, gives the barycentric weights of the target and
  // of the outer edge's start and end.
  weighers: [Vec3<F64>; 3],
}

pub type Sweep { piece: u32, swings: List<Swing> }

// A triangle outside the fan. Its piece is named by that piece's first vertex.
data Bystander { face: Face, normal: Vec3<F64>, box: Box3, piece: u32 }

// A point with a weight that's under this only touches a tetrahedron, as the fan's neighbors do.
const touching_weight = 1e-7
const weight_rounding = 1e-14

pub fn Sweep.new(surface: Surface, fan: Fan, target: Target) -> Sweep {
  swings = fan.stretched(target).map(each => Swing.new(fan.face(each.wedge), each.face))
  Sweep { piece: surface.pieces[fan.center], swings }
}

fn Swing.new(before: Face, after: Face) -> Swing {
  target = after[0]
  (path, start, end) = (target - before[0], before[1] - before[0], before[2] - before[0])
  normal = normal_of(before)
  scale = 1.0 / normal.dot(path)
  Swing {
    before,
    after,
    normal,
    toward: contact.clear_side(before, target),
    box: box_of(before).expand_to_point(target.to_f32()),
    weighers: [normal * scale, end.cross(path) * scale, path.cross(start) * scale],
  }
}

// Whether each triangle only slides within its own plane, and so passes nothing.
pub fn Sweep.is_flat(self) -> Bool { @swings.all(swing => swing.toward == 0) }

// Whether it could pass a triangle that only touches the fan's box.
pub fn Sweep.needs_margin(self) -> Bool {
  not @is_flat() and @swings.any(swing => is_level(swing.before) or is_level(swing.after))
}

// Whether two of the new triangles would lie flat on each other.
pub fn Sweep.folds_shut(self) -> Bool {
  for index, swing in @swings {
    if @swings[..index].any(other => swing.folds_onto(other.after, normal_of(other.after))) {
      return true
    }
  }

  false
}

// Whether any of a triangle outside the fan would end up on another side of it.
pub fn Sweep.passes(self, face: Face, piece: u32) -> Bool {
  other = Bystander { face, normal: normal_of(face), box: box_of(face), piece }
  if piece == @piece { @passes_own_piece(other) } else { @passes_another_piece(other) }
}

fn Sweep.passes_own_piece(self, other: Bystander) -> Bool {
  @swings.any(swing => swing.folds_onto(other.face, other.normal) or @runs_into(swing, other))
}

// Where a piece's two sides lie on each other, it has no inside, and nothing shows which is which.
fn Swing.folds_onto(self, face: Face, normal: Vec3<F64>) -> Bool {
  normal.dot(@normal) < 0.0 and (contact.lie_flat(face, @after) or contact.lie_flat(face, @before))
}

// Two pieces may lie flat on each other, as long as each leaves and comes back on its own side.
fn Sweep.passes_another_piece(self, other: Bystander) -> Bool {
  @swings.any(swing => {
    if swing.toward == 0 { return false }
    if contact.lie_flat(other.face, swing.before) { return swing.toward == @side_of(other, swing) }
    if contact.lie_flat(other.face, swing.after) { return swing.toward != @side_of(other, swing) }
    @runs_into(swing, other)
  })
}

// Which side of a swing another piece counts as being on, where they lie flat. It's 1 in front.
fn Sweep.side_of(self, other: Bystander, swing: Swing) -> Side {
  // Two objects that lie face to face are in front of each other.
  if other.normal.dot(swing.normal) < 0.0 { return 1 }

  // Of a surface and its double, the one whose first vertex comes later is in front.
  if other.piece > @piece { 1 } else { -1 }
}

// Whether any of a triangle is in the space that a swing passes through.
fn Sweep.runs_into(self, swing: Swing, other: Bystander) -> Bool {
  swing.toward != 0 and box_tree.overlap(other.box, swing.box) and @meets(swing, other.face)
}

// Whether any of a face is left once it's been cut down to a swing's tetrahedron.
fn Sweep.meets(self, swing: Swing, face: Face) -> Bool {
  corners = [swing.weights_of(face[0]), swing.weights_of(face[1]), swing.weights_of(face[2])]
  most = corners[0].max(corners[1]).max(corners[2])
  if min(most.x, most.y) <= touching_weight or min(most.z, most.w) < -weight_rounding {
    return false
  }

  // A side that it shares with a swing that goes the same way is inside the space.
  var least = [touching_weight; 4]
  for other in @swings {
    if other.toward != swing.toward { continue }
    if other.before[1] == swing.before[2] { least[2] = -weight_rounding }
    if other.before[2] == swing.before[1] { least[3] = -weight_rounding }
  }

  var part = copy corners[..]
  for axis in 0..4 {
    part = clipped(part, corner => corner.component(axis) - least[axis])
  }

  // The center's own path is on every side, and on the triangles that vanish.
  part.any(corner => corner.z + corner.w > touching_weight)
}

// Those of the center, the target, and the outer edge's start and end.
fn Swing.weights_of(self, point: Vec3<F64>) -> Vec4<F64> {
  offset = point - @before[0]
  (target, start, end) =
    (offset.dot(@weighers[0]), offset.dot(@weighers[1]), offset.dot(@weighers[2]))
  vec4(1.0 - target - start - end, target, start, end)
}

// The part of a polygon that has a height above 0.
fn clipped(polygon: [Vec4<F64>], height: fn(Vec4<F64>) -> F64) -> List<Vec4<F64>> {
  var kept = List<Vec4<F64>>()
  for index, corner in polygon {
    next = polygon[(index + 1) % polygon.size]
    (here, there) = (height(corner), height(next))
    if here > 0.0 { kept.push(corner) }
    if (here > 0.0) != (there > 0.0) { kept.push(corner.mix(next, here / (here - there))) }
  }

  kept
}
