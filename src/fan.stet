// The triangles around one vertex, which are all that a collapse changes.
//
// A collapse moves that vertex onto a neighbor, its target. The triangles that touch the target
// vanish, and the others stretch. So every vertex and uv that's left is one of the scan's own.
import vectors { Vec3 }
import ./face { Face }
import ./mesh { Mesh, Uv }
import ./rules
import ./surface { Role, Surface, next, previous, stays_ended }

// A triangle's corner at a neighbor of the fan's center.
pub data Tip { vertex: u32, position: Vec3<F64>, uv: Uv }

// One of a fan's triangles. `corner` and `uv` are at the center, and `start` and `end` follow them
// counterclockwise. `side` is 1 on the far side of a seam, and otherwise 0.
pub data Wedge { corner: u32, uv: Uv, start: Tip, end: Tip, side: u8 }

// A neighbor that the center could move onto, with its uv on each side.
pub data Target { vertex: u32, position: Vec3<F64>, uvs: [Uv; 2] }

// The wedges go counterclockwise, starting at a border if the center is on one.
pub type Fan {
  pub readonly center: u32 = 0,
  pub readonly position: Vec3<F64> = Vec3.zero(),
  pub readonly role: Role = :unused,
  pub readonly wedges: List<Wedge> = [],
  pub readonly targets: List<Target> = [],
  first_side_size: Int = 0,
}

pub fn Wedge.triangle(self) -> u32 { @corner / 3 }

pub fn Wedge.touches(self, vertex: u32) -> Bool { @start.vertex == vertex or @end.vertex == vertex }

fn Wedge.face_from(self, center: Vec3<F64>) -> Face { [center, @start.position, @end.position] }

// It's where the scan had its vertex, and the scan gave both of its uvs to that vertex.
pub spec fn Target.is_in(self, scan: Mesh) -> Bool {
  identical(@position, rules.position(scan, @vertex))
    and scan.has_corner(@vertex, @uvs[0])
    and scan.has_corner(@vertex, @uvs[1])
}

// Each wedge is one of the surface's triangles as it is now, and has just one corner at the center.
pub spec fn Fan.is_in(self, surface: Surface) -> Bool {
  identical(@position, rules.position(surface.scan, @center))
    and every wedge in @wedges { wedge.is_in(surface, @center) }
}

pub spec fn Wedge.is_in(self, surface: Surface, center: u32) -> Bool {
  first = @corner / 3 * 3
  surface.corners.get(@corner) is some(corner)
    and corner.vertex == center
    and identical(corner.uv, @uv)
    and not @touches(center)
    and @start.is_at(surface, first + (@corner + 1) % 3)
    and @end.is_at(surface, first + (@corner + 2) % 3)
}

spec fn Tip.is_at(self, surface: Surface, corner: Int) -> Bool {
  surface.corners.get(corner) is some(found)
    and found.vertex == @vertex
    and identical(found.uv, @uv)
    and identical(@position, rules.position(surface.scan, @vertex))
    and surface.scan.has_corner(@vertex, @uv)
}

// Each triangle that moving the center onto a vertex would stretch would still face like its
// source.
pub spec fn Fan.flips_nothing(self, scan: Mesh, onto: u32) -> Bool {
  every wedge in @wedges {
    wedge.touches(onto)
      or rules.faces_like(scan, wedge.corner / 3, onto, wedge.start.vertex, wedge.end.vertex)
  }
}

// A vertex only moves onto a neighbor, and one on a border only onto the next one along it.
pub spec fn Fan.may_move_onto(self, vertex: u32) -> Bool {
  if @role is :inner {
    return any wedge in @wedges { wedge.touches(vertex) }
  }

  @wedges.first()?.start.vertex == vertex or @wedges.get(@first_side_size - 1)?.end.vertex == vertex
}

pub fn Fan.new() -> Fan { Fan {} }

// Becomes the fan around a vertex that can move. It's done in place, to reuse the lists.
pub fn Fan.load(edit self, surface: Surface, center: u32) {
  claim @center == center and @is_in(surface)
  claim @role == surface.vertices[center].role
  claim every target in @targets { target.is_in(surface.scan) and @may_move_onto(target.vertex) }

  @center = center
  @position = surface.vertices[center].position
  @role = surface.vertices[center].role
  @wedges.clear()
  for corner in surface.around(center) { @wedges.push(wedge_at(surface, corner, center)) }

  @first_side_size = @wedges.size
  if @role is :seam { @split_at_seam(surface) }
  @list_targets()
}

// The links that a walk follows aren't proved right, so this checks where they've led.
fn wedge_at(surface: Surface, corner: u32, center: u32) -> Wedge {
  claim result.is_in(surface, center)

  wedge = Wedge {
    corner,
    uv: surface.corners[corner].uv,
    start: tip_at(surface, next(corner)),
    end: tip_at(surface, previous(corner)),
    side: 0,
  }

  if surface.corners[corner].vertex != center or wedge.touches(center) {
    panic("each of a fan's triangles has one corner at its center")
  }

  wedge
}

fn tip_at(surface: Surface, corner: u32) -> Tip {
  Tip {
    vertex: surface.corners[corner].vertex,
    position: surface.position_at(corner),
    uv: surface.corners[corner].uv,
  }
}

fn Fan.split_at_seam(edit self, surface: Surface) {
  first = @wedges.find_where(wedge => surface.is_seam(wedge.corner))
    else panic("a seam vertex has two seam edges")
  second = @wedges.find_last_where(wedge => surface.is_seam(wedge.corner))
    else panic("a seam vertex has two seam edges")

  @wedges = @wedges[first..] + @wedges[..first]
  @first_side_size = second - first
  for edit wedge in @wedges[@first_side_size..] { wedge.side = 1 }
}

// A vertex on a border can only move along it, and takes both sides of a seam with it.
fn Fan.list_targets(edit self) {
  @targets.clear()
  first = @wedges[0].start
  last = @wedges[@first_side_size - 1].end
  if @role is :inner {
    for wedge in @wedges { @targets.push(wedge.start.as_target(wedge.start)) }
  } else if @role is :rim {
    @targets.push(first.as_target(first))
    @targets.push(last.as_target(last))
  } else {
    @targets.push(first.as_target(@wedges[@wedges.size - 1].end))
    @targets.push(last.as_target(@wedges[@first_side_size].start))
  }
}

// `far` is the same vertex as it's seen from the far side of a seam.
fn Tip.as_target(self, far: Tip) -> Target {
  require far.vertex == @vertex

  Target { vertex: @vertex, position: @position, uvs: [@uv, far.uv] }
}

// The number of sides that lie along a border.
pub fn Fan.border_count(self) -> Int {
  match @role {
    :rim => 1
    :seam => 2
    else => 0
  }
}

// The wedges from one of the center's border edges to the other.
pub fn Fan.side(self, side: Int) -> [Wedge] {
  if side == 0 { @wedges[..@first_side_size] } else { @wedges[@first_side_size..] }
}

pub fn Fan.face(self, wedge: Wedge) -> Face { wedge.face_from(@position) }

pub fn Fan.faces(self) -> List<Face> { @wedges.map(wedge => @face(wedge)) }

// A triangle that a collapse leaves: the wedge that it is now, and the face that it would become.
pub data Stretched { wedge: Wedge, face: Face }

pub type Stretching { wedges: [Wedge], target: Target, index: Size = 0 }

// The triangles that a collapse would leave in the fan's place, in the order of their wedges.
pub fn Fan.stretched(self, target: Target) -> Stretching { Stretching { wedges: @wedges, target } }

pub fn Fan.stretched_faces(self, target: Target) -> List<Face> {
  @stretched(target).map(stretched => stretched.face)
}

pub Stretching is Iterator {
  fn next(edit self) -> Stretched? {
    loop {
      wedge = try @wedges.get(@index)
      @index += 1
      if not wedge.touches(@target.vertex) {
        return Stretched { wedge, face: wedge.face_from(@target.position) }
      }
    }
  }
}

// Whether the surface would still be connected in the same way, with the same pieces, holes, seams
// and islands.
pub fn Fan.keeps_connections(self, surface: Surface, target: Target) -> Bool {
  // Nothing is collapsed onto a flaw.
  claim if result {
    surface.vertices[target.vertex].role is :inner | :rim | :seam | :junction
  }

  // Each side of a border keeps a triangle, and a seam is still a seam.
  claim if result and @role is :rim | :seam { @side(0).size >= 2 }
  claim if result and @role is :seam {
    @side(1).size >= 2 and any end in @targets { end.uvs[0] != end.uvs[1] }
  }

  // No two edges are welded into one, apart from two of a triangle that vanishes.
  claim if result {
    every steps: Size {
      if surface.around(target.vertex).ahead(steps) is some(corner) {
        @welds_nothing_at(surface, corner, target.vertex)
      }
    }
  }

  if not surface.vertices[target.vertex].role.can_be_target { return false }

  for side in 0..@border_count() {
    if @side(side).size < 2 { return false }  // Nothing would be left along the border.
  }

  if @role is :seam and @targets.all(end => end.uvs[0] == end.uvs[1]) {
    return false  // It's a slit in the texture, which would close.
  }

  // A neighbor that gets a new edge to the target mustn't have one already, or the two would be
  // welded. This is the link condition of Dey and others (1999).
  var target_size = 0
  for corner in surface.around(target.vertex) {
    invariant target_size >= 0 and _rest.continues(surface.around(target.vertex), target_size)
    invariant every steps in 0..target_size {
      if surface.around(target.vertex).ahead(steps) is some(done) {
        @welds_nothing_at(surface, done, target.vertex)
      }
    }

    target_size += 1
    for neighbor in [surface.corners[next(corner)], surface.corners[previous(corner)]] {
      if @has_neighbor(neighbor.vertex) and not @has_wedge(neighbor.vertex, target.vertex) {
        return false
      }
    }
  }

  prove every steps: Size {
    steps < target_size or surface.around(target.vertex).ahead(steps) is none
  } by {
    if steps >= target_size {
      stays_ended(surface.around(target.vertex), target_size, steps)
    }
  }

  // Only a tetrahedron, or two triangles back to back, passes that test and has no room to shrink.
  is_closed = @role is not :rim and not surface.is_on_rim(target.vertex)
  not (is_closed and @wedges.size <= 3 and target_size <= 3)
}

// If a corner's triangle joins the target to one of the center's neighbors, those two are also in
// a triangle with the center.
spec fn Fan.welds_nothing_at(self, surface: Surface, corner: u32, target: u32) -> Bool {
  every turn in 1..3 {
    surface.corners.get(corner / 3 * 3 + (corner + turn) % 3) is some(other)
      and if any wedge in @wedges { wedge.touches(other.vertex) } {
        any wedge in @wedges { wedge.touches(other.vertex) and wedge.touches(target) }
      }
  }
}

pub fn Fan.has_triangle(self, triangle: u32) -> Bool {
  @wedges.any(wedge => wedge.triangle() == triangle)
}

fn Fan.has_neighbor(self, vertex: u32) -> Bool { @wedges.any(wedge => wedge.touches(vertex)) }

fn Fan.has_wedge(self, first: u32, second: u32) -> Bool {
  @wedges.any(wedge => wedge.touches(first) and wedge.touches(second))
}
