// The mesh while it's being reduced, as a table of corners that can be walked around a vertex.
import graph { UnionFind }
import vectors { Vec3 }
import ./box_tree { Box3, BoxTree }
import ./coincident { Spot }
import ./edges { edges_of }
import ./face { Face, box_of, middle_of, normal_of }
import ./fan { Fan, Target }
import ./mesh { Mesh, Uv }
import ./rules
import ./spikes
import ./survivors { Survivors }

// What a vertex may do. A border is an open rim or a texture seam.
pub table Role | can_move: Bool | can_be_target: Bool {
  inner        | true           | true   // No border touches it.
  rim          | true           | true   // One rim passes through it.
  seam         | true           | true   // One seam passes through it.
  junction     | false          | true   // Borders meet or end at it.
  set_aside    | false          | false  // The scan has a flaw here.
  unused       | false          | false  // It's in no triangle.
}

// `corner` is where a walk around the vertex starts. On a rim, it's the one that has no twin.
pub data Vertex { position: Vec3<F64>, corner: u32, role: Role }

// Triangle t has the corners 3t to 3t + 2. A corner also stands for the edge from it to the next
// one, and `twin` is the same edge in the triangle on its other side, or `no_corner`.
pub data Corner { vertex: u32, twin: u32, uv: Uv }

pub const no_corner = u32.max_value()

// Two rim vertices are at the same place if they're this close, as a share of the shorter of the
// edges that leave them. Copies of a vertex often differ by rounding.
const coincident_share = 0.01

pub type Surface {
  pub readonly vertices: List<Vertex>,
  pub readonly corners: List<Corner>,
  pub readonly triangles: Survivors,
  // For each vertex, the first of all those that triangles connect it to, which names their piece.
  pub readonly pieces: List<u32>,
  pub readonly triangles_without_area: List<u32> = [],
  pub readonly spike_tips: List<u32> = [],  // The corner at the tip of each triangle in a spike.
  pub readonly scan: ProofOnly<Mesh>,
}
  claim every corner in @corners { @scan.has_corner(corner.vertex, corner.uv) }
  claim every index, vertex in @vertices {
    identical(vertex.position, rules.position(@scan, index))
  }
  claim @corners.size == 3 * @scan.triangles.size

// No collapse has been made yet.
pub spec fn Surface.is_as_scanned(self) -> Bool {
  every index, corner in @corners {
    corner.vertex == @scan.triangles[index / 3].vertices[index % 3]
  }
}

pub spec fn Surface.has_no_flips(self) -> Bool {
  every triangle in 0..@scan.triangles.size { @is_unflipped(triangle) }
}

pub spec fn Surface.is_unflipped(self, triangle: Int) -> Bool {
  @corners.get(triangle * 3) is some(a)
    and @corners.get(triangle * 3 + 1) is some(b)
    and @corners.get(triangle * 3 + 2) is some(c)
    and rules.is_unflipped(@scan, triangle, a.vertex, b.vertex, c.vertex)
}

// It has none if its edge is open or flawed.
pub fn Corner.has_twin(self) -> Bool { @twin != no_corner }

pub fn next(corner: u32) -> u32 {
  if corner % 3 == 2 { corner - 2 } else { corner + 1 }
}

pub fn previous(corner: u32) -> u32 {
  if corner % 3 == 0 { corner + 2 } else { corner - 1 }
}

// `scan` has to have been validated. `flaws` are vertices to set aside, besides those that it
// finds.
pub fn Surface.new(scan: Mesh, flaws: [u32] = []) -> Surface {
  claim identical(result.scan, scan) and result.is_as_scanned()

  var surface = Surface {
    vertices: scan.vertices.map(point => Vertex {
      position: point.vector(),
      corner: no_corner,
      role: :inner,
    }),
    corners: List.filled_by(scan.triangles.size * 3, corner => {
      (triangle, i) = (scan.triangles[corner / 3], corner % 3)
      Corner { vertex: triangle.vertices[i], twin: no_corner, uv: scan.uv_at(triangle, i) }
    }),
    triangles: Survivors.all(scan.triangles.size),
    pieces: find_pieces(scan),
    scan: proof_only(scan),
  }

  for vertex in flaws { surface.vertices[vertex].role = :set_aside }
  surface.pair_edges(scan)
  surface.set_aside_triangles_without_area()
  surface.set_aside_coincident_rims()
  surface.set_aside_spikes()
  surface.assign_roles()
  surface
}

fn find_pieces(scan: Mesh) -> List<u32> {
  // No vertex of a piece comes before the one that names it.
  claim if scan.has_meaning() {
    every vertex, first in result { first <= vertex and result[first] == first }
  }

  var joined = UnionFind.new()
  for triangle in scan.triangles {
    for vertex in triangle.vertices[1..] { _ = joined.union(triangle.vertices[0], vertex) }
  }

  joined.labels(scan.vertices.size).map(first => u32(first))
}

fn Surface.pair_edges(edit self, scan: Mesh) {
  for edge in edges_of(scan) {
    match edge {
      :open(_) => {}
      :shared(corner, twin) => @join(corner, twin)
      :flawed(corner) => {
        @set_aside(corner)
        @set_aside(next(corner))
      }
    }
  }
}

fn Surface.join(edit self, edge: u32, twin: u32) {
  if edge != no_corner { @corners[edge].twin = twin }
  if twin != no_corner { @corners[twin].twin = edge }
}

fn Surface.set_aside(edit self, corner: u32) {
  @vertices[@corners[corner].vertex].role = :set_aside
}

// Such a triangle faces no way, so nothing could tell whether a collapse had flipped it.
fn Surface.set_aside_triangles_without_area(edit self) {
  for triangle in 0..u32(@corners.size / 3) {
    if @has_area(triangle) { continue }

    @triangles_without_area.push(triangle)
    for i in 0..u32(3) { @set_aside(triangle * 3 + i) }
  }
}

// Rim vertices at the same place may be two sides of a seam, which would crack if they moved
// separately, or two surfaces, which mustn't be welded. Leaving them alone is right for both.
fn Surface.set_aside_coincident_rims(edit self) {
  var spots = List<Spot>()
  for corner in 0..u32(@corners.size) {
    if @corners[corner].has_twin() { continue }

    position = @position_at(corner)
    reach = coincident_share * (@position_at(next(corner)) - position).length()
    spots.push(Spot { corner, position, reach })
  }

  for corner in coincident.find(spots) { @set_aside(corner) }
}

// A fan that had one of a spike's triangles would be as long, and near every other spike.
fn Surface.set_aside_spikes(edit self) {
  tips = spikes.find_tips(self)
  for tip in tips {
    for corner in [tip, next(tip), previous(tip)] { @set_aside(corner) }
  }

  @spike_tips = tips
}

fn Surface.assign_roles(edit self) {
  var corner_counts = List.filled(@vertices.size, u32(0))
  for index, corner in @corners {
    corner_counts[corner.vertex] += 1
    edit vertex = @vertices[corner.vertex]
    if vertex.corner == no_corner or not corner.has_twin() { vertex.corner = u32(index) }
  }

  for vertex, corner_count in corner_counts {
    if @vertices[vertex].role is not :set_aside {
      @vertices[vertex].role = @find_role(u32(vertex), corner_count)
    }
  }
}

fn Surface.find_role(self, vertex: u32, corner_count: u32) -> Role {
  if corner_count == 0 { return :unused }

  var walked = 0, seam_count = 0
  for corner in @around(vertex) {
    walked += 1
    if @is_seam(corner) { seam_count += 1 }
  }

  // A walk misses some corners where two sheets are pinched together at a point.
  if walked != corner_count { return :set_aside }
  sound_role(@is_on_rim(vertex), seam_count)
}

table sound_role(is_on_rim: Bool, seam_count: Int) -> Role {
  false | 0 => :inner
  false | 2 => :seam
  true  | 0 => :rim
  _     | _ => :junction
}

pub fn Surface.position_at(self, corner: u32) -> Vec3<F64> {
  @vertices[@corners[corner].vertex].position
}

pub fn Surface.face(self, triangle: u32) -> Face {
  first = triangle * 3
  [@position_at(first), @position_at(first + 1), @position_at(first + 2)]
}

pub fn Surface.piece_of(self, triangle: u32) -> u32 { @pieces[@corners[triangle * 3].vertex] }

pub fn Surface.normal(self, triangle: u32) -> Vec3<F64> { normal_of(@face(triangle)) }

pub fn Surface.has_area(self, triangle: u32) -> Bool { @normal(triangle).length_squared() != 0.0 }

pub fn Surface.middle(self, triangle: u32) -> Vec3<F64> { middle_of(@face(triangle)) }

// A new tree with a box around every triangle, for a surface that has had no collapse.
pub fn Surface.boxes(self) -> BoxTree<Box3> {
  BoxTree.new(
    @corners.size / 3,
    triangle => @middle(triangle).to_f32(),
    triangle => box_of(@face(triangle)),
  )
}

pub fn Surface.is_on_rim(self, vertex: u32) -> Bool {
  not @corners[@vertices[vertex].corner].has_twin()
}

// Whether the triangles on an edge's two sides give either of its ends different uvs.
pub fn Surface.is_seam(self, edge: u32) -> Bool {
  twin = @corners[edge].twin
  if twin == no_corner { return false }
  @corners[edge].uv != @corners[next(twin)].uv or @corners[next(edge)].uv != @corners[twin].uv
}

pub fn Surface.is_border(self, edge: u32) -> Bool {
  not @corners[edge].has_twin() or @is_seam(edge)
}

pub type Walk { corners: [Corner], start: u32, current: u32 }

// The corners at a vertex, counterclockwise. The vertex can't be set aside or unused.
pub fn Surface.around(self, vertex: u32) -> Walk { @walk_from(@vertices[vertex].corner) }

pub fn Surface.walk_from(self, start: u32) -> Walk {
  Walk { corners: @corners, start, current: start }
}

// The corner that a walk gives after so many others, or none if it has ended by then.
pub spec fn Walk.ahead(self, steps: Int) -> u32? {
  if steps <= 0 {
    return if @current == no_corner { none } else { @current }
  }

  corner = try @ahead(steps - 1)
  following = (try @corners.get(corner / 3 * 3 + (corner + 2) % 3)).twin
  if following == @start or following == no_corner { none } else { following }
}

// It's what's left of another walk, after so many steps.
pub spec fn Walk.continues(self, walk: Walk, steps: Int) -> Bool {
  identical(@corners, walk.corners) and @start == walk.start and @ahead(0) == walk.ahead(steps)
}

pub proof fn stays_ended(walk: Walk, end: Int, steps: Int) {
  require 0 <= end <= steps, walk.ahead(end) is none
  claim walk.ahead(steps) is none
}

pub Walk is Iterator {
  fn next(edit self) -> u32? {
    corner = @current
    if corner == no_corner { return none }
    following = @corners[previous(corner)].twin
    @current = if following == @start { no_corner } else { following }
    corner
  }
}

// A corner has only changed if its wedge was stretched, and then has the target's vertex, and the
// target's uv for that side.
pub spec fn Surface.is_stretched_from(self, before: Surface, fan: Fan, target: Target) -> Bool {
  every index, corner in @corners {
    (before.corners.get(index) is some(was)
        and was.vertex == corner.vertex
        and identical(was.uv, corner.uv))
      or (corner.vertex == target.vertex and any wedge in fan.wedges {
        wedge.corner == index
          and not wedge.touches(target.vertex)
          and wedge.side < 2
          and identical(corner.uv, target.uvs[wedge.side])
      })
  }
}

// A wedge has just one corner at the center, so a stretched triangle keeps the other two, and is
// the very one that was checked.
proof fn stretching_flips_nothing(before: Surface, after: Surface, fan: Fan, target: Target) {
  require identical(after.scan, before.scan), fan.is_in(before)
  require after.is_stretched_from(before, fan, target)
  require before.has_no_flips(), fan.flips_nothing(before.scan, target.vertex)
  claim after.has_no_flips()
}

// Moves a fan's center onto a target that keeps its connections.
pub fn Surface.collapse(edit self, fan: Fan, target: Target) {
  proved require target.is_in(@scan)
  proved require fan.is_in(self)
  claim identical(@scan, old @scan) and @is_stretched_from(old self, fan, target)
  claim if (old self).has_no_flips() and fan.flips_nothing(@scan, target.vertex) { @has_no_flips() }

  for wedge in fan.wedges {
    if wedge.start.vertex == target.vertex {
      @remove_triangle(wedge.corner)
    } else if wedge.end.vertex == target.vertex {
      @remove_triangle(previous(wedge.corner))
    } else {
      @corners[wedge.corner].vertex = target.vertex
      @corners[wedge.corner].uv = target.uvs[wedge.side]
    }
  }

  @vertices[fan.center].role = :unused
  for wedge in fan.wedges {
    if wedge.touches(target.vertex) { continue }
    for corner in [wedge.corner, next(wedge.corner), previous(wedge.corner)] { @mend_start(corner) }
  }

  prove if (old self).has_no_flips() and fan.flips_nothing(@scan, target.vertex) {
    @has_no_flips()
  } by {
    stretching_flips_nothing(old self, self, fan, target)
  }
}

// One edge shrinks to nothing, so the triangles beyond the other two become neighbors.
fn Surface.remove_triangle(edit self, edge: u32) {
  @join(@corners[next(edge)].twin, @corners[previous(edge)].twin)
  @triangles.remove(edge / 3)
}

// Gives a corner's vertex a new place to start its walks, if the old one has vanished.
fn Surface.mend_start(edit self, corner: u32) {
  vertex = @corners[corner].vertex
  if @vertices[vertex].role is :set_aside { return }
  if @triangles.is_alive[@vertices[vertex].corner / 3] { return }

  var start = corner
  if @is_on_rim(vertex) {
    while @corners[start].has_twin() { start = next(@corners[start].twin) }
  }

  @vertices[vertex].corner = start
}
