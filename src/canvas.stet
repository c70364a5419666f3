// Finds where the surface shows a uv, anywhere in an island.
import graph { UnionFind }
import vectors { Vec2, vec2, vec3 }
import ./borders { Mark, max_slip }
import ./box_tree { Box3, BoxTree, Extent }
import ./fan { Fan, Target, Wedge }
import ./surface { Surface, next, previous }
import ./swatch { Swatch }

// A box in space and in the texture. Either alone would make some searches slow: a mirrored copy of
// a uv can be far away, and a patch of one color has the same uv everywhere.
pub type Region { box: Box3, low_uv: Vec2<F32>, high_uv: Vec2<F32> }

pub Region is Extent {
  fn empty() -> Region {
    far = vec2(F32.infinity(), F32.infinity())
    Region { box: Box3.empty(), low_uv: far, high_uv: -far }
  }

  fn union(self, other: Region) -> Region {
    Region {
      box: @box.union(other.box),
      low_uv: @low_uv.min(other.low_uv),
      high_uv: @high_uv.max(other.high_uv),
    }
  }

  // Here touching is enough, since a region is often flat.
  fn overlaps(self, other: Region) -> Bool {
    @box.intersects(other.box)
      & (@low_uv.x <= other.high_uv.x)
      & (other.low_uv.x <= @high_uv.x)
      & (@low_uv.y <= other.high_uv.y)
      & (other.low_uv.y <= @high_uv.y)
  }
}

// It has each uv that the triangle would do for, so it's wider if that's on a border.
pub fn region_of(swatch: Swatch) -> Region {
  [a, b, c] = swatch.corners
  slip = if swatch.is_border[..].has(true) { vec2(max_slip, max_slip) } else { Vec2.zero() }
  Region {
    box: Box3.from_points([a.position.to_f32(), b.position.to_f32(), c.position.to_f32()]),
    low_uv: (a.uv.min(b.uv).min(c.uv) - slip).to_f32(),
    high_uv: (a.uv.max(b.uv).max(c.uv) + slip).to_f32(),
  }
}

// It overlaps the region of each triangle on which a mark would have shifted by `reach` or less.
pub fn region_around(mark: Mark, reach: F64) -> Region {
  away = vec3(reach, reach, reach)
  Region {
    box: Box3 { low: (mark.position - away).to_f32(), high: (mark.position + away).to_f32() },
    low_uv: mark.uv.to_f32(),
    high_uv: mark.uv.to_f32(),
  }
}

// The least that a mark could have shifted on a triangle in the region.
fn Region.least_shift_of(self, mark: Mark) -> F64 {
  uv = mark.uv.to_f32()
  if not (@low_uv.x <= uv.x <= @high_uv.x and @low_uv.y <= uv.y <= @high_uv.y) {
    return F64.infinity()
  }

  (mark.position.max(@box.low.to_f64()).min(@box.high.to_f64()) - mark.position).length()
}

pub type Canvas {
  pub readonly islands: List<u32>,  // Each triangle's, which no collapse changes.
  regions: BoxTree<Region>,         // Around each triangle that's left.
}

// A triangle that shows a mark's uv, and how far from the mark that is.
pub data Landing { triangle: u32, shift: F64 }

pub fn Canvas.new(surface: Surface) -> Canvas {
  Canvas {
    islands: find_islands(surface),
    regions: BoxTree.new(
      surface.corners.size / 3,
      triangle => surface.middle(triangle).to_f32(),
      triangle => region_of(swatch_of(surface, triangle)),
    ),
  }
}

fn find_islands(surface: Surface) -> List<u32> {
  var joined = UnionFind.new()
  for edge, corner in surface.corners {
    if corner.twin < edge and not surface.is_seam(u32(edge)) {
      _ = joined.union(edge / 3, corner.twin / 3)
    }
  }

  List.filled_by(surface.corners.size / 3, triangle => u32(joined.find(triangle)))
}

// Follows a collapse that the surface has just made.
pub fn Canvas.update(edit self, surface: Surface, fan: Fan) {
  for wedge in fan.wedges {
    triangle = wedge.triangle()
    is_alive = surface.triangles.is_alive[triangle]
    region = if is_alive { region_of(swatch_of(surface, triangle)) } else { Region.empty() }
    @regions.set(triangle, region)
  }
}

// The nearest landing in an island that's outside a fan, if there's one within `reach`. It settles
// for `enough`, since a noisy texture may show each uv all over the scan.
pub fn Canvas.nearest(
  self,
  surface: Surface,
  fan: Fan,
  mark: Mark,
  island: u32,
  reach: F64,
  enough: F64,
) -> Landing? {
  claim if result is some(landing) {
    landing.shift == @shift_on(surface, fan, mark, island, landing.triangle)
  }

  found = try @regions.nearest(
    reach,
    enough,
    region => region.least_shift_of(mark),
    triangle => @shift_on(surface, fan, mark, island, triangle),
  )
  Landing { triangle: found.item, shift: found.distance }
}

// It's infinite for a triangle that's in the fan, or in another island.
pub fn Canvas.shift_on(
  self,
  surface: Surface,
  fan: Fan,
  mark: Mark,
  island: u32,
  triangle: u32,
) -> F64 {
  if fan.has_triangle(triangle) or @islands[triangle] != island { return F64.infinity() }
  swatch_of(surface, triangle).shift_of(mark)
}

pub fn corners_of(surface: Surface, triangle: u32) -> [Mark; 3] {
  first = triangle * 3
  [mark_at(surface, first), mark_at(surface, first + 1), mark_at(surface, first + 2)]
}

fn mark_at(surface: Surface, corner: u32) -> Mark {
  Mark { position: surface.position_at(corner), uv: surface.corners[corner].uv.vector() }
}

pub fn swatch_of(surface: Surface, triangle: u32) -> Swatch {
  first = triangle * 3
  Swatch {
    corners: corners_of(surface, triangle),
    is_border: [
      surface.is_border(first),
      surface.is_border(first + 1),
      surface.is_border(first + 2),
    ],
  }
}

// What a collapse would make of a wedge that doesn't vanish.
pub fn stretched_swatch(surface: Surface, fan: Fan, wedge: Wedge, target: Target) -> Swatch {
  // Where the wedge beside it vanishes, it takes over that one's outer edge.
  var outgoing = wedge.corner, incoming = previous(wedge.corner)
  for other in fan.wedges {
    if not other.touches(target.vertex) { continue }
    if other.end.vertex == wedge.start.vertex { outgoing = next(other.corner) }
    if other.start.vertex == wedge.end.vertex { incoming = next(other.corner) }
  }

  outer = next(wedge.corner)
  Swatch {
    corners: [
      Mark { position: target.position, uv: target.uvs[wedge.side].vector() },
      mark_at(surface, outer),
      mark_at(surface, previous(wedge.corner)),
    ],
    is_border: [surface.is_border(outgoing), surface.is_border(outer), surface.is_border(incoming)],
  }
}
