// Keeps rims and seams where the scan had them, on the surface and in the texture.
//
// Each edge along a border remembers the scan's vertices that it has replaced, and is always
// measured against those, so small slips can't add up.
import vectors { Vec2, Vec3 }
import ./distance
import ./fan { Fan, Tip, Wedge }
import ./mesh { Uv }
import ./surface { Surface }

// How far a border may move however loose the error limit is, as a share of the square root of the
// scan's area. That's about a pixel on a screen, and unlike a bounding box it ignores stray specks.
const outline_share = 0.001

// How far the texture may slip at a border. It's one texel of a 2,048 by 2,048 image.
pub const max_slip = 1.0 / 2048.0

// A point of the scan, with its place in the texture.
pub data Mark { position: Vec3<F64>, uv: Vec2<F64> }

pub type Borders {
  tolerance: F64,
  // By the vertices that an edge goes from and to. A seam's two sides go opposite ways, so each has
  // its own marks, with its own uvs.
  marks: Map<(u32, u32), List<Mark>>,
}

pub fn Borders.new(surface: Surface) -> Borders {
  claim identical(result.tolerance, 0.001 * area_of(surface).sqrt())

  Borders { tolerance: outline_share * area_of(surface).sqrt(), marks: Map() }
}

fn area_of(surface: Surface) -> F64 {
  var area = 0.0
  for triangle in 0..u32(surface.corners.size / 3) {
    area += surface.normal(triangle).length() / 2.0
  }

  area
}

// What one new edge would stand for: the fan's center, and all that the two edges beside it did.
spec fn Borders.replaced(self, fan: Fan, from: u32, uv: Uv, to: u32) -> [Mark] {
  [Mark { position: fan.position, uv: uv.vector() }]
    + @marks_of(from, fan.center)
    + @marks_of(fan.center, to)
}

spec fn Borders.marks_of(self, from: u32, to: u32) -> [Mark] { @marks.get((from, to)) else [] }

// The mark is within `reach` of an edge, whose texture is within 1/2048 of the mark's there.
spec fn Mark.is_beside(self, from: Tip, to: Tip, reach: F64) -> Bool {
  share = distance.share_along(@position, from.position, to.position)
  distance.to_segment_squared(@position, from.position, to.position).sqrt() <= reach
    and (from.uv.vector().mix(to.uv.vector(), share) - @uv).length() <= 1.0 / 2048.0
}

// The edge that would join the ends of some wedges is beside all that it would stand for.
spec fn Borders.would_follow(self, fan: Fan, wedges: [Wedge], reach: F64) -> Bool {
  wedges.first() is some(first)
    and wedges.last() is some(last)
    and every mark in @replaced(fan, last.end.vertex, first.uv, first.start.vertex) {
      mark.is_beside(last.end, first.start, reach)
    }
}

// How far a border would be from the scan's without the fan's center, or none if that would spoil
// its outline or smear its texture. It's 0 if the center isn't on a border.
pub fn Borders.gap_without(self, fan: Fan) -> F64? {
  claim (result is not none) == @would_keep(fan, @tolerance)
  claim if result is some(gap) { @would_keep(fan, gap) }

  var gap = 0.0
  for side in 0..fan.border_count() { gap = max(gap, try @gap_along(fan, fan.side(side))) }
  gap
}

spec fn Borders.would_keep(self, fan: Fan, reach: F64) -> Bool {
  match fan.role {
    :rim => @would_follow(fan, fan.side(0), reach)
    :seam => @would_follow(fan, fan.side(0), reach) and @would_follow(fan, fan.side(1), reach)
    else => true
  }
}

fn Borders.gap_along(self, fan: Fan, wedges: [Wedge]) -> F64? {
  claim (result is not none) == @would_follow(fan, wedges, @tolerance)
  claim if result is some(gap) { gap >= 0.0 and @would_follow(fan, wedges, gap) }

  (from, to) = (wedges[wedges.size - 1].end, wedges[0].start)
  var gap = 0.0
  for mark in @marks_along(fan, wedges) {
    away = distance.to_segment_squared(mark.position, from.position, to.position).sqrt()
    share = distance.share_along(mark.position, from.position, to.position)
    slip = (from.uv.vector().mix(to.uv.vector(), share) - mark.uv).length()
    if not (away <= @tolerance and slip <= max_slip) { return none }
    gap = max(gap, away)
  }

  gap
}

// Joins the two border edges on each side of a fan whose center is being removed.
pub fn Borders.remove_center(edit self, fan: Fan) {
  claim if fan.role is :rim | :seam {
    any Borders.join_edges(_, _, wedges) returned _ { identical(wedges, fan.side(0)) }
  }

  claim if fan.role is :seam {
    any Borders.join_edges(_, _, wedges) returned _ { identical(wedges, fan.side(1)) }
  }

  for side in 0..fan.border_count() { @join_edges(fan, fan.side(side)) }
}

fn Borders.join_edges(edit self, fan: Fan, wedges: [Wedge]) {
  // The new edge takes over every mark, and no other edge's marks change.
  claim if wedges.first() is some(first) and wedges.last() is some(last) {
    (start, end) = (last.end.vertex, first.start.vertex)
    (fan.center == start
        or fan.center == end
        or identical(@marks_of(start, end), (old self).replaced(fan, start, first.uv, end)))
      and every edge: (u32, u32) {
        edge == (start, end)
          or edge == (start, fan.center)
          or edge == (fan.center, end)
          or identical(@marks.get(edge), (old @marks).get(edge))
      }
  }

  (from, to) = (wedges[wedges.size - 1].end.vertex, wedges[0].start.vertex)
  @marks[(from, to)] = @marks_along(fan, wedges)
  _ = @marks.swap_remove((from, fan.center))
  _ = @marks.swap_remove((fan.center, to))
}

// The fan's center, and the marks of the border edges into and out of it on one side.
fn Borders.marks_along(self, fan: Fan, wedges: [Wedge]) -> List<Mark> {
  claim wedges.first() is some(first)
    and wedges.last() is some(last)
    and identical(result[..], @replaced(fan, last.end.vertex, first.uv, first.start.vertex))

  (from, to) = (wedges[wedges.size - 1].end.vertex, wedges[0].start.vertex)
  var along: List<Mark> = [Mark { position: fan.position, uv: wedges[0].uv.vector() }]
  for edge in [(from, fan.center), (fan.center, to)] {
    if @marks.get(edge) is some(marks) { along.extend(marks) }
  }

  along
}
