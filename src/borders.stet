// Keeps rims and seams where the scan had them, on the surface and in the texture.
//
// Each edge along a border remembers the scan's vertices that it has replaced, and is always
// measured against those, so small slips can't add up.
import vectors { Vec2, Vec3 }
import ./distance
import ./fan { Fan, Wedge }
import ./surface { Surface }

// How far a border may move however loose the error limit is, as a share of the square root of the
// scan's area. That's about a pixel on a screen, and unlike a bounding box it ignores stray specks.
const outline_share = 0.001

// How far the texture may slip at a border. It's one texel of a 2,048 by 2,048 image.
const max_slip = 1.0 / 2048.0

data Mark { position: Vec3<F64>, uv: Vec2<F64> }

pub type Borders {
  tolerance: F64,
  // By the vertices that an edge goes from and to. A seam's two sides go opposite ways, so each has
  // its own marks, with its own uvs.
  marks: Map<(u32, u32), List<Mark>>,
}

pub fn Borders.new(surface: Surface) -> Borders {
  var area = 0.0
  for triangle in 0..u32(surface.corners.size / 3) {
    area += surface.normal(triangle).length() / 2.0
  }

  Borders { tolerance: outline_share * area.sqrt(), marks: Map() }
}

// How far a border would be from the scan's without the fan's center, or none if that would spoil
// its outline or smear its texture. It's 0 if the center isn't on a border.
pub fn Borders.gap_without(self, fan: Fan) -> F64? {
  var gap = 0.0
  for side in 0..fan.border_count() {
    wedges = fan.side(side)
    (from, to) = (wedges[wedges.size - 1].end, wedges[0].start)
    for mark in @marks_along(fan, wedges) {
      gap = max(gap, distance.to_segment_squared(mark.position, from.position, to.position).sqrt())
      share = distance.share_along(mark.position, from.position, to.position)
      slip = (from.uv.vector().mix(to.uv.vector(), share) - mark.uv).length()
      if not (gap <= @tolerance and slip <= max_slip) { return none }
    }
  }

  gap
}

// Joins the two border edges on each side of a fan whose center is being removed.
pub fn Borders.remove_center(edit self, fan: Fan) {
  for side in 0..fan.border_count() {
    wedges = fan.side(side)
    (from, to) = (wedges[wedges.size - 1].end.vertex, wedges[0].start.vertex)
    @marks[(from, to)] = @marks_along(fan, wedges)
    _ = @marks.swap_remove((from, fan.center))
    _ = @marks.swap_remove((fan.center, to))
  }
}

// The fan's center, and the marks of the border edges into and out of it on one side.
fn Borders.marks_along(self, fan: Fan, wedges: [Wedge]) -> List<Mark> {
  (from, to) = (wedges[wedges.size - 1].end.vertex, wedges[0].start.vertex)
  var along: List<Mark> = [Mark { position: fan.position, uv: wedges[0].uv.vector() }]
  for edge in [(from, fan.center), (fan.center, to)] {
    if @marks.get(edge) is some(marks) { along.extend(marks) }
  }

  along
}
