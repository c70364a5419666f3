// The distance from a point of the scan to where one triangle shows that point's uv.
import vectors { Vec2, Vec3 }
import ./borders { Mark, max_slip }
import ./distance { Facet }

// A triangle with its part of the texture. Edge i goes from corner i to the next.
pub data Swatch { corners: [Mark; 3], is_border: [Bool; 3] }

// A middle's position and uv are rounded, which mustn't move it off an edge or count as a shift.
const rounding = 1e-12

// It's infinite if the triangle doesn't show the uv, and it isn't just beyond a rim or a seam.
pub fn Swatch.shift_of(self, mark: Mark) -> F64 {
  @shift_within(mark) else @shift_beyond_borders(mark)
}

// It's none unless the triangle itself shows the uv, which is quick to find.
pub fn Swatch.shift_within(self, mark: Mark) -> F64? {
  squared = try if @area() == 0.0 { @to_smear_squared(mark) } else { @to_point_squared(mark) }
  if squared <= rounding * rounding * mark.position.length_squared() { 0.0 } else { squared.sqrt() }
}

// Twice its area in the texture, which is negative if that's mirrored.
fn Swatch.area(self) -> F64 { @edge(0).cross(@edge(1)) }

fn Swatch.edge(self, i: Int) -> Vec2<F64> { @corners[(i + 1) % 3].uv - @corners[i].uv }

// A triangle with some area in the texture shows each of its uvs at one point.
fn Swatch.to_point_squared(self, mark: Mark) -> F64? {
  [a, b, c] = @corners
  (to_a, to_b, to_c, scale) = (a.uv - mark.uv, b.uv - mark.uv, c.uv - mark.uv, 1.0 / @area())
  (of_a, of_b, of_c) =
    (to_b.cross(to_c) * scale, to_c.cross(to_a) * scale, to_a.cross(to_b) * scale)
  if not ((of_a >= -rounding) & (of_b >= -rounding) & (of_c >= -rounding)) { return none }

  offset = (a.position - mark.position) * of_a
    + (b.position - mark.position) * of_b
    + (c.position - mark.position) * of_c
  offset.length_squared()
}

// One with no area there shows a single uv all over, or each uv of a line along a stripe.
fn Swatch.to_smear_squared(self, mark: Mark) -> F64? {
  [a, b, c] = @corners
  line = if a.uv == b.uv { c.uv - a.uv } else { b.uv - a.uv }
  if line == Vec2.zero() {
    if mark.uv != a.uv { return none }
    return Facet.new([a.position, b.position, c.position]).distance_squared(mark.position)
  }

  if line.cross(mark.uv - a.uv).abs() > rounding * line.length() * (line.length() + a.uv.length()) {
    return none
  }

  var stripe: (Vec3<F64>, Vec3<F64>)? = none
  for (from, to) in [(a, b), (b, c), (c, a)] {
    (before, after) = (line.dot(from.uv - mark.uv), line.dot(to.uv - mark.uv))
    if before != 0.0 and before.sign() != -after.sign() { continue }

    end = if before == 0.0 {
      from.position
    } else {
      from.position.mix(to.position, before / (before - after))
    }

    stripe = (stripe?.0 else end, end)
  }

  stripe.map(((start, end)) => distance.to_segment_squared(mark.position, start, end))
}

// A border may have slipped off the uv, and then the point of it whose uv is nearest stands in.
fn Swatch.shift_beyond_borders(self, mark: Mark) -> F64 {
  var least = F64.infinity()
  for i in 0..3 {
    if not @is_border[i] { continue }

    (from, to, edge) = (@corners[i], @corners[(i + 1) % 3], @edge(i))
    offset = mark.uv - from.uv
    if edge.cross(offset) * @area() > 0.0 { continue }  // It's on the triangle's own side.

    share = if edge == Vec2.zero() {
      distance.share_along(mark.position, from.position, to.position)
    } else {
      (offset.dot(edge) / edge.length_squared()).clamp(0.0, 1.0)
    }

    if (offset - edge * share).length() <= max_slip + rounding {
      least = min(least, (from.position.mix(to.position, share) - mark.position).length())
    }
  }

  least
}
