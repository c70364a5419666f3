// Finds the spikes that a scanner's failed readings make.
import sorted
import vectors { Vec3 }
import ./surface { Surface, next, previous }

// The angles at a spike's tip add up to less than this, so it's 5 times as long as it is around.
const max_tip_angle = 0.2

// Its triangles are also over this many times as long as the scan's fine edges. A sharp point that
// was really scanned has triangles like the rest.
const least_length_ratio = 16.0

// The corner at the tip of each triangle that's in a spike. The surface's edges have to have been
// paired.
pub fn find_tips(surface: Surface) -> List<u32> {
  least_length = least_length_ratio * fine_length(surface)
  var tips = find_sharp_corners(surface).filter(corner => {
    (to_start, to_end) = edges_at(surface, corner)
    min(to_start.length(), to_end.length()) > least_length and surface.has_area(corner / 3)
  })

  tips.sort()
  tips.dedup_by(corner => corner / 3)
  tips
}

// About a quarter of the edges that have any length are shorter than this.
fn fine_length(surface: Surface) -> F64 {
  var lengths = List.filled_by(
    surface.corners.size / 3,
    triangle => edges_at(surface, u32(3 * triangle)).0.length(),
  )
  lengths.retain(length => length > 0.0)
  if lengths.is_empty() { return 0.0 }

  sorted.select_nth(edit lengths, lengths.size / 4, (a, b) => a < b)
  lengths[lengths.size / 4]
}

// The corners of each fan whose angles add up to little. Where dropouts have been welded, one
// vertex has many fans.
fn find_sharp_corners(surface: Surface) -> List<u32> {
  var sharp = List<u32>(), is_seen = List.filled(surface.corners.size, false)
  for must_lack_twin in [true, false] {  // A fan with two ends is walked from the first.
    for start in 0..u32(surface.corners.size) {
      if is_seen[start] or (must_lack_twin and surface.corners[start].has_twin()) { continue }

      var angle = 0.0
      for corner in surface.walk_from(start) {
        is_seen[corner] = true
        if angle >= max_tip_angle or not surface.has_area(corner / 3) { continue }

        (to_start, to_end) = edges_at(surface, corner)
        angle += to_start.cross(to_end).length().atan2(to_start.dot(to_end))
      }

      if angle < max_tip_angle { sharp.append(surface.walk_from(start).list()) }
    }
  }

  sharp
}

fn edges_at(surface: Surface, corner: u32) -> (Vec3<F64>, Vec3<F64>) {
  origin = surface.position_at(corner)
  (surface.position_at(next(corner)) - origin, surface.position_at(previous(corner)) - origin)
}
