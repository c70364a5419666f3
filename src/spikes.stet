// Finds the spikes that a scanner's failed readings make, and then the ones that come near a box.
//
// A box around a long, slanted triangle overlaps much of the scan, so with thousands of those,
// every search would take linear time. Spikes are set aside, and kept in a tree whose shapes taper
// as they do.
import sorted
import vectors { Vec3 }
import ./box_tree { Box3, BoxTree, Extent }
import ./surface { Surface, next, previous }

// The angles at a spike's tip add up to less than this, so it's 5 times as long as it is around.
const max_tip_angle = 0.2

// Its triangles are also over this many times as long as the scan's fine edges. A sharp point that
// was really scanned has triangles like the rest.
const least_length_ratio = 16.0

// What a box passes through, as it moves and grows evenly from `tip` to `foot`.
type Taper { tip: Box3, foot: Box3 }

Taper is Extent {
  fn empty() -> Taper { Taper { tip: Box3.empty(), foot: Box3.empty() } }

  fn union(self, other: Taper) -> Taper {
    Taper { tip: @tip.union(other.tip), foot: @foot.union(other.foot) }
  }

  // It takes the other as a plain box. Each of that one's sides rules out part of the way.
  fn overlaps(self, other: Taper) -> Bool {
    box = other.tip.union(other.foot)
    var way = Stretch { from: 0.0, to: 1.0 }
    for axis in 0..3 {
      way.keep_below(@tip.low.component(axis), @foot.low.component(axis), box.high.component(axis))
      way.keep_below(
        -@tip.high.component(axis),
        -@foot.high.component(axis),
        -box.low.component(axis),
      )
    }

    way.from <= way.to
  }
}

// Part of the way from a tip, at 0, to a foot, at 1.
type Stretch { from: F64, to: F64 }

// Keeps the part where a number that changes evenly along the way is no more than `limit`.
fn Stretch.keep_below(edit self, at_tip: F32, at_foot: F32, limit: F32) {
  if at_tip <= limit and at_foot <= limit { return }

  share = (F64(limit) - F64(at_tip)) / (F64(at_foot) - F64(at_tip))
  if at_tip <= limit {
    @to = min(@to, share)
  } else if at_foot <= limit {
    @from = max(@from, share)
  } else {
    @to = -1.0
  }
}

pub type Spikes { pub readonly triangles: List<u32>, tapers: BoxTree<Taper> }

pub fn Spikes.empty() -> Spikes {
  Spikes { triangles: [], tapers: BoxTree.new(0, _ => Vec3.zero(), _ => Taper.empty()) }
}

// The surface's edges have to have been paired.
pub fn Spikes.find(surface: Surface) -> Spikes {
  least_length = least_length_ratio * fine_length(surface)
  var tips = find_sharp_corners(surface).filter(corner => {
    (to_start, to_end) = edges_at(surface, corner)
    min(to_start.length(), to_end.length()) > least_length and surface.has_area(corner / 3)
  })

  tips.sort()
  tips.dedup_by(corner => corner / 3)
  tapers = BoxTree.new(
    tips.size,
    spike => surface.middle(tips[spike] / 3).to_f32(),
    spike => {
      [tip, start, end] = [tips[spike], next(tips[spike]), previous(tips[spike])]
      Taper {
        tip: Box3.from_points([surface.position_at(tip).to_f32()]),
        foot: Box3.from_points([
          surface.position_at(start).to_f32(),
          surface.position_at(end).to_f32(),
        ]),
      }
    },
  )

  Spikes { triangles: tips.map(corner => corner / 3), tapers }
}

// About a quarter of the edges that have any length are shorter than this.
fn fine_length(surface: Surface) -> F64 {
  var lengths = List.filled_by(
    surface.corners.size / 3,
    triangle => edges_at(surface, u32(3 * triangle)).0.length(),
  )
  lengths.retain(length => length > 0.0)
  if lengths.is_empty() { return 0.0 }

  sorted.select_nth(edit lengths, lengths.size / 4, (a, b) => a < b)
  lengths[lengths.size / 4]
}

// The corners of each fan whose angles add up to little. Where dropouts have been welded, one
// vertex has many fans.
fn find_sharp_corners(surface: Surface) -> List<u32> {
  var sharp = List<u32>(), is_seen = List.filled(surface.corners.size, false)
  for must_lack_twin in [true, false] {  // A fan with two ends is walked from the first.
    for start in 0..u32(surface.corners.size) {
      if is_seen[start] or (must_lack_twin and surface.corners[start].has_twin()) { continue }

      var angle = 0.0
      for corner in surface.walk_from(start) {
        is_seen[corner] = true
        if angle >= max_tip_angle or not surface.has_area(corner / 3) { continue }

        (to_start, to_end) = edges_at(surface, corner)
        angle += to_start.cross(to_end).length().atan2(to_start.dot(to_end))
      }

      if angle < max_tip_angle { sharp.append(surface.walk_from(start).list()) }
    }
  }

  sharp
}

fn edges_at(surface: Surface, corner: u32) -> (Vec3<F64>, Vec3<F64>) {
  origin = surface.position_at(corner)
  (surface.position_at(next(corner)) - origin, surface.position_at(previous(corner)) - origin)
}

// The triangles that may reach into a box, or touch it.
pub fn Spikes.near(self, box: Box3) -> List<u32> {
  if @triangles.is_empty() { return [] }
  @tapers.overlapping(Taper { tip: box, foot: box }).map(spike => @triangles[spike])
}
