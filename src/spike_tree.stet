// Finds the spikes that come near a box.
//
// A box around a long, slanted triangle overlaps much of the scan, so with thousands of those,
// every search would take linear time. Spikes never move, and are kept in a tree whose shapes taper
// as they do.
import ./box_tree { Box3, BoxTree, Extent }
import ./surface { Surface, next, previous }

// What a box passes through, as it moves and grows evenly from `tip` to `foot`.
type Taper { tip: Box3, foot: Box3 }

Taper is Extent {
  fn empty() -> Taper { Taper { tip: Box3.empty(), foot: Box3.empty() } }

  fn union(self, other: Taper) -> Taper {
    Taper { tip: @tip.union(other.tip), foot: @foot.union(other.foot) }
  }

  // It takes the other as a plain box. Each of that one's sides rules out part of the way.
  fn overlaps(self, other: Taper) -> Bool {
    box = other.tip.union(other.foot)
    var way = Span { from: 0.0, to: 1.0 }
    for axis in 0..3 {
      way.keep_below(@tip.low.component(axis), @foot.low.component(axis), box.high.component(axis))
      way.keep_below(
        -@tip.high.component(axis),
        -@foot.high.component(axis),
        -box.low.component(axis),
      )
    }

    way.from <= way.to
  }
}

// Part of the way from a tip, at 0, to a foot, at 1.
type Span { from: F64, to: F64 }

// Keeps the part where a number that changes evenly along the way is no more than `limit`.
fn Span.keep_below(edit self, at_tip: F32, at_foot: F32, limit: F32) {
  if at_tip <= limit and at_foot <= limit { return }

  share = (F64(limit) - F64(at_tip)) / (F64(at_foot) - F64(at_tip))
  if at_tip <= limit {
    @to = min(@to, share)
  } else if at_foot <= limit {
    @from = max(@from, share)
  } else {
    @to = -1.0
  }
}

pub type SpikeTree { triangles: List<u32>, tapers: BoxTree<Taper> }

pub fn SpikeTree.new(surface: Surface) -> SpikeTree {
  tips = surface.spike_tips
  SpikeTree {
    triangles: tips.map(corner => corner / 3),
    tapers: BoxTree.new(
      tips.size,
      spike => surface.middle(tips[spike] / 3).to_f32(),
      spike => taper_from(surface, tips[spike]),
    ),
  }
}

fn taper_from(surface: Surface, tip: u32) -> Taper {
  (start, end) = (surface.position_at(next(tip)), surface.position_at(previous(tip)))
  Taper {
    tip: Box3.from_points([surface.position_at(tip).to_f32()]),
    foot: Box3.from_points([start.to_f32(), end.to_f32()]),
  }
}

// The triangles that may reach into a box, or touch it.
pub fn SpikeTree.near(self, box: Box3) -> List<u32> {
  if @triangles.is_empty() { return [] }
  @tapers.overlapping(Taper { tip: box, foot: box }).map(spike => @triangles[spike])
}
