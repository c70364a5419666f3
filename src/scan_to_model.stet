// Measures the deviation from the scan to the model. ModelToScan measures the way back.
//
// A quadric error isn't a distance, so it only sets the order. Here, each vertex of the scan and
// the middle of each of its triangles is a sample, which belongs to a triangle that's near it. A
// collapse shares out its fan's samples among the new triangles, and measures each one again.
import vectors { Vec3 }
import ./distance { Facet }
import ./fan { Fan, Target }
import ./samples { Samples }
import ./surface { Surface }

// A triangle as it would be after a collapse.
data Patch { triangle: u32, facet: Facet }

pub type ScanToModel {
  samples: Samples<Vec3<F64>>,
  // These describe the collapse that was measured last.
  patches: List<Patch> = [],
  center_triangle: u32 = 0,
}

// A vertex only becomes a sample when it's removed. Until then it's on the surface.
pub fn ScanToModel.new(surface: Surface) -> ScanToModel {
  count = surface.corners.size / 3
  var samples = Samples<Vec3<F64>>.new(count)
  samples.reserve(count)
  for triangle in 0..u32(count) { samples.add(surface.middle(triangle), triangle) }
  ScanToModel { samples }
}

pub fn ScanToModel.prefetch(self, triangle: u32) { @samples.prefetch(triangle) }

// Returns a distance that no sample would be farther than after a collapse, given one that none is
// farther than now. It gives up, and returns none, as soon as one is beyond `limit`.
pub fn ScanToModel.measure(
  edit self,
  fan: Fan,
  target: Target,
  deviation: F64,
  limit: F64,
) -> F64? {
  claim if result is some(worst) { deviation <= worst <= limit }

  @patches.clear()
  for stretched in fan.stretched(target) {
    @patches.push(Patch { triangle: stretched.wedge.triangle(), facet: Facet.new(stretched.face) })
  }

  (center_triangle, center_squared) = land(@patches, fan.position, deviation * deviation)
  @center_triangle = center_triangle
  var worst_squared = center_squared

  @samples.start_moves(fan)
  var index = 0
  while index < @samples.moves.size {
    if worst_squared > limit * limit { return none }

    (triangle, squared) = land(@patches, @samples.visit(index), deviation * deviation)
    @samples.send(index, triangle)
    worst_squared = max(worst_squared, squared)
    index += 1
  }

  worst = max(deviation, worst_squared.sqrt())
  if worst <= limit { worst } else { none }
}

// Returns the nearest triangle and the square of its distance. To save time, it settles for one
// that's straight below the point and near enough.
fn land(patches: [Patch], point: Vec3<F64>, enough_squared: F64) -> (u32, F64) {
  for patch in patches {
    if patch.facet.height_squared(point) is some(squared) and squared <= enough_squared {
      return (patch.triangle, squared)
    }
  }

  var nearest = (patches[0].triangle, patches[0].facet.distance_squared(point))
  for patch in patches[1..] {
    squared = patch.facet.distance_squared(point)
    if squared < nearest.1 { nearest = (patch.triangle, squared) }
  }

  nearest
}

// Moves the samples for the collapse that was measured last.
pub fn ScanToModel.accept(edit self, fan: Fan) {
  @samples.accept(fan)
  @samples.add(fan.position, @center_triangle)
}
