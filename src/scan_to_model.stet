// Measures the deviation from the scan to the model. ModelToScan measures the way back.
//
// A quadric error isn't a distance, so it only sets the order. Here, each vertex of the scan and
// the middle of each of its triangles is a sample, which belongs to a triangle that's near it. A
// collapse shares out its fan's samples among the new triangles, and measures each one again.
import vectors { Vec3 }
import ./distance { Facet }
import ./fan { Fan, Target }
import ./surface { Surface }

// Each triangle's samples are a linked list.
data Sample { position: Vec3<F64>, next: u32 }

const no_sample = u32.max_value()

// A triangle as it would be after a collapse.
data Patch { triangle: u32, facet: Facet }

data Move { sample: u32, triangle: u32 }

pub type ScanToModel {
  samples: List<Sample>,
  first_samples: List<u32>,
  // These describe the collapse that was measured last.
  patches: List<Patch> = [],
  moves: List<Move> = [],
  center_triangle: u32 = 0,
}

// A vertex only becomes a sample when it's removed. Until then it's on the surface.
pub fn ScanToModel.new(surface: Surface) -> ScanToModel {
  count = surface.corners.size / 3
  ScanToModel {
    samples: List.filled_by(count, triangle => Sample {
      position: surface.middle(u32(triangle)),
      next: no_sample,
    }),
    first_samples: List.filled_by(count, triangle => u32(triangle)),
  }
}

pub fn ScanToModel.prefetch(self, triangle: u32) { @first_samples.prefetch(triangle) }

// Returns a distance that no sample would be farther than after a collapse, given one that none is
// farther than now. It gives up, and returns none, as soon as one is beyond `limit`.
pub fn ScanToModel.measure(
  edit self,
  fan: Fan,
  target: Target,
  deviation: F64,
  limit: F64,
) -> F64? {
  claim if result is some(worst) { deviation <= worst <= limit }

  @patches.clear()
  @moves.clear()
  for stretched in fan.stretched(target) {
    @patches.push(Patch { triangle: stretched.wedge.triangle(), facet: Facet.new(stretched.face) })
  }

  (center_triangle, center_squared) = land(@patches, fan.position, deviation * deviation)
  @center_triangle = center_triangle
  var worst_squared = center_squared

  // The lists are walked side by side, so that their cache misses overlap.
  for wedge in fan.wedges { @line_up(@first_samples[wedge.triangle()]) }
  var index = 0
  while index < @moves.size {
    if worst_squared > limit * limit { return none }

    sample = @samples[@moves[index].sample]
    @line_up(sample.next)
    (triangle, squared) = land(@patches, sample.position, deviation * deviation)
    @moves[index].triangle = triangle
    worst_squared = max(worst_squared, squared)
    index += 1
  }

  worst = max(deviation, worst_squared.sqrt())
  if worst <= limit { worst } else { none }
}

// Adds a sample to the moves, whose triangle is filled in when its turn comes.
fn ScanToModel.line_up(edit self, sample: u32) {
  if sample == no_sample { return }
  @samples.prefetch(sample)
  @moves.push(Move { sample, triangle: 0 })
}

// Returns the nearest triangle and the square of its distance. To save time, it settles for one
// that's straight below the point and near enough.
fn land(patches: [Patch], point: Vec3<F64>, enough_squared: F64) -> (u32, F64) {
  for patch in patches {
    if patch.facet.height_squared(point) is some(squared) and squared <= enough_squared {
      return (patch.triangle, squared)
    }
  }

  var nearest = (patches[0].triangle, patches[0].facet.distance_squared(point))
  for patch in patches[1..] {
    squared = patch.facet.distance_squared(point)
    if squared < nearest.1 { nearest = (patch.triangle, squared) }
  }

  nearest
}

// Moves the samples for the collapse that was measured last.
pub fn ScanToModel.accept(edit self, fan: Fan) {
  for wedge in fan.wedges { @first_samples[wedge.triangle()] = no_sample }

  @moves.push(Move { sample: u32(@samples.size), triangle: @center_triangle })
  @samples.push(Sample { position: fan.position, next: no_sample })
  for move in @moves {
    @samples[move.sample].next = replace(edit @first_samples[move.triangle], move.sample)
  }
}
