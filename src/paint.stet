// Measures how far the paint has moved from where the scan had it.
//
// Each corner and middle of the scan's triangles is a sample, which belongs to a triangle of its
// island that shows its uv. A collapse shares out its fan's samples, and measures each one again.
import ./borders { Mark }
import ./canvas { Canvas, Landing, Region, corners_of, region_around, region_of, stretched_swatch }
import ./fan { Fan, Target }
import ./samples { Move, Sample, Samples }
import ./surface { Surface }
import ./swatch { Swatch }
import ./waitlist { Waitlist }

// A triangle as it would be after a collapse.
data Patch { triangle: u32, island: u32, swatch: Swatch }

// A sample that a collapse would have moved too far, and that can't land anywhere outside its fan.
// Where a texture is mirrored or repeated, another collapse can bring a copy of its uv near enough.
data Snag { sample: u32, island: u32 }

pub type Paint {
  canvas: Canvas,
  samples: Samples<Mark>,
  // A vertex's area is where its snags could land. It's only made once a collapse has been refused.
  snags: Waitlist<Snag, Region>? = none,
  patches: List<Patch> = [],  // Those of the collapse that was measured last.
}

pub fn Paint.new(surface: Surface) -> Paint {
  count = surface.corners.size / 3
  var paint = Paint { canvas: Canvas.new(surface), samples: Samples.new(count) }
  for triangle in 0..u32(count) {
    marks = corners_of(surface, triangle)
    uv = (marks[0].uv + marks[1].uv + marks[2].uv) / 3.0
    paint.samples.add(Mark { position: surface.middle(triangle), uv }, triangle)
    for i, mark in marks {
      if needs_sample(surface, triangle * 3 + u32(i)) { paint.samples.add(mark, triangle) }
    }
  }

  paint
}

// One corner stands for all of a vertex's on its side of a seam. A vertex that stays keeps its
// paint.
fn needs_sample(surface: Surface, corner: u32) -> Bool {
  vertex = surface.vertices[surface.corners[corner].vertex]
  if vertex.role is :seam { return surface.is_seam(corner) }
  vertex.role.can_move and vertex.corner == corner
}

pub fn Paint.prefetch(self, triangle: u32) {
  @samples.prefetch(triangle)
  @canvas.islands.prefetch(triangle)
}

// The move is to a patch or a triangle outside the fan, in the island that it's from, which shows
// its sample's uv within `reach`.
spec fn lands(
  move: Move,
  samples: [Sample<Mark>],
  patches: [Patch],
  rest: Canvas,
  surface: Surface,
  fan: Fan,
  reach: F64,
) -> Bool {
  sample = samples.get(move.sample) else return false
  island = rest.islands.get(move.from) else return false
  rest.shift_on(surface, fan, sample.point, island, move.triangle) <= reach
    or any patch in patches {
      patch.triangle == move.triangle
        and patch.island == island
        and patch.swatch.shift_of(sample.point) <= reach
    }
}

// Returns a shift that no sample would have passed after a collapse, given one that none has now.
// It gives up, and returns none, as soon as one is beyond `limit`.
pub fn Paint.measure(
  edit self,
  surface: Surface,
  fan: Fan,
  target: Target,
  shift: F64,
  limit: F64,
) -> F64? {
  claim if shift <= limit and result is some(worst) { shift <= worst <= limit }
  claim if limit == F64.infinity() { result is not none }

  // Each sample that it hands on is really that near, on a triangle of the island that it was in.
  claim if result is some(worst) and 0.0 <= shift and worst < F64.infinity() {
    every move in @samples.moves {
      lands(move, @samples.all, @patches, @canvas, surface, fan, worst)
    }
  }

  @patches.clear()
  for stretched in fan.stretched(target) {
    triangle = stretched.wedge.triangle()
    swatch = stretched_swatch(surface, fan, stretched.wedge, target)
    @patches.push(Patch { triangle, island: @canvas.islands[triangle], swatch })
  }

  // What held back one of a vertex's collapses usually holds back the others, and needs no search.
  if @snags is some(all)
      and all.of(fan.center).any(snag => not can_land(snag, @samples.all, @patches, limit)) {
    return none
  }

  @samples.start_moves(fan)
  var worst = shift, index = 0
  while index < @samples.moves.size {
    invariant 0 <= index <= @samples.moves.size and @samples.are_unsent_from(index)

    Move { sample, triangle, .. } = @samples.moves[index]
    (mark, island) = (@samples.visit(index), @canvas.islands[triangle])

    var landing = land(@patches, mark, island, worst)
    if landing.shift > worst {
      landing =
        @canvas.nearest(surface, fan, mark, island, min(landing.shift, limit), worst) else landing
      if landing.shift > limit {
        @add_snag(surface, fan.center, Snag { sample, island }, region_around(mark, limit))
        return none
      }

      worst = max(worst, landing.shift)
    }

    @samples.send(index, landing.triangle)
    index += 1
  }

  worst
}

fn Paint.add_snag(edit self, surface: Surface, vertex: u32, snag: Snag, region: Region) {
  var all = @snags.take() else Waitlist<Snag, Region>.new(surface)
  all.add(vertex, snag, region)
  @snags = all
}

// Returns the patch on which a mark has shifted least. To save time, it settles for `enough`.
fn land(patches: [Patch], mark: Mark, island: u32, enough: F64) -> Landing {
  claim result.shift == F64.infinity() or any patch in patches {
    patch.triangle == result.triangle
      and patch.island == island
      and patch.swatch.shift_of(mark) == result.shift
  }

  for patch in patches {
    if patch.island == island
        and patch.swatch.shift_within(mark) is some(shift)
        and shift <= enough {
      return Landing { triangle: patch.triangle, shift }
    }
  }

  var best = Landing { triangle: patches[0].triangle, shift: F64.infinity() }
  for patch in patches {
    if patch.island != island { continue }
    shift = patch.swatch.shift_of(mark)
    if shift < best.shift { best = Landing { triangle: patch.triangle, shift } }
  }

  best
}

fn can_land(snag: Snag, samples: [Sample<Mark>], patches: [Patch], limit: F64) -> Bool {
  land(patches, samples[snag.sample].point, snag.island, limit).shift <= limit
}

// Follows the collapse that was measured last, which the surface has just made. It returns the
// vertices outside the fan that should be tried again.
pub fn Paint.accept(edit self, surface: Surface, fan: Fan, limit: F64) -> List<u32> {
  @samples.accept(fan)
  @canvas.update(surface, fan)

  edit all = @snags else return []
  var changed = Region.empty()
  for patch in @patches { changed = changed.union(region_of(patch.swatch)) }
  all.update(
    fan,
    changed,
    (_, edit snags) => snags.any(snag => can_land(snag, @samples.all, @patches, limit)),
  )
}
