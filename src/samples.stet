// Points of the scan that are measured again and again. Each belongs to a triangle of the surface,
// and a collapse shares out its fan's samples among the triangles that are left.
import ./fan { Fan }

// Each triangle's samples are a linked list.
pub data Sample<Point: Plain> { point: Point, next: u32 }

const no_sample = u32.max_value()

// `triangle` is the one that the sample is from, until it's sent to the one that a collapse would
// hand it to.
pub data Move { sample: u32, triangle: u32, from: ProofOnly<u32> }

pub type Samples<Point: Plain> {
  pub readonly all: List<Sample<Point>>,
  firsts: List<u32>,               // The start of each triangle's list.
  pub readonly moves: List<Move>,  // Those of the collapse that was measured last.
}

pub fn Samples.new(triangle_count: Size) -> Samples<Point> {
  Samples { all: [], firsts: List.filled(triangle_count, no_sample), moves: [] }
}

pub fn Samples.reserve(edit self, count: Size) { @all.reserve(count) }

pub fn Samples.add(edit self, point: Point, triangle: u32) {
  next = replace(edit @firsts[triangle], u32(@all.size))
  @all.push(Sample { point, next })
}

pub fn Samples.prefetch(self, triangle: u32) { @firsts.prefetch(triangle) }

// Each move from this one on still has the triangle that it's from.
pub spec fn Samples.are_unsent_from(self, first: Int) -> Bool {
  every index, move in @moves { index < first or move.triangle == move.from }
}

// Starts the moves afresh, with the first sample of each of a fan's triangles. The caller then
// visits each move in turn, while more are added, and says where it goes.
pub fn Samples.start_moves(edit self, fan: Fan) {
  claim @are_unsent_from(0)

  @moves.clear()
  for wedge in fan.wedges { @line_up(@firsts[wedge.triangle()], wedge.triangle()) }
}

// Returns a move's point, and adds a move for the next sample on its triangle. So the fan's lists
// are walked side by side, and their cache misses overlap.
pub inline fn Samples.visit(edit self, move: Int) -> Point {
  Move { sample, triangle, .. } = @moves[move]
  Sample { point, next } = @all[sample]
  @line_up(next, triangle)
  point
}

inline fn Samples.line_up(edit self, sample: u32, triangle: u32) {
  if sample == no_sample { return }
  @all.prefetch(sample)
  @moves.push(Move { sample, triangle, from: proof_only(triangle) })
}

pub inline fn Samples.send(edit self, move: Int, triangle: u32) { @moves[move].triangle = triangle }

// Makes the moves, once all of them have been visited.
pub fn Samples.accept(edit self, fan: Fan) {
  for wedge in fan.wedges { @firsts[wedge.triangle()] = no_sample }
  for move in @moves {
    @all[move.sample].next = replace(edit @firsts[move.triangle], move.sample)
  }
}
