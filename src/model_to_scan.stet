// Measures the deviation from the model back to the scan. ScanToModel measures the other way.
//
// All of a thin piece's scan can stay near a surface that has spread over a hole or a notch.
import vectors { Vec3 }
import ./box_tree { Box3, BoxTree }
import ./distance { Facet }
import ./face { Face, middle_of, normal_of }
import ./fan { Fan, Stretched, Target, Wedge }
import ./surface { Surface, no_corner }

// The scan's triangles, as the surface had them at first. It still has each vertex's position.
pub type ModelToScan { corners: List<Link>, boxes: BoxTree<Box3> }

data Link { vertex: u32, twin: u32 }

// The most that a collapse's points have been from the scan so far, and the scan's triangle that
// was found for the last one.
type Survey { worst: F64, limit: F64, triangle: u32 }

// If it was within its limit, it still is, and hasn't forgotten a point.
spec fn Survey.follows(self, before: Survey) -> Bool {
  identical(@limit, before.limit) and if before.worst <= @limit { before.worst <= @worst <= @limit }
}

// A web over a narrow notch can start anywhere along an edge. So at a fold, an edge is halved up to
// this many more times, until each part is known to be within twice the deviation.
const max_halvings = 5

// A walk that's longer than this is slower than a search, or is going in circles.
const max_steps = 64

// `boxes` are the surface's, with every triangle, and it has had no collapse.
pub fn ModelToScan.new(surface: Surface, take boxes: BoxTree<Box3>) -> ModelToScan {
  // The sculpture was never where these are. Leaving them out can only raise a distance.
  for triangle in surface.triangles_without_area { boxes.remove(triangle) }
  for tip in surface.spike_tips { boxes.remove(tip / 3) }

  corners = surface.corners.map(corner => Link { vertex: corner.vertex, twin: corner.twin })
  ModelToScan { corners, boxes }
}

pub fn ModelToScan.prefetch(self, triangle: u32) { @corners.prefetch(triangle * 3) }

// Returns a distance from the scan that the middle of no triangle or edge would pass after a
// collapse, given one that none does now. It returns none as soon as a point is beyond `limit`.
pub fn ModelToScan.measure(
  self,
  surface: Surface,
  fan: Fan,
  target: Target,
  deviation: F64,
  limit: F64,
) -> F64? {
  claim if deviation <= limit and result is some(worst) { deviation <= worst <= limit }

  halvings = if is_folded(fan) { max_halvings } else { 0 }
  var survey = Survey { worst: deviation, limit, triangle: 0 }
  for stretched in fan.stretched(target) {
    invariant identical(survey.limit, limit)
    invariant if deviation <= limit { deviation <= survey.worst <= limit }

    Stretched { wedge, face } = stretched
    survey.triangle = wedge.triangle()
    _ = try @probe(surface, middle_of(face), edit survey)

    // The edge to its end is the next wedge's, or an old one, or a rim that Borders measures.
    if not @probe_edge(surface, face[0], face[1], halvings, edit survey) { return none }
  }

  survey.worst
}

// Whether a wedge faces over 60 degrees from the first, as one does at the edge of a thin piece.
fn is_folded(fan: Fan) -> Bool {
  first = direction(fan, fan.wedges[0])
  fan.wedges[1..].any(wedge => direction(fan, wedge).dot(first) < 0.5)
}

fn direction(fan: Fan, wedge: Wedge) -> Vec3<F64> { normal_of(fan.face(wedge)).normalize_or_zero() }

// Returns false if a point of the edge is beyond the limit.
fn ModelToScan.probe_edge(
  self,
  surface: Surface,
  from: Vec3<F64>,
  to: Vec3<F64>,
  halvings: Int,
  edit survey: Survey,
) -> Bool {
  claim survey.follows(old survey)

  middle = (from + to) / 2.0
  facet = @probe(surface, middle, edit survey) else return false
  if halvings <= 0 { return true }

  // A line is no farther from a triangle than its ends are.
  for end in [from, to] {
    if facet.distance_squared(end).sqrt() <= 2.0 * survey.worst { continue }
    if not @probe_edge(surface, middle, end, halvings - 1, edit survey) { return false }
  }

  true
}

// Counts a point in a survey, and returns a triangle of the scan that's near enough to it, or else
// the nearest. It's none if that's beyond the limit.
fn ModelToScan.probe(self, surface: Surface, point: Vec3<F64>, edit survey: Survey) -> Facet? {
  claim survey.follows(old survey)

  survey.triangle = @walk(surface, survey.triangle, point)
  facet = @facet(surface, survey.triangle)
  if facet.distance_squared(point).sqrt() <= survey.worst { return facet }

  found = try @boxes.nearest(
    survey.limit,
    survey.worst,
    box => (point.max(box.low.to_f64()).min(box.high.to_f64()) - point).length(),
    triangle => @facet(surface, triangle).distance_squared(point).sqrt(),
  )

  survey.worst = max(survey.worst, found.distance)
  survey.triangle = found.item
  @facet(surface, found.item)
}

// Goes over the scan from one triangle toward a point, and usually ends at the one below it.
fn ModelToScan.walk(self, surface: Surface, start: u32, point: Vec3<F64>) -> u32 {
  var triangle = start, entrance = no_corner
  for _ in 0..max_steps {
    [a, b, c] = @face(surface, triangle)
    normal = normal_of([a, b, c])
    inward = [
      normal_of([a, b, point]).dot(normal),
      normal_of([b, c, point]).dot(normal),
      normal_of([c, a, point]).dot(normal),
    ]
    var side = if inward[1] < inward[0] { 1 } else { 0 }
    if inward[2] < inward[side] { side = 2 }
    exit = triangle * 3 + u32(side)
    if inward[side] >= 0.0 or exit == entrance or @corners[exit].twin == no_corner { break }

    entrance = @corners[exit].twin
    triangle = entrance / 3
  }

  triangle
}

fn ModelToScan.face(self, surface: Surface, triangle: u32) -> Face {
  (corners, vertices) = (@corners[triangle * 3..], surface.vertices[..])
  [
    vertices[corners[0].vertex].position,
    vertices[corners[1].vertex].position,
    vertices[corners[2].vertex].position,
  ]
}

fn ModelToScan.facet(self, surface: Surface, triangle: u32) -> Facet {
  Facet.new(@face(surface, triangle))
}
