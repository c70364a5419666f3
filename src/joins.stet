// Decides which copies of a vertex are merged, by joining the open edges that match.
//
// Going by positions alone would weld objects that touch. An edge that has both of its triangles
// needs no other, and one that's open takes just one partner.
import graph { UnionFind }
import ./edges { edges_of, ends_of, pair_key }
import ./mesh { Mesh, Point }
import ./rules

pub data Joins {
  // For each vertex, the lowest index among the copies that it's merged with.
  firsts: List<u32>,
  // The ends of the edges that match, but are too many one way to be joined.
  unjoined: List<u32>,
}

// Its ends are in the order of their places. An upward one runs from `low` to `high`.
data OpenEdge {
  low: u32,
  high: u32,
  is_upward: Bool,
  places_key: Int,  // It's the same for edges that match.
}

// `scan` has to have been validated.
pub fn find(scan: Mesh) -> Joins {
  claim if scan.has_meaning() { rules.are_first_copies(result.firsts, scan) }

  edges = open_edges(scan)
  var joined = UnionFind.new(), unjoined = List<u32>(), start = 0
  while start < edges.size {
    // Only the ends of edges that match are joined, so each set stays at one position.
    invariant start >= 0 and if scan.has_meaning() { joins_only_copies(joined, scan) }

    var end = start + 1
    while end < edges.size and edges[end].matches(edges[start], scan) {
      invariant every edge in edges[start + 1..end] { edge.matches(edges[start], scan) }

      end += 1
    }

    matching = edges[start..end]
    if 2 * matching.count(edge => edge.is_upward) == matching.size {
      // The first each way are paired, then the second each way, and so on.
      var up = 0
      for down in matching {
        invariant up >= 0 and if scan.has_meaning() { joins_only_copies(joined, scan) }

        if down.is_upward { continue }
        while not matching[up].is_upward { up += 1 }
        _ = joined.union(down.low, matching[up].low)
        _ = joined.union(down.high, matching[up].high)
        up += 1
      }
    } else if matching.size > 1 {
      for edge in matching { unjoined.extend([edge.low, edge.high]) }
    }

    start = end
  }

  Joins { firsts: joined.labels(scan.vertices.size).map(first => u32(first)), unjoined }
}

spec fn joins_only_copies(joined: UnionFind, scan: Mesh) -> Bool {
  every vertex in 0..scan.vertices.size {
    first = joined.smallest_in_set(vertex)
    0 <= first <= vertex
      and joined.smallest_in_set(first) == first
      and rules.are_copies(scan, first, vertex)
  }
}

fn OpenEdge.matches(self, other: OpenEdge, scan: Mesh) -> Bool {
  scan.vertices[@low] == scan.vertices[other.low]
    and scan.vertices[@high] == scan.vertices[other.high]
}

// Those that match are together, in the order of their triangles.
// An edge with no length runs neither way, and is left out.
fn open_edges(scan: Mesh) -> List<OpenEdge> {
  places = number_positions(scan)
  var edges = List<OpenEdge>()
  for corner, is_open in find_open(scan) {
    (from, to) = ends_of(scan, u32(corner))
    if not is_open or places[from] == places[to] { continue }

    is_upward = places[from] < places[to]
    (low, high) = if is_upward { (from, to) } else { (to, from) }
    places_key = pair_key(places[low], places[high], places.size)
    edges.push(OpenEdge { low, high, is_upward, places_key })
  }

  edges.sort_by_int(edge => edge.places_key)
  edges
}

// For each corner, whether its edge is open.
fn find_open(scan: Mesh) -> List<Bool> {
  var is_open = List.filled(3 * scan.triangles.size, false)
  for edge in edges_of(scan) {
    if edge is :open(corner) { is_open[corner] = true }
  }

  is_open
}

// Gives each vertex a number, its place, which only its copies share.
fn number_positions(scan: Mesh) -> List<u32> {
  var places = Map<(u32, u32, u32), u32>()
  scan.vertices.map(point => places.get_or_insert(key_of(point), u32(places.size)))
}

// Two finite points have the same key exactly when they're equal.
fn key_of(point: Point) -> (u32, u32, u32) {
  (bits_of(point.x), bits_of(point.y), bits_of(point.z))
}

// 0 and -0 are the only equal numbers whose bits differ.
fn bits_of(coordinate: F32) -> u32 {
  if coordinate == 0.0 { 0 } else { coordinate.bits() }
}
