// Sorts a scan's edges by how its triangles share them, going by the indexes of their vertices.
//
// Triangle t has the corners 3t to 3t + 2, and a corner stands for the edge from it to the next.
import ./mesh { Mesh }

pub type Edge =
  | open(u32)         // It has just one triangle.
  | shared(u32, u32)  // It has two, which run along it opposite ways.
  | flawed(u32)       // It has more, or two that run the same way. This is its first corner.

data Keyed { key: Int, corner: u32, starts_lower: Bool }

pub type Edges { sorted: List<Keyed>, start: Size = 0 }

// Gives each edge once. `scan` has to have been validated.
pub fn edges_of(scan: Mesh) -> Edges {
  var sorted = List.filled_by(3 * scan.triangles.size, corner => {
    (from, to) = ends_of(scan, u32(corner))
    Keyed {
      key: pair_key(from, to, scan.vertices.size),
      corner: u32(corner),
      starts_lower: from < to,
    }
  })

  sorted.sort_by_int(each => each.key)
  Edges { sorted }
}

pub Edges is Iterator {
  fn next(edit self) -> Edge? {
    first = try @sorted.get(@start)
    var end = @start + 1
    while end < @sorted.size and @sorted[end].key == first.key { end += 1 }

    (count, last) = (end - @start, @sorted[end - 1])
    @start = end
    if count == 1 { return :open(first.corner) }
    if count == 2 and first.starts_lower != last.starts_lower {
      return :shared(first.corner, last.corner)
    }

    :flawed(first.corner)
  }
}

// A number for a pair of indexes that are below `count`, which is the same in both of their orders.
pub fn pair_key(a: u32, b: u32, count: Size) -> Int { Int(min(a, b)) * count + max(a, b) }

// The vertices that a corner's edge goes from and to.
pub fn ends_of(scan: Mesh, corner: u32) -> (u32, u32) {
  vertices = scan.triangles[corner / 3].vertices
  (vertices[corner % 3], vertices[(corner + 1) % 3])
}
