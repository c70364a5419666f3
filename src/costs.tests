import ./mesh { Mesh }
import /tests/shapes

fn cost_of(scan: Mesh, source: u32, target: u32) -> F64 {
  surface = Surface.new(scan)
  Costs.new(surface).of(surface, source, target)
}

test "among collapses with no error, a shorter edge costs less, and all cost less than any other" {
  // The middle of a plate has a short edge to vertex 5, and a long one to vertex 8.
  var scan = shapes.flat_plate(2)
  (short, long) = (cost_of(scan, 4, 5), cost_of(scan, 4, 8))
  scan.vertices[4].z = 0.0001
  expect short < long < cost_of(scan, 4, 5)
}

test "a border costs nothing to move along, but something to move off, even on a flat plate" {
  seamed = shapes.with_island(shapes.flat_plate(2), p => p.x >= 0.5)
  expect cost_of(seamed, 3, 0) < 0.0 < cost_of(seamed, 3, 4)  // A rim.
  expect cost_of(seamed, 4, 1) < 0.0 < cost_of(seamed, 4, 3)  // A seam.
}

// The squared distances from a vertex to the planes of the triangles at some others, by area.
fn plain_error(scan: Mesh, merged: [u32], at: u32) -> F64 {
  var error = 0.0
  for triangle in scan.triangles {
    [a, b, c] =
      triangle.vertices[..].map(vertex => scan.vertices[vertex].vector()) else panic("3 corners")
    normal = (b - a).cross(c - a)
    distance = (scan.vertices[at].vector() - a).dot(normal) / normal.length()
    times = triangle.vertices[..].count(vertex => merged.has(vertex))
    error += F64(times) * distance * distance * normal.length() / 2.0
  }

  error
}

test "a cost counts the planes of every vertex that has been merged into either end" {
  scan = Mesh { ..shapes.torus(8), uvs: [] }
  surface = Surface.new(scan)
  var costs = Costs.new(surface)
  expect costs.of(surface, 9, 10).is_near(plain_error(scan, [9, 10], at: 10), 1e-12)

  costs.merge(surface, 0, 1)
  costs.merge(surface, 1, 9)
  costs.merge(surface, 19, 10)
  expect costs.of(surface, 9, 10).is_near(plain_error(scan, [0, 1, 9, 19, 10], at: 10), 1e-12)
}
