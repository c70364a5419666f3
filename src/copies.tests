import random
import ./mesh { Point }
import /tests/formats { Format }
import /tests/shapes { Shape }

fn expect_as_by_hand(scan: Mesh) {
  (Merged { mesh, sources, .. }, whole) = (merge(scan), formats.merged_by_hand(scan))
  used = Set.of(whole.triangles.flat_map(triangle => copy triangle.vertices[..]))
  expect sources == used.keys().sorted()
  expect mesh.vertices == sources.map(source => scan.vertices[source])
  expect mesh.uvs == scan.uvs and mesh.triangles.size == scan.triangles.size
  for index, triangle in mesh.triangles {
    expect triangle.vertices[..].map(vertex => sources[vertex])
      == whole.triangles[index].vertices[..]
    expect triangle.uvs == scan.triangles[index].uvs
  }
}

test "merging agrees with a plain search" (shape: Shape, format: Format, seed: u32) {
  expect_as_by_hand(format.of(shapes.damaged(shape.mesh(4), seed), seed))
}

test "merging agrees with a plain search in a jumble of triangles on a few positions" (seed: u32) {
  var rng = random.new(seed)
  points = List.filled_by(12, _ => (F64(rng.below(4)), 0.0, 0.0))
  corners = List.filled_by(3 * rng.below(12), _ => u32(rng.below(12)))
  expect_as_by_hand(shapes.bare(points, corners.chunks(3)
    .map(three => [three[0], three[1], three[2]])))
}

test "a vertex's source is the lowest of the copies that were merged, and not the first to be used" {
  [a, b, c] = [(0.0, 0.0, 0.0), (1.0, 0.0, 0.0), (0.0, 1.0, 0.0)]
  scan = shapes.bare([a, a, b, a, b, c, (0.0, -1.0, 0.0)], [[3, 4, 5], [2, 1, 6]])
  expect merge(scan).sources == [1, 2, 5, 6]
}

test "copies have exactly the same position, and only the sign of a 0 may differ" {
  (axis, tiniest) = (each(0..3), F32.from_bits(1))
  coordinates: List<F32> = [-0.0, 0.0, tiniest, -tiniest, 1.0, 1.0 + F32.epsilon(), -1.0]
  (first, second) = (each(coordinates), each(coordinates))
  [b, c, d] = [(6.0, 6.0, 6.0), (7.0, 0.0, 0.0), (0.0, 7.0, 0.0)]
  var scan = shapes.bare([b, b, c, b, b, d], [[0, 1, 2], [4, 3, 5]])
  for (vertex, coordinate) in [(0, first), (3, second)] {
    var place: [F32; 3] = [5.0, 5.0, 5.0]
    place[axis] = coordinate
    scan.vertices[vertex] = Point { x: place[0], y: place[1], z: place[2] }
  }

  expect merge(scan).sources.size == if first == second { 4 } else { 6 }
}

test "a scan with no triangles has no vertices left" {
  expect merge(shapes.bare([(0.0, 0.0, 0.0)], [])).mesh == shapes.bare([], [])
}
