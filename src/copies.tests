import /tests/formats { Format }
import /tests/shapes { Shape }

fn expect_as_by_hand(scan: Mesh) {
  (Merged { mesh, sources }, whole) = (merge(scan), formats.merged_by_hand(scan))
  used = Set.of(whole.triangles.flat_map(triangle => copy triangle.vertices[..]))
  expect sources == used.keys().sorted()
  expect mesh.vertices == sources.map(source => scan.vertices[source])
  expect mesh.uvs == scan.uvs and mesh.triangles.size == scan.triangles.size
  for index, triangle in mesh.triangles {
    expect triangle.vertices[..].map(vertex => sources[vertex])
      == whole.triangles[index].vertices[..]
    expect triangle.uvs == scan.triangles[index].uvs
  }
}

test "it merges what a plain search would" (shape: Shape, format: Format, seed: u32) {
  expect_as_by_hand(format.of(shapes.damaged(shape.mesh(4), seed), seed))
}

test "a vertex's source is its first copy that's used, and not the first to be used" {
  scan = shapes.bare(List.filled(4, (1.0, 2.0, 3.0)), [[3, 2, 3], [2, 1, 3]])
  expect merge(scan).sources == [1]
}

test "copies have exactly the same position, and only the sign of a 0 may differ" {
  (axis, tiniest) = (each(0..3), F32.from_bits(1))
  coordinates: List<F32> = [-0.0, 0.0, tiniest, -tiniest, 1.0, 1.0 + F32.epsilon(), -1.0, 1.0, 0.0]
  var scan = shapes.bare([], [[0, 1, 2], [3, 4, 5], [6, 7, 8]])
  for coordinate in coordinates {
    var place: [F32; 3] = [5.0, 5.0, 5.0]
    place[axis] = coordinate
    scan.vertices.push(Point { x: place[0], y: place[1], z: place[2] })
  }

  expect merge(scan).sources == [0, 2, 3, 4, 5, 6]
}

test "a scan with no triangles has no vertices left" {
  expect merge(shapes.bare([(0.0, 0.0, 0.0)], [])).mesh == shapes.bare([], [])
}
