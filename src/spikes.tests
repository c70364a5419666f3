import random
import vectors { vec3 }
import ./mesh { Mesh }
import /tests/shapes

// A plate of 8 by 8 cells, with some of its vertices moved to one place.
fn with_dropouts(vertices: [Int], place: Vec3<F64>) -> Mesh {
  var scan = shapes.flat_plate(8)
  for vertex in vertices {
    scan.vertices[vertex] = shapes.point(place.x, place.y, place.z)
  }

  scan
}

test "a spike's triangles are set aside, on a rim too, and beside another dropout" {
  (lost, count, corner_count) = each(([40, 40], 6, 7), ([4, 4], 3, 5), ([40, 41], 8, 10))
  surface = Surface.new(with_dropouts(lost, vec3(0.0, 0.0, 50.0)))
  expect surface.spikes.triangles.size == count
  expect surface.vertices.count(vertex => vertex.role is :set_aside) == corner_count
}

test "a peak is only a spike if it's five times as long as it is around" {
  (height, count) = each((4.0, 0), (4.5, 6))
  expect Surface.new(with_dropouts([40], vec3(0.5, 0.5, height))).spikes.triangles.size == count
}

test "a cap's long triangles are no spike, and nor is a sharp point with triangles like the rest" {
  needle = shapes.moved(shapes.cap(8), p => vec3(p.x / 100.0, p.y / 100.0, 1.0 - p.length()))
  fine = shapes.moved(shapes.flat_plate(16), p => p / 100.0)
  scan = each(shapes.together(shapes.cap(100), Mesh { ..fine, uvs: [] }), needle)
  expect Surface.new(scan).spikes.triangles.is_empty()
}

test "a search finds each spike that has a point in its box, and few others" (seed: u32) {
  var rng = random.new(seed)
  tip = vec3(rng.float() - 0.5, rng.float() - 0.5, 0.5 + rng.float()) * 100.0
  surface = Surface.new(with_dropouts([10, 13, 16, 37, 40, 43, 64, 67, 70], tip))
  expect surface.spikes.triangles.size == 54
  for triangle in surface.spikes.triangles {
    [a, b, c] = surface.face(triangle)
    point = a.mix(b, rng.float()).mix(c, rng.float())
    found = surface.spikes.near(Box3.from_points([point.to_f32()]).expand(1e-4))
    expect found.has(triangle) and (found.size <= 6 or point.z > 0.9 * tip.z)
  }
}
