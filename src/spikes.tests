import vectors { vec3 }
import ./mesh { Mesh }
import /tests/shapes { with_dropouts }

test "a spike's triangles are set aside, on a rim too, and beside another dropout" {
  (lost, count, corner_count) = each(([40, 40], 6, 7), ([4, 4], 3, 5), ([40, 41], 8, 10))
  surface = Surface.new(with_dropouts(lost, vec3(0.0, 0.0, 50.0)))
  expect surface.spike_tips.size == count
  expect surface.vertices.count(vertex => vertex.role is :set_aside) == corner_count
}

test "a peak is only a spike if it's five times as long as it is around" {
  (height, count) = each((4.0, 0), (4.5, 6))
  expect Surface.new(with_dropouts([40], vec3(0.5, 0.5, height))).spike_tips.size == count
}

test "a cap's long triangles are no spike, and nor is a sharp point with triangles like the rest" {
  needle = shapes.moved(shapes.cap(8), p => vec3(p.x / 100.0, p.y / 100.0, 1.0 - p.length()))
  fine = shapes.moved(shapes.flat_plate(16), p => p / 100.0)
  scan = each(shapes.together(shapes.cap(100), Mesh { ..fine, uvs: [] }), needle)
  expect Surface.new(scan).spike_tips.is_empty()
}
