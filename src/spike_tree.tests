import random
import vectors { vec3 }
import /tests/shapes { with_dropouts }

test "a search finds each spike that has a point in its box, and few others" (seed: u32) {
  var rng = random.new(seed)
  tip = vec3(rng.float() - 0.5, rng.float() - 0.5, 0.5 + rng.float()) * 100.0
  surface = Surface.new(with_dropouts([10, 13, 16, 37, 40, 43, 64, 67, 70], tip))
  tree = SpikeTree.new(surface)
  expect tree.triangles.size == 54
  for triangle in tree.triangles {
    [a, b, c] = surface.face(triangle)
    point = a.mix(b, rng.float()).mix(c, rng.float())
    found = tree.near(Box3.from_points([point.to_f32()]).expand(1e-4))
    expect found.has(triangle) and (found.size <= 6 or point.z > 0.9 * tip.z)
  }
}
