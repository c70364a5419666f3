import vectors { vec3 }

fn from_triangle_squared(x: F64, y: F64, z: F64) -> F64 {
  facet = Facet.new([vec3(0.0, 0.0, 0.0), vec3(4.0, 0.0, 0.0), vec3(0.0, 4.0, 0.0)])
  facet.distance_squared(vec3(x, y, z))
}

test "a point is measured to the nearest part of a triangle" {
  expect from_triangle_squared(1.0, 1.0, -3.0) == 9.0   // Below it.
  expect from_triangle_squared(2.0, 2.0, 0.0) == 0.0    // On an edge.
  expect from_triangle_squared(2.0, -3.0, 4.0) == 25.0  // Beyond each edge.
  expect from_triangle_squared(-1.0, 2.0, 0.0) == 1.0
  expect from_triangle_squared(3.0, 3.0, 0.0) == 2.0
  expect from_triangle_squared(-3.0, -4.0, 0.0) == 25.0  // Beyond each corner.
  expect from_triangle_squared(7.0, -4.0, 0.0) == 25.0
  expect from_triangle_squared(0.0, 6.0, 0.0) == 4.0
}
