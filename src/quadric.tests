data Step { x: i8, y: i8, z: i8 }

fn Step.vector(self) -> Vec3<F64> { vec3(F64(@x), F64(@y), F64(@z)) }

test "a quadric adds up the squared distances to its planes" (
  normals: List<Step>,
  first: Step,
  second: Step,
) {
  var quadric = Quadric.zero(), expected = 0.0
  for step in normals {
    normal = step.vector().normalize_or_zero()
    quadric = quadric + Quadric.of_plane(normal, 3.0)
    expected += 3.0 * normal.dot(first.vector() + second.vector()).powi(2)
  }

  expect quadric.error_at(first.vector() + second.vector()).is_near(expected, 1e-4)
  expect quadric.moved_by(first.vector()).error_at(second.vector()).is_near(expected, 1e-4)
}

test "a move within a tilted plane costs exactly nothing" (tilt: Step, first: Step, second: Step) {
  normal = tilt.vector().normalize_or_zero()
  moved = Quadric.of_plane(normal, 0.7).moved_by(tilt.vector().cross(first.vector()))
  expect moved.error == 0.0
  expect moved.error_at(tilt.vector().cross(second.vector())) == 0.0
}
