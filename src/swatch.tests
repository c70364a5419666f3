import vectors { vec2, vec3 }

// Its corners are at (0, 0), (4, 0) and (0, 4), with any of them first. If it has a border, that's
// the edge along x.
fn triangle(uvs: [(F64, F64); 3], has_border: Bool = false) -> Swatch {
  (places, first) = ([vec3(0.0, 0.0, 0.0), vec3(4.0, 0.0, 0.0), vec3(0.0, 4.0, 0.0)], each(0..3))
  marks = List.filled_by(3, i => Mark { position: places[i], uv: vec2(uvs[i].0, uvs[i].1) })
  borders = [has_border, false, false]
  (second, third) = ((first + 1) % 3, (first + 2) % 3)
  Swatch {
    corners: [marks[first], marks[second], marks[third]],
    is_border: [borders[first], borders[second], borders[third]],
  }
}

fn at(x: F64, y: F64, z: F64, uv: (F64, F64)) -> Mark {
  Mark { position: vec3(x, y, z), uv: vec2(uv.0, uv.1) }
}

const lost = F64.infinity()

test "paint is measured to the one point that has its uv, mirrored or not" {
  u = each(1.0, -1.0)
  swatch = triangle([(0.0, 0.0), (u, 0.0), (0.0, 1.0)])
  expect swatch.shift_of(at(1.0, 1.0, 0.0, (u / 4.0, 0.25))) == 0.0
  expect swatch.shift_of(at(4.0, 1.0, 4.0, (u / 4.0, 0.25))) == 5.0
  expect swatch.shift_of(at(2.0, 1.0, 0.0, (u / 2.0, 0.5))) == 1.0  // On an edge.
  expect swatch.shift_of(at(1.0, 0.0, 0.0, (u, 0.0))) == 3.0        // At a corner.
  expect swatch.shift_of(at(2.0, 2.0, 0.0, (u / 2.0, 0.500001))) == lost
}

test "the rounding of a middle isn't a shift" {
  swatch = triangle([(0.0, 0.0), (0.75, 0.0), (0.0, 0.625)])
  expect swatch.shift_of(at(4.0 / 3.0, 4.0 / 3.0, 0.0, (0.25, 0.625 / 3.0))) == 0.0
}

test "where the uvs are all the same, paint is measured to the nearest point" {
  swatch = triangle([(0.25, 0.25); 3])
  expect swatch.shift_of(at(1.0, 2.0, 3.0, (0.25, 0.25))) == 3.0
  expect swatch.shift_of(at(2.0, -3.0, 4.0, (0.25, 0.25))) == 5.0
  expect swatch.shift_of(at(1.0, 2.0, 0.0, (0.25, 0.250001))) == lost
}

test "where the uvs are in a line, paint is measured to the stripe that has its uv" {
  swatch = triangle([(0.0, 0.0), (1.0, 0.5), (0.0, 0.0)])
  expect swatch.shift_of(at(3.0, 1.0, 0.0, (0.25, 0.125))) == 2.0
  expect swatch.shift_of(at(1.0, 5.0, 0.0, (0.25, 0.125))) == 2.0  // Past the stripe's end.
  expect swatch.shift_of(at(1.0, 2.0, 0.0, (0.0, 0.0))) == 1.0     // It's a whole edge.
  expect swatch.shift_of(at(1.0, 4.0, 0.0, (1.0, 0.5))) == 5.0     // It's just a corner.
  expect swatch.shift_of(at(1.0, 1.0, 0.0, each((0.25, 0.126), (1.5, 0.75)))) == lost

  through_corner = triangle([(0.5, 0.0), (1.0, 0.0), (0.0, 0.0)])
  expect through_corner.shift_of(at(1.0, 1.0, 3.0, (0.5, 0.0))) == 3.0
}

test "beyond a border a uv within 1/2048 will do, but not beyond another edge" {
  swatch = triangle([(0.0, 0.0), (1.0, 0.0), (0.0, 1.0)], has_border: true)
  expect swatch.shift_of(at(1.0, -3.0, 0.0, (0.25, -1.0 / 2048.0))) == 3.0
  expect swatch.shift_of(at(1.0, -3.0, 0.0, (0.25, -1.001 / 2048.0))) == lost
  expect swatch.shift_of(at(0.0, 1.0, 0.0, (-0.001 / 2048.0, 0.25))) == lost
  expect swatch.shift_of(at(0.0, 0.0, 0.0, (-0.5 / 2048.0, 0.5 / 2048.0))) == lost
}

test "all of a border will do if it has just one uv" {
  swatch = triangle([(0.0, 0.0), (0.0, 0.0), (0.0, 1.0)], has_border: true)
  expect swatch.shift_of(at(2.0, -3.0, 0.0, (0.0, -1.0 / 2048.0))) == 3.0
}
