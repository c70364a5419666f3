import /tests/shapes

// The first letter of each vertex's role, with ! for one that's set aside.
fn roles(scan: Mesh) -> Text {
  Surface.new(scan).vertices
    .map(vertex => {
      if vertex.role is :set_aside { "!" } else { vertex.role.name[..1] }
    })
    .join("")
}

expect roles(shapes.flat_plate(2)) == "rrr" + "rir" + "rrr"
expect roles(shapes.with_island(shapes.flat_plate(2), p => p.x < 0.5)) == "rjr" + "rsr" + "rjr"
expect roles(shapes.torus(3)) == "jss" + "sii" + "sii"
expect roles(Mesh { ..shapes.torus(3), uvs: [] }) == "iiiiiiiii"

test "uvs that are equal make no seam, whatever their indexes" {
  var scan = shapes.with_island(shapes.flat_plate(2), p => p.x < 0.5)
  scan.uvs = scan.uvs[..9] + scan.uvs[..9]
  expect roles(scan) == "rrr" + "rir" + "rrr"
}

fn roles_of_five(triangles: [[u32; 3]]) -> Text {
  points = [(0.0, 0.0, 0.0), (1.0, 0.0, 0.0), (0.0, 1.0, 0.0), (0.0, -1.0, 0.0), (0.0, 0.0, 1.0)]
  roles(shapes.bare(points, triangles))
}

test roles_of_five {
  [[0, 1, 2], [1, 0, 3]]            => "rrrru"
  [[0, 1, 2], [0, 1, 3]]            => "!!rru"  // They face opposite ways.
  [[0, 1, 2], [1, 0, 3], [1, 0, 4]] => "!!rrr"  // Three share an edge.
  [[0, 1, 2], [0, 3, 4]]            => "!rrrr"  // They're pinched together.
  [[0, 1, 2], [0, 1, 2]]            => "!!!uu"  // One is there twice.
  [[0, 1, 2], [3, 3, 4]]            => "rrr!!"  // One repeats a vertex.
  [[0, 2, 3]]                       => "!u!!u"  // Its corners are in a line.
}

test "a piece is named by its first vertex, whatever the order of the triangles" {
  scan = shapes.bare([(0.0, 0.0, 0.0); 9], [[7, 5, 3], [6, 4, 1], [5, 8, 0]])
  expect Surface.new(scan).pieces == [0, 1, 2, 0, 1, 0, 1, 0, 0]
}

test "rims that touch are set aside" {
  scan = shapes.together(shapes.flat_plate(1), shapes.shifted(shapes.flat_plate(1), 1.0, 0.0, 0.0))
  expect roles(scan) == "r!r!" + "!r!r"
}

// Two triangles that have no vertex in common, and whose first corners are at these places.
fn roles_of_two_corners(first: [F64; 3], second: [F64; 3]) -> Text {
  points = [
    (first[0], first[1], first[2]),
    (1.0, 2.0, 3.0),
    (3.0, 1.0, 2.0),
    (second[0], second[1], second[2]),
    (-1.0, -2.0, -3.0),
    (-3.0, -1.0, -2.0),
  ]

  roles(shapes.bare(points, [[0, 1, 2], [3, 4, 5]]))
}

test "rims touch where all three coordinates are equal, as 0 and -0 are" {
  var place = [0.0; 3]
  axis = each(0..3)
  place[axis] = -0.0
  expect place[axis].bits() != 0
  expect roles_of_two_corners([0.0; 3], place) == "!rr" + "!rr"
}

test "rims touch where they're within a hundredth of an edge" {
  var place = [0.0; 3]
  (axis, edge) = (each(0..3), 14.0.sqrt())
  place[axis] = 0.0099 * edge
  expect roles_of_two_corners([0.0; 3], place) == "!rr" + "!rr"

  place[axis] = 0.0101 * edge
  expect roles_of_two_corners([0.0; 3], place) == "rrr" + "rrr"
}

test "a very short edge doesn't make a rim touch itself" {
  var scan = shapes.flat_plate(2)
  scan.vertices[1].x = each(1e-6, 1.0 - 1e-6)
  expect roles(scan) == "rrr" + "rir" + "rrr"
}
