import ./mesh { Mesh }
import /tests/crossings
import /tests/shapes

// A plate from (0, 0) to (1, 1), whose middle vertex is raised to 0.2.
fn tent() -> Mesh {
  var mesh = Mesh { ..shapes.flat_plate(2), uvs: [] }
  mesh.vertices[4].z = 0.2
  mesh
}

// A small, upright triangle that reaches from one height to another.
fn pin(x: F64, y: F64, base: F64, tip: F64) -> Mesh {
  shapes.bare([(x - 0.01, y, base), (x + 0.01, y, base), (x, y, tip)], [[0, 1, 2]])
}

// The tent is at a height of 0.1 here, and at 0 once it's flattened.
fn pin_in_tent(base: F64, tip: F64) -> Mesh { pin(0.4, 0.25, base, tip) }

// Whether the tent may be flattened, with some other pieces around it.
fn may_flatten(pieces: [Mesh]) -> Bool {
  var scan = tent()
  for piece in pieces { scan = shapes.together(scan, piece) }

  var surface = Surface.new(scan), fan = Fan.new()
  fan.load(surface, 4)
  Obstacles.new(surface).excess(surface, fan, fan.targets[0]) is none
}

test "a collapse may come close to a triangle or touch it, but not cross it" {
  expect may_flatten([pin_in_tent(-1.0, -1e-30)])
  expect may_flatten([pin_in_tent(-1.0, 0.0)])
  expect not may_flatten([pin_in_tent(-1.0, 1e-6)])
}

test "a triangle that's set aside is in the way too" {
  needle = pin_in_tent(-1.0, 0.05)
  expect not may_flatten([Mesh { ..needle, triangles: needle.triangles + needle.triangles }])
}

test "a crossing may stay, or be traded for one other, but not for two" {
  (above, below) = (pin_in_tent(1.0, 0.05), pin_in_tent(-1.0, 0.04))
  expect may_flatten([pin_in_tent(1.0, -1.0)])
  expect may_flatten([above, below])
  expect not may_flatten([above, below, pin(0.42, 0.25, -1.0, 0.04)])
}

test "a crossing that's no deeper than rounding isn't traded for a real one" {
  // Its tip is one step of an F32 below the tent.
  resting = pin_in_tent(1.0, F64(F32.from_bits(F32(0.1).bits() - 1)))
  expect crossings.count(shapes.together(tent(), resting)) == 1
  expect not may_flatten([resting, pin_in_tent(-1.0, 0.04)])
}
