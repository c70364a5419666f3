import math { pi }
import ./mesh { Mesh, Triangle }
import /tests/collapses
import /tests/crossings
import /tests/shapes { pin, pin_in_tent, tent, turned_over }

// Whether a tent that's 0.2 high may be flattened, with some other pieces around it.
fn may_flatten(pieces: [Mesh]) -> Bool {
  var scan = tent(0.2)
  for piece in pieces { scan = shapes.together(scan, piece) }
  may_move(scan, 4)
}

fn may_move(scan: Mesh, vertex: u32) -> Bool {
  surface = Surface.new(scan)
  fan = collapses.fan_at(surface, vertex)
  Obstacles.new(surface, surface.boxes()).obstruction(surface, fan, fan.targets[0]) is none
}

test "a collapse may come close to a triangle or touch it, but not cross it" {
  expect may_flatten([pin_in_tent(-1.0, -1e-30)])
  expect may_flatten([pin_in_tent(-1.0, 0.0)])
  expect not may_flatten([pin_in_tent(-1.0, 1e-6)])
}

test "a triangle that's set aside is in the way too" {
  needle = pin_in_tent(-1.0, 0.05)
  expect not may_flatten([Mesh { ..needle, triangles: needle.triangles + needle.triangles }])
}

// A triangle with no area ties each pin to the next.
fn tied(pins: [Mesh]) -> Mesh {
  var piece = shapes.bare([], [])
  for next in pins { piece = shapes.together(piece, next) }
  for first in 3..u32(piece.vertices.size) by 3 {
    piece.triangles.push(Triangle { vertices: [0, 0, first], uvs: [0, 0, 0] })
  }

  piece
}

test "a crossing may stay, or be traded for one other, but not for two" {
  (above, below) = (pin_in_tent(1.0, 0.05), pin_in_tent(-1.0, 0.04))
  expect may_flatten([pin_in_tent(1.0, -1.0)])
  expect may_flatten([tied([above, below])])
  expect not may_flatten([tied([above, below, pin(0.42, 0.25, -1.0, 0.04)])])
}

test "a crossing isn't traded for one with a piece that wasn't crossed, which could then be passed" {
  expect not may_flatten([pin_in_tent(1.0, 0.05), pin_in_tent(-1.0, 0.04)])
}

test "a collapse may not pass a triangle, unless it already cuts through that one's piece" {
  (inside, through) = (pin_in_tent(0.02, 0.04), pin(0.25, 0.4, 1.0, -1.0))
  expect not may_flatten([inside]) and not may_flatten([inside, through])
  expect may_flatten([tied([inside, through])])
  expect may_flatten([pin_in_tent(0.12, 0.14), pin_in_tent(-0.04, -0.02)])
}

test "a collapse may not pass a triangle that's on the line between two of the fan's" {
  upright = [(0.25, 0.25, 0.01), (0.375, 0.375, 0.01), (0.375, 0.375, 0.05)]
  expect not may_flatten([shapes.bare(upright, [[0, 1, 2]])])
  expect not may_flatten([
    shapes.bare([(0.25, 0.375, 0.03), (0.125, 0.25, 0.03), (0.375, 0.125, 0.03)], [[0, 1, 2]]),
  ])
}

test "a crossing that's no deeper than rounding isn't traded for a real one" {
  // Its tip is one step of an F32 below the tent.
  resting = pin_in_tent(1.0, F64(F32.from_bits(F32(0.1).bits() - 1)))
  expect crossings.count(shapes.together(tent(0.2), resting)) == 1
  expect not may_flatten([tied([resting, pin_in_tent(-1.0, 0.04)])])
}

test "a rim may not pass the end of a triangle that reaches in under it" {
  var awning = Mesh { ..shapes.flat_plate(2), uvs: [] }
  awning.vertices[1].z = 0.2
  (tip, is_clear) = each((0.05, false), (-0.05, true))
  wire = shapes.bare([(0.49, -1.0, 0.1), (0.51, -1.0, 0.1), (0.5, tip, 0.1)], [[0, 1, 2]])
  expect may_move(shapes.together(awning, wire), 1) == is_clear
}

test "a surface may leave one that lies on its face, but not go into it" {
  (height, is_away) = each((F32(0.2), true), (F32(-0.2), false))
  plinth = tent(height)
  expect may_move(shapes.together(plinth, turned_over(plinth)), 4) == is_away
}

test "of a surface and its double, the one whose first vertex comes later is in front" {
  (height, is_backing_away) = each((F32(0.2), true), (F32(-0.2), false))
  var doubled = shapes.together(tent(height), tent(height))
  if each(false, true) { doubled.triangles.reverse() }
  expect may_move(doubled, 4) == is_backing_away
  expect may_move(doubled, 9 + 4) != is_backing_away
}

test "a surface may come to lie on another's face, but not on its back" {
  floor = shapes.bare([(0.3, 0.2, 0.0), (0.4, 0.2, 0.0), (0.4, 0.3, 0.0)], [[0, 1, 2]])
  expect not may_flatten([turned_over(floor)])
  expect may_move(shapes.together(turned_over(tent(0.2)), floor), 4)
}

test "a closed piece's two sides may not come to lie on each other" {
  points = [(1.0, 0.0, 0.0), (0.0, 1.0, 0.0), (-1.0, 0.0, 0.0), (0.0, -1.0, 0.0), (0.0, 0.0, 0.2)]
  base: List<[u32; 3]> = each([[0, 2, 1], [0, 3, 2]], [[1, 0, 3], [1, 3, 2]])
  expect not may_move(shapes.bare(points, base + [[0, 1, 4], [1, 2, 4], [2, 3, 4], [3, 0, 4]]), 4)
}

test "a neighbor isn't in the way of a ridge that's only bent by the sine of half a turn" {
  scan = shapes.plate(6, (x, y) => -(pi * (y + 0.5)).sin().abs() * (1.0 + x * x) / 3.0)
  surface = Surface.new(scan)
  fan = collapses.fan_at(surface, u32(21 + each(1..6)))
  for target in fan.targets {
    if target.position.y != 0.5 { continue }
    expect Obstacles.new(surface, surface.boxes()).obstruction(surface, fan, target) is none
  }
}
