import vectors
import ./mesh { Mesh }
import /tests/collapses
import /tests/shapes

// Whether the middle of a 2 by 2 plate may move onto another of its vertices.
fn middle_may_move(scan: Mesh, onto: u32, facing: Facing) -> Bool {
  fan = collapses.fan_at(Surface.new(scan), 4)
  target = fan.targets.first_where(target => target.vertex == onto) else panic("not a neighbor")
  facing.is_kept(fan, target)
}

fn may_move(scan: Mesh, onto: u32) -> Bool {
  middle_may_move(scan, onto, Facing.new(Surface.new(scan)))
}

expect may_move(shapes.flat_plate(2), 0)

test "a collapse can't flip a triangle, or leave it as a line" {
  var scan = shapes.flat_plate(2)
  scan.vertices[1] = shapes.point(0.6, each(0.4, 0.3, 0.2999), 0.0)
  expect not may_move(scan, 0)
  expect may_move(scan, 1)
}

test "a collapse can't mirror the texture, or squash it flat" {
  var scan = shapes.flat_plate(2)
  scan.uvs[1] = Uv { u: 0.6, v: each(0.4, 0.3, 0.2999) }
  expect not may_move(scan, 0)
  expect may_move(scan, 1)
}

test "a mesh with no texture has none to mirror" {
  expect may_move(Mesh { ..shapes.flat_plate(2), uvs: [] }, 0)
}

test "a triangle can't end up facing away from how it did in the scan" {
  flat = shapes.flat_plate(2)
  upright = Mesh { ..flat, vertices: flat.vertices.map(p => shapes.point(F64(p.x), 0.0, F64(p.y))) }
  expect not middle_may_move(flat, 0, Facing.new(Surface.new(upright)))
}

// Each limit in NOTES.md is tried from just inside and just outside, with no other in the way.

fn may_turn_at_once(degrees: F64) -> Bool {
  // The middle is a peak, whose steepest triangles are at that angle until it's flattened.
  var scan = shapes.flat_plate(2)
  scan.vertices[4].z = F32(degrees.to_radians().tan() / 8.0.sqrt())
  may_move(scan, 0)
}

test "one collapse turns a triangle by under 60 degrees" {
  expect may_turn_at_once(59.999)
  expect not may_turn_at_once(60.001)
}

fn may_turn_in_all(degrees: F64) -> Bool {
  // The plate is flat now, and the scan had it at that angle.
  (flat, angle) = (shapes.flat_plate(2), degrees.to_radians())
  tilted = flat.vertices.map(p => {
    shapes.point(F64(p.x), F64(p.y) * angle.cos(), F64(p.y) * angle.sin())
  })

  middle_may_move(flat, 0, Facing.new(Surface.new(Mesh { ..flat, vertices: tilted })))
}

test "all collapses together turn a triangle by under 80 degrees" {
  expect may_turn_in_all(79.9)
  expect not may_turn_in_all(80.001)
}

fn may_lean(degrees: F64) -> Bool {
  // Two opposite corners are raised, so the surface as a whole faces up. The collapse joins them by
  // a ridge, whose sides are at that angle.
  var scan = shapes.flat_plate(2)
  for vertex in [0, 8] {
    scan.vertices[vertex].z = F32(degrees.to_radians().tan() / 8.0.sqrt())
  }

  may_move(scan, 0)
}

test "a collapse doesn't make a triangle lean over 45 degrees" {
  expect may_lean(44.9)
  expect not may_lean(45.001)
}

fn may_fill_dip(depth: F32) -> Bool {
  // The ridge is already there, at 70 degrees, and its middle is `depth` below its ends.
  var scan = shapes.flat_plate(2)
  for vertex in [0, 8] { scan.vertices[vertex].z = 1.0 }
  scan.vertices[4].z = 1.0 - depth
  may_move(scan, 0)
}

test "a triangle that already leans may lean as far, but no further" {
  expect may_fill_dip(0.0)
  expect not may_fill_dip(0.0001)
}

type Space = on_surface | in_texture

// Whether a triangle may go from one height to another, each as a share of its longest edge.
fn may_thin(space: Space, from: F64, to: F64) -> Bool {
  // The triangle is the one on the edge from vertex 1 to vertex 5, which is at (1, 0.5).
  start = vectors.vec2(0.6, 0.3 - 1.25 * to)
  edge = vectors.vec2(1.0, 0.5) - start
  middle = start + edge / 2.0 + vectors.vec2(-edge.y, edge.x) * from

  var scan = shapes.flat_plate(2)
  for (vertex, place) in [(1, start), (4, middle)] {
    match space {
      :on_surface => scan.vertices[vertex] = shapes.point(place.x, place.y, 0.0)
      :in_texture => scan.uvs[vertex] = Uv { u: F32(place.x), v: F32(place.y) }
    }
  }

  may_move(scan, 0)
}

test "a collapse doesn't squeeze a triangle to thinner than 1 in 50, unless it already was" {
  space = each(Space.all)
  expect may_thin(space, from: 0.3, to: 0.0201)
  expect not may_thin(space, from: 0.3, to: 0.0199)
  expect may_thin(space, from: 0.0099, to: 0.01)
  expect may_thin(space, from: 0.0199, to: 0.015)
}

test "on the surface no sliver is new, and an old one keeps half of its height" {
  expect not may_thin(:on_surface, from: 0.0201, to: 0.015)
  expect may_thin(:on_surface, from: 0.01, to: 0.00501)
  expect not may_thin(:on_surface, from: 0.01, to: 0.00499)
}

test "in the texture a new sliver keeps half of its area, and an old one only some of it" {
  // Its area on the surface stays the same. In the texture it would halve from a height of 0.1219.
  expect may_thin(:in_texture, from: 0.121, to: 0.01)
  expect not may_thin(:in_texture, from: 0.123, to: 0.01)

  expect may_thin(:in_texture, from: 0.0199, to: 0.0001)
  expect not may_thin(:in_texture, from: 0.0201, to: 0.0001)
  expect not may_thin(:in_texture, from: 0.0199, to: -0.0001)
}
