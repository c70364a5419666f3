import ./mesh { Mesh }
import /tests/shapes

// Whether the middle of a 2 by 2 plate may move onto another of its vertices.
fn middle_may_move(scan: Mesh, onto: u32, facing: Facing) -> Bool {
  var fan = Fan.new()
  fan.load(Surface.new(scan), 4)
  target = fan.targets.first_where(target => target.vertex == onto) else panic("not a neighbor")
  facing.is_kept(fan, target)
}

fn may_move(scan: Mesh, onto: u32) -> Bool {
  middle_may_move(scan, onto, Facing.new(Surface.new(scan)))
}

expect may_move(shapes.flat_plate(2), 0)

test "a collapse can't flip a triangle, or leave it as a line" {
  var scan = shapes.flat_plate(2)
  scan.vertices[1] = shapes.point(0.6, each(0.4, 0.3, 0.2999), 0.0)
  expect not may_move(scan, 0)
  expect may_move(scan, 1)
}

test "a collapse can't mirror the texture, or squash it flat" {
  var scan = shapes.flat_plate(2)
  scan.uvs[1] = Uv { u: 0.6, v: each(0.4, 0.3, 0.2999) }
  expect not may_move(scan, 0)
  expect may_move(scan, 1)
}

test "a mesh with no texture has none to mirror" {
  expect may_move(Mesh { ..shapes.flat_plate(2), uvs: [] }, 0)
}

test "a triangle can't end up facing away from how it did in the scan" {
  flat = shapes.flat_plate(2)
  upright = Mesh { ..flat, vertices: flat.vertices.map(p => shapes.point(F64(p.x), 0.0, F64(p.y))) }
  expect not middle_may_move(flat, 0, Facing.new(Surface.new(upright)))
}
