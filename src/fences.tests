import ./obstacles { crossings_between }
import ./surface { Surface }
import ./sweep { Sweep }
import /tests/collapses
import /tests/shapes
import /tests/walls { Wall }

test "no collapse of a fan could cross or pass a face that's kept out" (wall: Wall, seed: u32) {
  surface = Surface.new(wall.mesh(5, seed))
  for vertex in seed % 4..u32(surface.vertices.size) by 4 {
    if not surface.vertices[vertex].role.can_move { continue }

    fan = collapses.fan_at(surface, vertex)
    (fences, target) = (Fences.new(fan), fan.targets[seed % fan.targets.size])
    sweep = Sweep.new(surface, fan, target)
    faces = fan.faces() + fan.stretched_faces(target)
    for triangle in 0..u32(surface.triangles.count) {
      face = surface.face(triangle)
      if not fences.keep_out(face) { continue }

      expect not crossings_between(faces, [face]).is_any()
      expect not sweep.passes(face, surface.piece_of(triangle))
    }
  }
}

test "on an even grid, they keep out every triangle but the fan's own, whichever way it faces" {
  turn = each(0..3)
  scan = shapes.moved(shapes.flat_plate(4), p => Vec3 {
    x: p.component(turn),
    y: p.component([1, 2, 0][turn]),
    z: p.component([2, 0, 1][turn]),
  })

  surface = Surface.new(scan)
  fan = collapses.fan_at(surface, 12)
  for triangle in 0..u32(32) {
    expect Fences.new(fan).keep_out(surface.face(triangle)) != fan.has_triangle(triangle)
  }
}
