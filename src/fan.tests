import random
import ./mesh { Mesh }
import ./model { Model }
import /tests/collapses
import /tests/connections
import /tests/shapes { Shape }

// Makes every collapse that keeps the connections, in a random order, whatever it does to the
// shape.
fn collapse_at_random(scan: Mesh, seed: u32) -> Mesh {
  var surface = Surface.new(scan), rng = random.new(seed)
  for _ in 0..scan.vertices.size * 20 {
    (fan, target) = collapses.draw(surface, edit rng) else continue
    surface.collapse(fan, target)
  }

  lighter = Model.of(surface, scan).mesh
  expect lighter.triangles.size == surface.triangles.count
  lighter
}

test "no run of collapses changes how a mesh is connected" (shape: Shape, seed: u32) {
  scan = shapes.damaged(shape.mesh(6), seed)
  expect connections.of(collapse_at_random(scan, seed)) == connections.of(scan)
}

test "the stretched triangles are the ones that a collapse leaves" (shape: Shape, seed: u32) {
  var surface = Surface.new(shapes.damaged(shape.mesh(5), seed)), rng = random.new(seed)
  for _ in 0..30 {
    (fan, target) = collapses.draw(surface, edit rng) else continue
    surface.collapse(fan, target)
    left = fan.wedges.filter(wedge => surface.triangles.is_alive[wedge.triangle()])
    expect fan.stretched(target).list() == left.map(wedge => {
      (a, b, c) = (wedge.corner, next(wedge.corner), previous(wedge.corner))
      face = [surface.position_at(a), surface.position_at(b), surface.position_at(c)]
      Stretched { wedge, face }
    })
  }
}

test "a sheet shrinks to one triangle and no further" (seed: u32) {
  expect collapse_at_random(shapes.flat_plate(4), seed).triangles.size == 1
}

test "a closed shape shrinks to a tetrahedron and no further" (seed: u32) {
  octahedron = shapes.bare(
    [
      (1.0, 0.0, 0.0),
      (0.0, 1.0, 0.0),
      (-1.0, 0.0, 0.0),
      (0.0, -1.0, 0.0),
      (0.0, 0.0, 1.0),
      (0.0, 0.0, -1.0),
    ],
    [[0, 1, 4], [1, 2, 4], [2, 3, 4], [3, 0, 4], [1, 0, 5], [2, 1, 5], [3, 2, 5], [0, 3, 5]],
  )
  expect collapse_at_random(octahedron, seed).triangles.size == 4
}

test "two triangles back to back stay as they are" {
  pillow = shapes.bare([(0.0, 0.0, 0.0), (1.0, 0.0, 0.0), (0.0, 1.0, 0.0)], [[0, 1, 2], [2, 1, 0]])
  expect collapse_at_random(pillow, 1) == pillow
}
