import random
import ./mesh { Uv }
import /tests/collapses
import /tests/connections
import /tests/shapes { Shape }

test "triangles are in one island if edges that aren't seams join them" (shape: Shape, seed: u32) {
  scan = shapes.damaged(shape.mesh(5), seed)
  expect Canvas.new(Surface.new(scan)).islands.map(island => Int(island))
    == connections.islands(scan)
}

test "a stretched swatch is the one that the collapse leaves" (shape: Shape, seed: u32) {
  var surface = Surface.new(shapes.damaged(shape.mesh(5), seed)), rng = random.new(seed)
  for _ in 0..30 {
    (fan, target) = collapses.draw(surface, edit rng) else continue
    kept = fan.wedges.filter(wedge => not wedge.touches(target.vertex))
    foreseen = kept.map(wedge => stretched_swatch(surface, fan, wedge, target))
    surface.collapse(fan, target)
    for index, wedge in kept {
      made = swatch_of(surface, wedge.triangle())
      for i in 0..3 {
        expect foreseen[index].corners[i] == made.corners[(wedge.corner + i) % 3]
        expect foreseen[index].is_border[i] == made.is_border[(wedge.corner + i) % 3]
      }
    }
  }
}

test "a search finds the same shift as trying each triangle, while they change" (
  shape: Shape,
  seed: u32,
) {
  // With so few uvs, each is shown in many places, and many triangles have no area in the texture.
  var rng = random.new(seed)
  scan = shapes.painted(shape.mesh(8), _ => Uv { u: F32(rng.below(6)), v: F32(rng.below(6)) })
  var surface = Surface.new(scan), canvas = Canvas.new(surface)
  for _ in 0..30 {
    (fan, target) = collapses.draw(surface, edit rng) else continue
    mark = Mark { position: fan.position, uv: vec2(F64(rng.below(11)) / 2.0, rng.float() * 5.0) }
    (island, reach) = (canvas.islands[fan.wedges[0].triangle()], 1.0 / F64(rng.below(4)))

    var shifts = List<F64>()
    for triangle, is_alive in surface.triangles.is_alive {
      if not is_alive or canvas.islands[triangle] != island { continue }
      if fan.wedges.any(wedge => wedge.triangle() == triangle) { continue }
      shifts.push(swatch_of(surface, u32(triangle)).shift_of(mark))
    }

    expect canvas.nearest(surface, fan, mark, island, reach, 0.0)?.shift
      == shifts.filter(shift => shift <= reach and shift.is_finite()).min_by(shift => shift)

    surface.collapse(fan, target)
    canvas.update(surface, fan)
  }
}
