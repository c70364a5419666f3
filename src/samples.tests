import random
import ./surface { Surface }
import /tests/collapses
import /tests/shapes

test "each of a fan's samples is visited once, and only moves if that's accepted" (seed: u32) {
  // Each sample's point is its index in `owners`, which has the triangle that it should be on.
  surface = Surface.new(shapes.flat_plate(3))
  var rng = random.new(seed), samples = Samples<Int>.new(18)
  var owners = List.filled_by(40, _ => u32(rng.below(18)))
  for point, triangle in owners { samples.add(point, triangle) }

  for _ in 0..20 {
    (fan, _) = collapses.draw(surface, edit rng) else continue
    var visited = List<Int>(), sent = copy owners
    samples.start_moves(fan)
    while visited.size < samples.moves.size {
      point = samples.visit(visited.size)
      expect samples.moves[visited.size].triangle == owners[point]
      sent[point] = u32(rng.below(18))
      samples.send(visited.size, sent[point])
      visited.push(point)
    }

    expect visited.sorted()
      == List.filled_by(40, point => point).filter(point => fan.has_triangle(owners[point]))
    if rng.below(2) == 0 {
      samples.accept(fan)
      owners = sent
    }
  }
}
