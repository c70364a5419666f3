import random
import ./obstacles { Obstacles }
import /tests/walls { Wall }

test "each excess stays what a recount would give, and a vertex is freed when one is gone" (
  wall: Wall,
  seed: u32,
) {
  var surface = Surface.new(wall.mesh(5, seed)), fan = Fan.new(), rng = random.new(seed)
  var others = Obstacles.new(surface), refusals = Refusals.new(surface)
  for _ in 0..200 {
    vertex = u32(rng.below(surface.vertices.size))
    if not surface.vertices[vertex].role.can_move { continue }

    fan.load(surface, vertex)
    target = fan.targets[rng.below(fan.targets.size)]
    if not fan.keeps_connections(surface, target) { continue }
    if others.excess(surface, fan, target) is some(excess) {
      refusals.add(fan, target, excess)
      continue
    }

    surface.collapse(fan, target)
    others.update(surface, fan)
    before = copy refusals.by_vertex
    freed = refusals.update(surface, fan, target)
    for center, refused in before {
      if center == vertex or fan.wedges.any(wedge => wedge.touches(center)) {
        expect not refusals.by_vertex.has(center)
        continue
      }

      var own_fan = Fan.new()
      own_fan.load(surface, center)
      recounts = refused.map(refusal => others.excess(surface, own_fan, refusal.target))
      expect freed.has(center) == recounts.has(none)
      if freed.has(center) { continue }
      expect refusals.by_vertex.get(center)?.map(refusal => some(refusal.excess)) == recounts
    }
  }
}
