import random
import ./obstacles { Obstacles }
import /tests/collapses
import /tests/walls { Wall }

test "each refusal stays what a new try would give, and a vertex is freed when one is gone" (
  wall: Wall,
  seed: u32,
) {
  var surface = Surface.new(wall.mesh(5, seed)), rng = random.new(seed)
  var others = Obstacles.new(surface, surface.boxes()), refusals = Refusals.new(surface)
  for _ in 0..200 {
    (fan, target) = collapses.draw(surface, edit rng) else continue
    if others.obstruction(surface, fan, target) is some(obstruction) {
      refusals.add(fan, target, obstruction)
      continue
    }

    surface.collapse(fan, target)
    others.update(surface, fan)
    before = copy refusals.waiting.by_vertex
    freed = refusals.update(surface, fan, target)
    for center, refused in before {
      if center == fan.center or fan.wedges.any(wedge => wedge.touches(center)) {
        expect not refusals.waiting.by_vertex.has(center)
        continue
      }

      own_fan = collapses.fan_at(surface, center)
      tries = refused.map(refusal => others.obstruction(surface, own_fan, refusal.target))

      // Another triangle may take a blocker's place, which only a new try can tell.
      if refused.all(refusal => refusal.obstruction is :excess(_)) {
        expect freed.has(center) == tries.any(found => found is not some(:excess(_)))
      }

      if freed.has(center) { continue }
      for index, refusal in refusals.waiting.by_vertex.get(center) else panic("it wasn't freed") {
        match refusal.obstruction {
          :excess(_) => expect tries[index] == refusal.obstruction
          :blocker(_) | :shut_fold => expect tries[index] is not none
        }
      }
    }
  }
}
