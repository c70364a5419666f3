// Chooses collapses for the tests to make.
import random
import /src/fan { Fan, Target }
import /src/surface { Surface }

pub fn fan_at(surface: Surface, center: u32) -> Fan {
  var fan = Fan.new()
  fan.load(surface, center)
  fan
}

// Draws a vertex and one of its targets. It's none unless that collapse keeps the connections,
// whatever it does to the shape.
pub fn draw(surface: Surface, edit rng: random.Rng) -> (Fan, Target)? {
  vertex = u32(rng.below(surface.vertices.size))
  if not surface.vertices[vertex].role.can_move { return none }

  fan = fan_at(surface, vertex)
  target = fan.targets[rng.below(fan.targets.size)]
  if fan.keeps_connections(surface, target) { (fan, target) } else { none }
}
