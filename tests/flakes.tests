// Small, closed pieces that are thin and taper to their edges, as beaten metal does.
import math { tau }
import random
import vectors { Vec3, vec3 }
import /src/mesh { Mesh }
import ./shapes

pub type Flake =
  | ring    // It has a hole.
  | lobed   // It has notches between its lobes.
  | curled  // It's bent, and may be twisted.

// It's about 2 across, and faces outward. The seed sets how thick it is, among other things.
pub fn Flake.mesh(self, seed: u32) -> Mesh {
  var rng = random.new(seed)
  (thickness, first, second) = (0.002 + 0.05 * rng.float().powi(2), rng.float(), rng.float())
  match self {
    :ring => shapes.moved(Mesh { ..shapes.torus(6 + 2 * rng.below(3)), uvs: [] }, p => {
      radius = 1.0 + (p.xy().length() - 1.0) * (1.0 + first)
      Vec3.of(p.xy().normalize_or_zero() * radius * 0.6, p.z * thickness)
    })
    :lobed => shapes.moved(shapes.ball(4), p => {
      scale = 1.0 + 0.4 * ((2.0 + (3.0 * first).floor()) * p.y.atan2(p.x) + tau * second).cos()
      vec3(scale * p.x, scale * p.y, thickness * p.z)
    })
    :curled => shapes.moved(shapes.ball(2 + rng.below(3)), p => {
      vec3(p.x, p.y, 2.0 * thickness * p.z + 0.3 * p.x * (first * p.x + second * p.y))
    })
  }
}
