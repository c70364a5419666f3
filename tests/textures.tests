// Ways to lay a texture out on a mesh, for the tests of paint.
import math { pi }
import random
import /src/mesh { Mesh, Uv }
import ./shapes

pub type Layout = even | bulging | mirrored | zigzag | clamped | striped | plain | wandering | noise

pub fn Layout.on(self, mesh: Mesh, seed: u32 = 0) -> Mesh {
  var rng = random.new(seed)
  shapes.painted(mesh, uv => {
    (u, v) = (F64(uv.u), F64(uv.v))
    bulged = u + 0.05 * (pi * u).sin() * (pi * v).sin()
    (new_u, new_v) = match self {
      :even => (u, v)
      :bulging => (bulged, v)
      :mirrored => ((u - 0.3).abs(), v)
      :zigzag => ((3.0 * bulged - (3.0 * bulged).round()).abs(), v)
      :clamped => (min(bulged, 0.5), min(v, 0.5))
      :striped => (bulged, 0.25)
      :plain => (0.25, 0.25)
      :wandering => (u + rng.float() / 1500.0, v + rng.float() / 1500.0)
      :noise => (rng.float(), rng.float())
    }

    Uv { u: F32(new_u), v: F32(new_v) }
  })
}
