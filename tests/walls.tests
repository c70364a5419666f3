// Small scans with surfaces that are close together, which a collapse could push through each
// other.
import math { pi, tau }
import random
import vectors { Vec3 }
import /src/mesh { Mesh }
import ./flakes { Flake }
import ./formats { Format }
import ./shapes

pub type Wall =
  | sheets  // Two wavy ones.
  | hollow  // One closed shape inside another.
  | scroll  // One sheet that's rolled up.
  | flawed  // A sheet, and a second one of loose triangles, which are all set aside.
  | ramp  // A sheet that winds over itself around its middle, so triangles share a vertex.
  | chipped  // A wavy sheet, with small pieces just above it and just below.
  | bubbly  // A ball, with those just inside it and just outside.
  | flake  // A thin, closed piece that's curled.
  | spiked  // Two wavy sheets, and a failed reading of one, whose spike goes through the other.
  | overlapping  // Two sheets that already cross.
  | crumpled  // One sheet whose noise is larger than its triangles.

// The seed sets how thick the wall is, among other things.
pub fn Wall.mesh(self, n: Int, seed: u32) -> Mesh {
  var rng = random.new(seed)
  (gap, phase) = (0.005 + 0.04 * rng.float(), tau * rng.float())
  match self {
    :sheets => shapes.together(waves(n, phase, 0.0), waves(n - 1, phase, gap))
    :hollow => shapes.together(shapes.torus(n), inner_torus(n, 2.0 * gap))
    :scroll => scroll(n, gap)
    :flawed => shapes.together(waves(n, phase, 0.0), Format.loose.of(waves(n - 1, phase, gap)))
    :ramp => ramp(3 * n, seed)
    :chipped => with_chips(waves(n, phase, 0.0), gap, seed)
    :bubbly => with_chips(shapes.ball(n / 2), gap, seed)
    :flake => Flake.curled.mesh(seed)
    :spiked => {
      var scan = shapes.together(waves(n, phase, 0.0), waves(n - 1, phase, 8.0 * gap))
      scan.vertices[rng.below(n * n)] = shapes.point(40.0 * rng.float(), 40.0 * rng.float(), 20.0)
      scan
    }
    :overlapping => shapes.together(waves(n, phase, 0.0), waves(n - 1, phase + 20.0 * gap, 0.0))
    :crumpled => shaken(shapes.flat_plate(n + 2), 0.9 / F64(n), seed)
  }
}

fn waves(n: Int, phase: F64, height: F64) -> Mesh {
  shapes.plate(n, (x, y) => height + 0.1 * (4.0 * x + phase + (3.0 * y).sin()).sin())
}

// Each chip is a tetrahedron or a lone triangle, up to `gap` from one of the wall's triangles.
fn with_chips(wall: Mesh, gap: F64, seed: u32) -> Mesh {
  var rng = random.new(seed), scan = Mesh { ..wall, uvs: [] }
  for index in 0..wall.triangles.size by 9 {
    triangle = wall.triangles[index]
    [a, b, c] =
      triangle.vertices[..].map(vertex => wall.vertices[vertex].vector()) else panic("3 corners")
    height = gap * (0.2 + 0.8 * rng.float()) * F64(2 * rng.below(2) - 1)
    place = (a + b + c) / 3.0 + (b - a).cross(c - a).normalize_or_zero() * height
    points = [(0.0, 0.0, 0.0), (1.0, 0.0, 0.0), (0.0, 1.0, 0.0), (0.0, 0.0, 1.0)]
    faces: List<[u32; 3]> = [[1, 2, 3], [0, 2, 1], [0, 1, 3], [0, 3, 2]]
    chip = shapes.bare(points, faces[..1 + 3 * rng.below(2)])
    scan = shapes.together(scan, shapes.moved(chip, p => place + p * (gap / 10.0)))
  }

  scan
}

// It's `gap` inside the torus of the same n.
fn inner_torus(n: Int, gap: F64) -> Mesh {
  var inner = shapes.torus(n)
  for edit vertex in inner.vertices {
    place = vertex.vector()
    core = Vec3.of(place.xy().normalize_or_zero(), 0.0)
    moved = place.mix(core, gap / 0.4)
    vertex = shapes.point(moved.x, moved.y, moved.z)
  }

  inner
}

fn scroll(n: Int, gap: F64) -> Mesh {
  var sheet = shapes.ruled_plate(3 * n, n / 2)
  for edit vertex in sheet.vertices {
    (turns, y) = (1.5 * F64(vertex.x), F64(vertex.y))
    radius = 0.3 + gap * turns + 0.05 * (pi * y).sin()
    vertex = shapes.point(radius * (tau * turns).cos(), y, radius * (tau * turns).sin())
  }

  sheet
}

// Two rings of n steps, which go one and a half times around vertex 0 as they rise.
fn ramp(n: Int, seed: u32) -> Mesh {
  var rng = random.new(seed), points: List<(F64, F64, F64)> = [(0.0, 0.0, 0.0)]
  var triangles = List<[u32; 3]>()
  for step in 0..=u32(n) {
    turns = 1.5 * F64(step) / F64(n)
    for radius in [0.3, 0.6] {
      height = radius * (0.1 * turns + 0.09 * rng.float())
      points.push((radius * (tau * turns).cos(), radius * (tau * turns).sin(), height))
    }

    if step == 0 { continue }
    (inner, outer) = (2 * step + 1, 2 * step + 2)
    triangles.extend([
      [0, inner - 2, inner],
      [inner - 2, outer - 2, outer],
      [inner - 2, outer, inner],
    ])
  }

  shapes.bare(points, triangles)
}

fn shaken(mesh: Mesh, reach: F64, seed: u32) -> Mesh {
  var rng = random.new(seed), noisy = Mesh { ..mesh, uvs: [] }
  for edit vertex in noisy.vertices {
    vertex.x += F32(reach * (2.0 * rng.float() - 1.0))
    vertex.y += F32(reach * (2.0 * rng.float() - 1.0))
    vertex.z += F32(reach * rng.float() / 8.0)
  }

  noisy
}
