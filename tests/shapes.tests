// Small meshes for the tests.
import math { pi, tau }
import random
import vectors { Vec3, vec3 }
import /src/mesh { Mesh, Point, Triangle, Uv }

pub fn point(x: F64, y: F64, z: F64) -> Point { Point { x: F32(x), y: F32(y), z: F32(z) } }

// A mesh with no texture.
pub fn bare(points: [(F64, F64, F64)], triangles: [[u32; 3]]) -> Mesh {
  Mesh {
    vertices: points.map(((x, y, z)) => point(x, y, z)),
    uvs: [],
    triangles: triangles.map(vertices => Triangle { vertices, uvs: [0, 0, 0] }),
  }
}

// A grid of n squares in each row. `vertex` and `uv` give the indexes at a column and a row.
fn grid(n: Int, rows: Int, vertex: fn(Int, Int) -> Int, uv: fn(Int, Int) -> Int) -> List<Triangle> {
  var triangles = List<Triangle>()
  for y in 0..rows {
    for x in 0..n {
      for (b, c) in [((x + 1, y), (x + 1, y + 1)), ((x + 1, y + 1), (x, y + 1))] {
        triangles.push(Triangle {
          vertices: [u32(vertex(x, y)), u32(vertex(b.0, b.1)), u32(vertex(c.0, c.1))],
          uvs: [u32(uv(x, y)), u32(uv(b.0, b.1)), u32(uv(c.0, c.1))],
        })
      }
    }
  }

  triangles
}

fn grid_uvs(n: Int, rows: Int) -> List<Uv> {
  List.filled_by((n + 1) * (rows + 1), i => Uv {
    u: F32(i % (n + 1)) / F32(n),
    v: F32(i / (n + 1)) / F32(rows),
  })
}

// The unit square, facing up, in rectangles of any shape, with its x and y as its uvs.
pub fn ruled_plate(columns: Int, rows: Int) -> Mesh {
  uvs = grid_uvs(columns, rows)
  triangles = grid(columns, rows, (x, y) => y * (columns + 1) + x, (x, y) => y * (columns + 1) + x)
  Mesh { vertices: uvs.map(uv => point(F64(uv.u), F64(uv.v), 0.0)), uvs, triangles }
}

pub fn flat_plate(n: Int) -> Mesh { ruled_plate(n, n) }

pub fn plate(n: Int, height: fn(F64, F64) -> F64) -> Mesh {
  moved(flat_plate(n), p => vec3(p.x, p.y, height(p.x, p.y)))
}

// The unit square as a single row of n rectangles, with no texture.
pub fn band(n: Int) -> Mesh { Mesh { ..ruled_plate(n, 1), uvs: [] } }

// A plate of 2 by 2 cells with no texture, whose middle vertex, 4, is raised.
pub fn tent(height: F32) -> Mesh {
  var mesh = Mesh { ..flat_plate(2), uvs: [] }
  mesh.vertices[4].z = height
  mesh
}

// A small, upright triangle that reaches from one height to another.
pub fn pin(x: F64, y: F64, base: F64, tip: F64) -> Mesh {
  bare([(x - 0.01, y, base), (x + 0.01, y, base), (x, y, tip)], [[0, 1, 2]])
}

// A tent has half of its height here, until it's flattened.
pub fn pin_in_tent(base: F64, tip: F64) -> Mesh { pin(0.4, 0.25, base, tip) }

// Moves the triangles whose first corner passes a test to another island, at 2 more in u.
pub fn with_island(mesh: Mesh, is_inside: fn(Point) -> Bool) -> Mesh {
  var cut = Mesh { ..mesh, uvs: mesh.uvs + mesh.uvs.map(uv => Uv { ..uv, u: uv.u + 2.0 }) }
  for edit triangle in cut.triangles {
    if is_inside(mesh.vertices[triangle.vertices[0]]) {
      for edit uv in triangle.uvs { uv += u32(mesh.uvs.size) }
    }
  }

  cut
}

pub fn painted(mesh: Mesh, new_uv: fn(Uv) -> Uv) -> Mesh {
  Mesh { ..mesh, uvs: mesh.uvs.map(new_uv) }
}

// A closed ring with two seams, which cross at vertex 0.
pub fn torus(n: Int) -> Mesh {
  Mesh {
    vertices: List.filled_by(n * n, i => {
      (around, through) = (tau * F64(i % n) / F64(n), tau * F64(i / n) / F64(n))
      radius = 1.0 + 0.4 * through.cos()
      point(radius * around.cos(), radius * around.sin(), 0.4 * through.sin())
    }),
    uvs: grid_uvs(n, n),
    triangles: grid(n, n, (x, y) => (y % n) * n + x % n, (x, y) => y * (n + 1) + x),
  }
}

// A bumpy vase, with a rim at each end and a seam between them.
pub fn vase(n: Int, rings: Int) -> Mesh {
  Mesh {
    vertices: List.filled_by(n * (rings + 1), i => {
      (angle, z) = (tau * F64(i % n) / F64(n), F64(i / n) / F64(rings))
      radius = 0.3 + 0.1 * (pi * z).sin() * (1.0 + 0.2 * (3.0 * angle).sin())
      point(radius * angle.cos(), radius * angle.sin(), z)
    }),
    uvs: grid_uvs(n, rings),
    triangles: grid(n, rings, (x, y) => y * n + x % n, (x, y) => y * (n + 1) + x),
  }
}

// Two meshes as one, in which they share nothing.
pub fn together(first: Mesh, second: Mesh) -> Mesh {
  var triangles = copy second.triangles
  for edit triangle in triangles {
    for edit vertex in triangle.vertices { vertex += u32(first.vertices.size) }
    for edit uv in triangle.uvs { uv += u32(first.uvs.size) }
  }

  Mesh {
    vertices: first.vertices + second.vertices,
    uvs: first.uvs + second.uvs,
    triangles: first.triangles + triangles,
  }
}

// Each triangle faces the other way.
pub fn turned_over(mesh: Mesh) -> Mesh {
  var turned = copy mesh
  for edit triangle in turned.triangles {
    triangle.vertices.swap(0, 1)
    triangle.uvs.swap(0, 1)
  }

  turned
}

pub fn shifted(mesh: Mesh, x: F32, y: F32, z: F32) -> Mesh {
  Mesh { ..mesh, vertices: mesh.vertices.map(p => Point { x: p.x + x, y: p.y + y, z: p.z + z }) }
}

pub fn moved(mesh: Mesh, new_place: fn(Vec3<F64>) -> Vec3<F64>) -> Mesh {
  vertices = mesh.vertices.map(vertex => {
    place = new_place(vertex.vector())
    point(place.x, place.y, place.z)
  })

  Mesh { ..mesh, vertices }
}

// Gives the triangles whose first corner passes a test vertices of their own. Each is a copy of the
// one that's `mesh.vertices.size` before it, to within a few roundings of an F32.
pub fn cut_apart(mesh: Mesh, seed: u32, is_inside: fn(Point) -> Bool) -> Mesh {
  var rng = random.new(seed), cut = copy mesh
  for vertex in mesh.vertices {
    place = vertex.vector()
    error = vec3(rng.float() - 0.5, rng.float() - 0.5, rng.float() - 0.5) * place.length() * 4e-7
    cut.vertices.push(point(place.x + error.x, place.y + error.y, place.z + error.z))
  }

  for edit triangle in cut.triangles {
    if is_inside(mesh.vertices[triangle.vertices[0]]) {
      for edit vertex in triangle.vertices { vertex += u32(mesh.vertices.size) }
    }
  }

  cut
}

// Tears holes in a mesh, and adds each kind of flaw that a scan can have.
pub fn damaged(mesh: Mesh, seed: u32) -> Mesh {
  var rng = random.new(seed), worse = copy mesh
  for _ in 0..rng.below(8) {
    at = rng.below(worse.triangles.size)
    triangle = worse.triangles[at]
    (i, vertex) = (rng.below(3), u32(rng.below(worse.vertices.size)))
    match rng.below(7) {
      0 => worse.triangles.push(triangle)
      1 => worse.triangles[at].vertices[i] = vertex
      2 => worse.triangles[at].vertices.swap(0, 1)
      3 => worse.triangles[at].uvs[i] = u32(rng.below(worse.uvs.size))
      4 => worse.vertices[vertex] = worse.vertices[triangle.vertices[i]]
      else => _ = worse.triangles.swap_remove(at)
    }
  }

  worse
}

pub type Shape = flat | hills | islands | torus | vase | two_sheets

pub fn Shape.mesh(self, n: Int) -> Mesh {
  match self {
    :flat => flat_plate(n)
    :hills => plate(n, (x, y) => 0.1 * (7.0 * x).sin() * (5.0 * y).cos())
    :islands => with_island(plate(n, (x, y) => 0.2 * x * y), p => p.x > 0.3 and 0.2 < p.y < 0.7)
    :torus => torus(n)
    :vase => vase(n, rings: n)
    :two_sheets => together(flat_plate(n), shifted(flat_plate(n), 0.01, 0.0, 1e-6))
  }
}

// A flat disk of n triangles, which all meet at its last vertex.
pub fn cap(n: u32) -> Mesh {
  rim = List.filled_by(n, i => ((tau * F64(i) / F64(n)).cos(), (tau * F64(i) / F64(n)).sin(), 0.0))
  bare(rim + [(0.0, 0.0, 0.0)], List.filled_by(n, i => [n, u32(i), u32((i + 1) % n)]))
}

// A closed cube with no texture, whose sides are n by n squares.
pub fn cube(n: Int) -> Mesh {
  var indexes = Map<(Int, Int, Int), Int>(), triangles = List<Triangle>()
  for side in 0..6 {
    triangles.append(
      grid(
        n,
        n,
        (x, y) => {
          (a, b, c) = if side < 3 { (x, y, n) } else { (y, x, 0) }
          indexes.get_or_insert([(a, b, c), (b, c, a), (c, a, b)][side % 3], indexes.size)
        },
        (_, _) => 0,
      )
    )
  }

  vertices = indexes.keys().map(((x, y, z)) => point(F64(x), F64(y), F64(z)))
  Mesh { vertices, uvs: [], triangles }
}

// That cube, blown up into a ball of radius 1 around the origin.
pub fn ball(n: Int) -> Mesh {
  moved(cube(n), p => (p - vec3(0.5, 0.5, 0.5) * F64(n)).normalize_or_zero())
}

// A plate of 8 by 8 cells, with some of its vertices moved to one place.
pub fn with_dropouts(vertices: [Int], place: Vec3<F64>) -> Mesh {
  var scan = flat_plate(8)
  for vertex in vertices { scan.vertices[vertex] = point(place.x, place.y, place.z) }

  scan
}
