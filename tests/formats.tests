// Takes meshes apart as file formats do, and merges them again in a slow, plain way.
import random
import /src/mesh { Mesh, Point, Uv }
import ./connections { EdgeUse }

pub type Format =
  // Each triangle has three vertices of its own, as in STL.
  | loose
  // Each vertex has a copy for each of its uvs, as in glTF.
  | split
  // Each corner has any of three copies, which are in any order. Some go unused, and some have -0.
  | scattered

pub fn Format.of(self, mesh: Mesh, seed: u32 = 0) -> Mesh {
  var rng = random.new(seed), names = List<Name>()
  for triangle in mesh.triangles {
    for i, vertex in triangle.vertices {
      names.push(match self {
        :loose => (vertex, names.size)
        :split => (vertex, first_index_of(connections.uv_of(mesh, triangle.uvs[i]), mesh))
        :scattered => (vertex, rng.below(3))
      })
    }
  }

  var copies = Set.of(names).keys()
  if self is :scattered {
    for vertex in 0..u32(mesh.vertices.size) { copies.push((vertex, -1)) }
    rng.shuffle(edit copies)
  }

  var apart = Mesh { ..mesh, vertices: copies.map(((vertex, _)) => mesh.vertices[vertex]) }
  for corner, name in names {
    apart.triangles[corner / 3].vertices[corner % 3] = u32(copies.find(name) else panic("listed"))
  }

  for edit point in apart.vertices {
    if self is :scattered and rng.below(2) == 0 {
      point = Point { x: other_zero(point.x), y: other_zero(point.y), z: other_zero(point.z) }
    }
  }

  apart
}

// A vertex, and a number that tells its copies apart.
type Name = (u32, Int)

fn first_index_of(uv: Uv, mesh: Mesh) -> Int { mesh.uvs.find(uv) else 0 }

fn other_zero(x: F32) -> F32 {
  if x == 0.0 { -x } else { x }
}

// Joins the open edges that match, and has each corner name the first copy that it was merged with.
pub fn merged_by_hand(scan: Mesh) -> Mesh {
  var open = List<EdgeUse>()
  for _, sides in connections.edges(scan) {
    if sides.size == 1 { open.push(sides[0]) }
  }

  open.sort_by(edge => edge.triangle)
  var firsts = List.filled_by(scan.vertices.size, vertex => u32(vertex))
  for edge in open {
    (from, to) = (scan.vertices[edge.from], scan.vertices[edge.to])
    along =
      open.filter(other => scan.vertices[other.from] == from and scan.vertices[other.to] == to)
    against =
      open.filter(other => scan.vertices[other.from] == to and scan.vertices[other.to] == from)
    if from == to or along.size != against.size { continue }

    partner = against[along.find(edge) else panic("it runs its own way")]
    for (one, other) in [(edge.from, partner.to), (edge.to, partner.from)] {
      (low, high) = (min(firsts[one], firsts[other]), max(firsts[one], firsts[other]))
      firsts = firsts.map(first => if first == high { low } else { first })
    }
  }

  var whole = copy scan
  for edit triangle in whole.triangles {
    for edit vertex in triangle.vertices { vertex = firsts[vertex] }
  }

  whole
}

// Leaves out the vertices that no triangle uses, and keeps the others in their order.
pub fn without_unused(mesh: Mesh) -> Mesh {
  used = Set.of(mesh.triangles.flat_map(triangle => copy triangle.vertices[..])).keys().sorted()
  var smaller = Mesh { ..mesh, vertices: used.map(vertex => mesh.vertices[vertex]) }
  for edit triangle in smaller.triangles {
    for edit vertex in triangle.vertices { vertex = u32(used.find(vertex) else panic("it's used")) }
  }

  smaller
}
