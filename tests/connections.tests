// A slow, plain account of how a mesh is connected, which shares no code with the library.
import /src/mesh { Mesh, Uv }

// Everything here has to be the same before and after a reduction.
pub data Connections {
  euler_number: Int,  // Vertices, less edges, plus triangles. Each hole or handle lowers it.
  pieces: Int,
  rims: Int,
  islands: Int,
  seam_networks: Int,
  flawed_edges: Int,
  repeated_triangles: Int,
}

// One triangle's view of an edge.
pub data EdgeUse { triangle: Int, from: u32, to: u32, from_uv: Uv, to_uv: Uv }

// Each edge, by its lower and higher vertex, with the triangles that it's in.
pub fn edges(mesh: Mesh) -> Map<(u32, u32), List<EdgeUse>> {
  var found = Map<(u32, u32), List<EdgeUse>>()
  for index, triangle in mesh.triangles {
    for i in 0..3 {
      (from, to) = (triangle.vertices[i], triangle.vertices[(i + 1) % 3])
      found.get_or_insert((min(from, to), max(from, to)), []).push(EdgeUse {
        triangle: index,
        from,
        to,
        from_uv: uv_of(mesh, triangle.uvs[i]),
        to_uv: uv_of(mesh, triangle.uvs[(i + 1) % 3]),
      })
    }
  }

  found
}

pub fn uv_of(mesh: Mesh, index: u32) -> Uv {
  if mesh.uvs.is_empty() { Uv { u: 0.0, v: 0.0 } } else { mesh.uvs[index] }
}

pub type EdgeKind = plain | rim | seam | flawed

pub fn kind_of(sides: [EdgeUse]) -> EdgeKind {
  match sides {
    [_] => :rim
    [a, b] if a.from == b.to => {
      if a.from_uv == b.to_uv and a.to_uv == b.from_uv { :plain } else { :seam }
    }
    else => :flawed
  }
}

pub fn of(mesh: Mesh) -> Connections {
  all = edges(mesh)
  used = Set.of(mesh.triangles.flat_map(triangle => copy triangle.vertices[..]))
  distinct = Set.of(mesh.triangles.map(triangle => triangle.vertices[..].sorted()))
  Connections {
    euler_number: used.size - all.size + mesh.triangles.size,
    pieces: group_count(links(all, _ => true)),
    rims: group_count(links(all, kind => kind is :rim)),
    islands: Set.of(islands(mesh)).size,
    seam_networks: group_count(links(all, kind => kind is :seam)),
    flawed_edges: links(all, kind => kind is :flawed).size,
    repeated_triangles: mesh.triangles.size - distinct.size,
  }
}

// For each triangle, the first one in its island.
pub fn islands(mesh: Mesh) -> List<Int> {
  var parents = Map<Int, Int>()
  for _, sides in edges(mesh) {
    if kind_of(sides) is :plain { join(edit parents, sides[0].triangle, sides[1].triangle) }
  }

  List.filled_by(mesh.triangles.size, triangle => root(edit parents, triangle))
}

fn links(all: Map<(u32, u32), List<EdgeUse>>, wanted: fn(EdgeKind) -> Bool) -> List<(Int, Int)> {
  var found = List<(Int, Int)>()
  for (low, high), sides in all {
    if wanted(kind_of(sides)) { found.push((low, high)) }
  }

  found
}

// The number of groups that some links join their ends into.
fn group_count(pairs: [(Int, Int)]) -> Int {
  var parents = Map<Int, Int>()
  for (a, b) in pairs { join(edit parents, a, b) }
  parents.count((item, parent) => item == parent)
}

fn join(edit parents: Map<Int, Int>, a: Int, b: Int) {
  (root_a, root_b) = (root(edit parents, a), root(edit parents, b))
  parents[max(root_a, root_b)] = min(root_a, root_b)
}

fn root(edit parents: Map<Int, Int>, item: Int) -> Int {
  var at = item
  while parents.get_or_insert(at, at) != at { at = parents.get_or_insert(at, at) }
  at
}
