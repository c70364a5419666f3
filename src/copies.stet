// Puts a scan back together, where its file format gave a vertex several copies.
import ./mesh { Mesh, Point }

// A scan with one vertex for each position that its triangles use, in the order of their sources.
// The other copies are left out, since even an unused vertex costs a reduction memory.
pub data Merged {
  mesh: Mesh,
  // For each vertex, the lowest index among its copies that a triangle of the scan uses.
  sources: List<u32>,
}

// The triangles keep their order, and each corner keeps its uv. `scan` has to have been validated.
pub fn merge(scan: Mesh) -> Merged {
  var sources = List<u32>(), by_position = Map<(u32, u32, u32), u32>()
  var new_indexes = List.filled(scan.vertices.size, u32(0))
  for vertex, is_used in find_used(scan) {
    if not is_used { continue }

    index = by_position.get_or_insert(key_of(scan.vertices[vertex]), u32(sources.size))
    if index == sources.size { sources.push(u32(vertex)) }
    new_indexes[vertex] = index
  }

  var triangles = copy scan.triangles
  for edit triangle in triangles {
    for edit vertex in triangle.vertices { vertex = new_indexes[vertex] }
  }

  vertices = sources.map(source => scan.vertices[source])
  Merged { mesh: Mesh { vertices, uvs: scan.uvs, triangles }, sources }
}

// For each vertex, whether a triangle has it.
fn find_used(scan: Mesh) -> List<Bool> {
  var is_used = List.filled(scan.vertices.size, false)
  for triangle in scan.triangles {
    for vertex in triangle.vertices { is_used[vertex] = true }
  }

  is_used
}

// Two finite points have the same key exactly when they're equal.
fn key_of(point: Point) -> (u32, u32, u32) {
  (bits_of(point.x), bits_of(point.y), bits_of(point.z))
}

// 0 and -0 are the only equal numbers whose bits differ.
fn bits_of(coordinate: F32) -> u32 {
  if coordinate == 0.0 { 0 } else { coordinate.bits() }
}
