// Turns what's left of a surface back into a mesh.
import ./mesh { Mesh, Triangle }
import ./surface { Surface }

// A mesh that was made from a scan.
pub data Model {
  mesh: Mesh,
  // For each vertex, its index in the scan. With it, a caller can carry over colors or normals.
  source_vertices: List<u32>,
  // For each triangle, the index of the scan's triangle that was stretched to make it.
  source_triangles: List<u32>,
}

// Each vertex is exactly where the scan had it.
pub spec fn Model.has_vertices_of(self, scan: Mesh) -> Bool {
  @source_vertices.size == @mesh.vertices.size and every i, source in @source_vertices {
    source < scan.vertices.size and identical(@mesh.vertices[i], scan.vertices[source])
  }
}

// Leaves out the vertices and uvs that no triangle uses.
pub fn Model.of(surface: Surface, scan: Mesh) -> Model {
  claim result.mesh.triangles.size == surface.triangles.count
  claim result.has_vertices_of(scan)

  var model = Model {
    mesh: Mesh { vertices: [], uvs: [], triangles: [] },
    source_vertices: [],
    source_triangles: [],
  }

  var vertex_indexes = Map<u32, u32>(), uv_indexes = Map<(u32, u32), u32>()
  for source, is_alive in surface.triangles.is_alive {
    invariant model.mesh.triangles.size
      == surface.triangles.is_alive[..source].count(alive => alive)

    if not is_alive { continue }

    var triangle = Triangle { vertices: [0; 3], uvs: [0; 3] }
    for i in 0..3 {
      corner = surface.corners[source * 3 + i]
      triangle.vertices[i] = vertex_indexes.get_or_insert(corner.vertex, u32(vertex_indexes.size))
      if scan.uvs.is_empty() { continue }

      bits = (corner.uv.u.bits(), corner.uv.v.bits())
      triangle.uvs[i] = uv_indexes.get_or_insert(bits, u32(uv_indexes.size))
      if uv_indexes.size > model.mesh.uvs.size { model.mesh.uvs.push(corner.uv) }
    }

    model.mesh.triangles.push(triangle)
    model.source_triangles.push(u32(source))
  }

  model.source_vertices = vertex_indexes.keys()
  model.mesh.vertices = model.source_vertices.map(source => scan.vertices[source])
  model
}
