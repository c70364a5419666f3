// Turns what's left of a surface back into a mesh.
import ./mesh { Mesh, Triangle, Uv }
import ./rules
import ./surface { Surface }

// A mesh that was made from a scan.
pub data Model {
  mesh: Mesh,
  // For each vertex, its index in the scan. With it, a caller can carry over colors or normals.
  source_vertices: List<u32>,
  // For each triangle, the index of the scan's triangle that was stretched to make it.
  source_triangles: List<u32>,
}

// Each vertex is exactly where the scan had it.
pub spec fn Model.has_vertices_of(self, scan: Mesh) -> Bool {
  @source_vertices.size == @mesh.vertices.size and every i, source in @source_vertices {
    source < scan.vertices.size and identical(@mesh.vertices[i], scan.vertices[source])
  }
}

pub spec fn Model.has_each_vertex_once(self) -> Bool {
  every index, source in @source_vertices {
    every earlier in 0..index { @source_vertices[earlier] != source }
  }
}

// Each vertex's source is the first of the copies that were merged, and no two have the same one.
pub spec fn Model.has_copies_merged(self, firsts: [u32]) -> Bool {
  @has_each_vertex_once() and every source in @source_vertices { firsts.get(source) == source }
}

// Each corner has a uv that the scan gave to its vertex, so none shows another part of the texture.
pub spec fn Model.has_uvs_of(self, scan: Mesh) -> Bool {
  if scan.uvs.size == 0 { return @mesh.uvs.size == 0 }
  every triangle in @mesh.triangles {
    every i in 0..3 {
      @source_vertices.get(triangle.vertices[i]) is some(vertex)
        and @mesh.uvs.get(triangle.uvs[i]) is some(uv)
        and scan.has_corner(vertex, uv)
    }
  }
}

// Each triangle is its source, unchanged, or faces within 80 degrees of how that did.
pub spec fn Model.has_no_flips(self, scan: Mesh) -> Bool {
  every index, triangle in @mesh.triangles {
    @source_triangles.get(index) is some(source)
      and source < scan.triangles.size
      and @source_vertices.get(triangle.vertices[0]) is some(a)
      and @source_vertices.get(triangle.vertices[1]) is some(b)
      and @source_vertices.get(triangle.vertices[2]) is some(c)
      and rules.is_unflipped(scan, source, a, b, c)
  }
}

// Each corner has the vertex and the uv that it has in the surface.
pub spec fn Model.is_copy_of(self, surface: Surface, is_textured: Bool) -> Bool {
  @source_triangles.size == @mesh.triangles.size and every index, triangle in @mesh.triangles {
    every i in 0..3 {
      surface.corners.get(Int(@source_triangles[index]) * 3 + i) is some(corner)
        and @source_vertices.get(triangle.vertices[i]) == corner.vertex
        and if is_textured { identical(@mesh.uvs.get(triangle.uvs[i]), some(corner.uv)) }
    }
  }
}

// Leaves out the vertices and uvs that no triangle uses.
pub fn Model.of(surface: Surface, scan: Mesh) -> Model {
  claim result.mesh.triangles.size == surface.triangles.count
  claim result.has_vertices_of(scan) and result.has_each_vertex_once()
  claim result.is_copy_of(surface, scan.uvs.size > 0)
  claim if scan.uvs.size == 0 { result.mesh.uvs.size == 0 }

  var triangles = List<Triangle>(), source_triangles = List<u32>()
  var vertices = VertexList {}, uvs = UvList {}
  for source, is_alive in surface.triangles.is_alive {
    invariant triangles.size == surface.triangles.is_alive[..source].count(alive => alive)

    if not is_alive { continue }

    var triangle = Triangle { vertices: [0; 3], uvs: [0; 3] }
    for i in 0..3 {
      corner = surface.corners[source * 3 + i]
      triangle.vertices[i] = vertices.index_of(corner.vertex)
      if not scan.uvs.is_empty() { triangle.uvs[i] = uvs.index_of(corner.uv) }
    }

    triangles.push(triangle)
    source_triangles.push(u32(source))
  }

  Model {
    mesh: Mesh {
      vertices: vertices.sources.map(source => scan.vertices[source]),
      uvs: uvs.values,
      triangles,
    },
    source_vertices: vertices.sources,
    source_triangles,
  }
}

// The scan's vertices that the model uses, each of them once.
type VertexList { sources: List<u32> = [], indexes: Map<u32, u32> = Map() }
  claim every source, index in @indexes { @sources.get(index) == source }
  claim every index, source in @sources { @indexes.get(source) is some(found) and found == index }

// Adds the vertex if it's new.
fn VertexList.index_of(edit self, source: u32) -> u32 {
  claim @sources.get(result) == source and (old @sources).is_prefix_of(@sources)

  if @indexes.get(source) is some(index) { return index }
  index = u32(@sources.size)
  @indexes[source] = index
  @sources.push(source)
  index
}

// The same for uvs, which are told apart by their values.
type UvList { values: List<Uv> = [], indexes: Map<(u32, u32), u32> = Map() }
  claim every bits, index in @indexes {
    @values.get(index) is some(uv) and bits == (uv.u.bits(), uv.v.bits())
  }

fn UvList.index_of(edit self, uv: Uv) -> u32 {
  claim @values.get(result) is some(found) and identical(found, uv)
  claim @values.size >= (old @values).size
    and every i, was in old @values { identical(@values[i], was) }

  bits = (uv.u.bits(), uv.v.bits())
  if @indexes.get(bits) is some(index) { return index }
  index = u32(@values.size)
  @indexes[bits] = index
  @values.push(uv)
  index
}
