// Puts a scan back together, where its file format gave a vertex several copies.
import ./joins { Joins }
import ./mesh { Mesh, Triangle }
import ./model { Model }
import ./rules

// A scan with one vertex for each set of copies that are merged, in the order of their sources.
// The other copies are left out, since even an unused vertex costs a reduction memory.
pub data Merged {
  mesh: Mesh,
  // For each vertex, the lowest index among the copies that were merged into it.
  sources: List<u32>,
  // The vertices that have to stay put, since they're on an edge that couldn't be joined.
  unjoined: List<u32>,
}

// It's another mesh, but for the indexes of its vertices.
pub spec fn Merged.stands_for(self, whole: Mesh) -> Bool {
  identical(@mesh.uvs, whole.uvs)
    and @sources.size == @mesh.vertices.size
    and @mesh.triangles.size == whole.triangles.size
    and (every index, source in @sources {
      source < whole.vertices.size and identical(@mesh.vertices[index], whole.vertices[source])
    })
    and every index, triangle in @mesh.triangles {
      every i in 0..3 {
        @sources.get(triangle.vertices[i]) == whole.triangles[index].vertices[i]
          and triangle.uvs[i] == whole.triangles[index].uvs[i]
      }
    }
}

// The triangles keep their order, and each corner keeps its uv.
pub fn merge(scan: Mesh) -> Merged {
  spec first_copies = joins.find(scan).firsts

  proved require scan.has_meaning()
  claim rules.are_first_copies(first_copies, scan)
  claim result.stands_for(rules.merged(scan, first_copies))
  claim are_sources(result.sources, first_copies)

  Joins { firsts, unjoined } = joins.find(scan)
  (sources, new_indexes) = number_firsts(scan, firsts)
  triangles = scan.triangles.map(triangle => {
    [a, b, c] = triangle.vertices
    Triangle { ..triangle, vertices: [new_indexes[a], new_indexes[b], new_indexes[c]] }
  })

  vertices = sources.map(source => scan.vertices[source])
  Merged {
    mesh: Mesh { vertices, uvs: scan.uvs, triangles },
    sources,
    unjoined: unjoined.map(vertex => new_indexes[vertex]),
  }
}

// Each is the first copy of a different vertex.
pub spec fn are_sources(sources: [u32], firsts: [u32]) -> Bool {
  every index, source in sources {
    firsts.get(source) == source and every earlier in 0..index { sources[earlier] < source }
  }
}

// Returns the first copies of the vertices that are used, and for each of those vertices, its first
// copy's place in that list.
fn number_firsts(scan: Mesh, firsts: [u32]) -> (List<u32>, List<u32>) {
  proved require rules.are_first_copies(firsts, scan)
  claim are_sources(result.0, firsts) and result.1.size == scan.vertices.size
  claim every vertex, index in result.1 {
    if rules.is_used(scan, vertex) { result.0.get(index) == firsts[vertex] }
  }

  is_needed = find_needed(scan, firsts)
  var sources = List<u32>(), new_indexes = List.filled(scan.vertices.size, u32(0))
  for vertex, first in firsts {
    invariant every done in 0..vertex {
      if is_needed[firsts[done]] { sources.get(new_indexes[done]) == firsts[done] }
    }

    if first != vertex {
      new_indexes[vertex] = new_indexes[first]
    } else if is_needed[vertex] {
      new_indexes[vertex] = u32(sources.size)
      sources.push(first)
    }
  }

  (sources, new_indexes)
}

// For each vertex, whether it's the first copy of one that a triangle has.
fn find_needed(scan: Mesh, firsts: [u32]) -> List<Bool> {
  claim result.size == scan.vertices.size
  claim every vertex, first in firsts {
    if rules.is_used(scan, vertex) { result.get(first) == true }
  }

  var is_needed = List.filled(scan.vertices.size, false)
  for triangle in scan.triangles {
    for vertex in triangle.vertices { is_needed[firsts[vertex]] = true }
  }

  is_needed
}

// Has a model of the merged mesh name the scan's own vertices as its sources.
pub fn Merged.lead_back(self, edit model: Model, scan: ProofOnly<Mesh>) {
  spec firsts = joins.find(scan).firsts
  spec whole = rules.merged(scan, firsts)

  proved require @stands_for(whole) and are_sources(@sources, firsts)
  proved require model.has_vertices_of(@mesh) and model.has_each_vertex_once()
  proved require model.has_uvs_of(@mesh) and model.has_no_flips(@mesh)
  claim identical(model.mesh, old model.mesh)
  claim model.has_vertices_of(scan) and model.has_copies_merged(firsts)
  claim model.has_uvs_of(whole) and model.has_no_flips(whole)

  model.source_vertices = model.source_vertices.map(source => @sources[source])
  prove every source in 0..@mesh.triangles.size {
    identical(rules.direction(@mesh, source), rules.direction(whole, source))
  }

  prove every index, source in @sources {
    identical(rules.position(@mesh, index), rules.position(whole, source))
  }
}
