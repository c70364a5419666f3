// Puts a scan back together, where its file format gave a vertex several copies.
import ./mesh { Mesh, Point, Triangle }
import ./model { Model }
import ./rules

// A scan with one vertex for each position that its triangles use, in the order of their sources.
// The other copies are left out, since even an unused vertex costs a reduction memory.
pub data Merged {
  mesh: Mesh,
  // For each vertex, the lowest index among its copies that a triangle of the scan uses.
  sources: List<u32>,
}

// It's another mesh, but for the indexes of its vertices.
pub spec fn Merged.stands_for(self, whole: Mesh) -> Bool {
  identical(@mesh.uvs, whole.uvs)
    and @sources.size == @mesh.vertices.size
    and @mesh.triangles.size == whole.triangles.size
    and (every index, source in @sources {
      source < whole.vertices.size and identical(@mesh.vertices[index], whole.vertices[source])
    })
    and every index, triangle in @mesh.triangles {
      every i in 0..3 {
        @sources.get(triangle.vertices[i]) == whole.triangles[index].vertices[i]
          and triangle.uvs[i] == whole.triangles[index].uvs[i]
      }
    }
}

// The triangles keep their order, and each corner keeps its uv.
pub fn merge(scan: Mesh) -> Merged {
  proved require scan.has_meaning()
  claim result.stands_for(rules.merged_by_hand(scan))
  claim are_first_copies(result.sources, scan)

  (sources, new_indexes) = number_positions(scan)
  triangles = scan.triangles.map(triangle => {
    [a, b, c] = triangle.vertices
    Triangle { ..triangle, vertices: [new_indexes[a], new_indexes[b], new_indexes[c]] }
  })

  vertices = sources.map(source => scan.vertices[source])
  Merged { mesh: Mesh { vertices, uvs: scan.uvs, triangles }, sources }
}

// Each is the first copy of a different vertex.
pub spec fn are_first_copies(sources: [u32], scan: Mesh) -> Bool {
  every index, source in sources {
    source < scan.vertices.size
      and rules.is_first_copy(scan, source)
      and every earlier in 0..index { sources[earlier] < source }
  }
}

// Returns the first copy at each position, and for each vertex that's used, its place in that list.
fn number_positions(scan: Mesh) -> (List<u32>, List<u32>) {
  proved require scan.has_meaning()
  claim are_first_copies(result.0, scan) and result.1.size == scan.vertices.size
  claim every vertex, index in result.1 {
    if rules.is_used(scan, vertex) { result.0.get(index) == rules.first_copy(scan, u32(vertex)) }
  }

  var sources = List<u32>(), by_position = Map<(u32, u32, u32), u32>()
  var new_indexes = List.filled(scan.vertices.size, u32(0))
  for vertex, is_used in find_used(scan) {
    invariant are_first_copies(sources, scan) and every source in sources { source < vertex }
    invariant every key, index in by_position {
      sources.get(index) is some(source) and key == key_of(scan.vertices[source])
    }

    invariant every done in 0..vertex {
      if rules.is_used(scan, done) {
        by_position.get(key_of(scan.vertices[done])) == new_indexes[done]
          and sources.get(new_indexes[done]) == rules.first_copy(scan, u32(done))
      }
    }

    if not is_used { continue }

    index = by_position.get_or_insert(key_of(scan.vertices[vertex]), u32(sources.size))
    if index == sources.size { sources.push(u32(vertex)) }
    new_indexes[vertex] = index
    prove rules.is_first_copy(scan, sources[index])
    proof rules.has_one_first_copy(scan, u32(vertex), sources[index])
  }

  (sources, new_indexes)
}

// For each vertex, whether a triangle has it.
fn find_used(scan: Mesh) -> List<Bool> {
  claim result.size == scan.vertices.size
  claim every vertex, is_used in result { is_used == rules.is_used(scan, vertex) }

  var is_used = List.filled(scan.vertices.size, false)
  for triangle in scan.triangles {
    for vertex in triangle.vertices { is_used[vertex] = true }
  }

  is_used
}

// Two finite points have the same key exactly when they're equal.
fn key_of(point: Point) -> (u32, u32, u32) {
  (bits_of(point.x), bits_of(point.y), bits_of(point.z))
}

// 0 and -0 are the only equal numbers whose bits differ.
fn bits_of(coordinate: F32) -> u32 {
  if coordinate == 0.0 { 0 } else { coordinate.bits() }
}

// Has a model of the merged mesh name the scan's own vertices as its sources.
pub fn Merged.lead_back(self, edit model: Model, scan: ProofOnly<Mesh>) {
  spec whole = rules.merged_by_hand(scan)

  proved require @stands_for(whole) and are_first_copies(@sources, scan)
  proved require model.has_vertices_of(@mesh) and model.has_each_vertex_once()
  proved require model.has_uvs_of(@mesh) and model.has_no_flips(@mesh)
  claim identical(model.mesh, old model.mesh)
  claim model.has_vertices_of(scan) and model.has_copies_merged(scan)
  claim model.has_uvs_of(whole) and model.has_no_flips(whole)

  model.source_vertices = model.source_vertices.map(source => @sources[source])
  prove every source in 0..@mesh.triangles.size {
    identical(rules.direction(@mesh, source), rules.direction(whole, source))
  } by {
    keeps_direction(self, whole, source)
  }

  prove every index, source in @sources {
    identical(rules.position(@mesh, index), rules.position(whole, source))
  }
}

proof fn keeps_direction(merged: Merged, whole: Mesh, source: Int) {
  require merged.stands_for(whole), 0 <= source < whole.triangles.size
  claim identical(rules.direction(merged.mesh, source), rules.direction(whole, source))

  spec (now, was) = (merged.mesh.triangles[source].vertices, whole.triangles[source].vertices)
  prove identical(rules.position(merged.mesh, now[0]), rules.position(whole, was[0]))
  prove identical(rules.position(merged.mesh, now[1]), rules.position(whole, was[1]))
  prove identical(rules.position(merged.mesh, now[2]), rules.position(whole, was[2]))
}
