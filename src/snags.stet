// The collapses that were refused for their paint, which one outside their fan can allow.
//
// Where a texture is mirrored or repeated, a collapse can bring another copy of a uv within the
// limit.
import ./box_tree { BoxTree }
import ./canvas { Region }
import ./fan { Fan }
import ./surface { Surface }

// The sample of paint that a collapse would have moved too far.
pub data Snag { sample: u32, island: u32 }

pub type Snags {
  by_vertex: Map<u32, List<Snag>> = Map(),
  regions: BoxTree<Region>,  // Where each of those vertices' samples could land.
}

pub fn Snags.new(surface: Surface) -> Snags {
  vertices = surface.vertices
  Snags {
    regions: BoxTree.new(
      vertices.size,
      vertex => vertices[vertex].position.to_f32(),
      _ => Region.empty(),
    ),
  }
}

// Samples of a vertex's fan that can't land anywhere outside it.
pub fn Snags.of(self, vertex: u32) -> [Snag] { @by_vertex.get(vertex) else [] }

pub fn Snags.add(edit self, vertex: u32, snag: Snag, region: Region) {
  @by_vertex.get_or_insert(vertex, []).push(snag)
  @regions.set(vertex, @regions.get(vertex).union(region))
}

// Follows a collapse whose new triangles are in `changed`, and returns the vertices that it has
// freed of a snag. The caller has to try those again, and the fan's own vertices, which are
// forgotten too.
pub fn Snags.update(edit self, fan: Fan, changed: Region, can_land: fn(Snag) -> Bool) -> List<u32> {
  @forget(fan.center)
  for wedge in fan.wedges {
    @forget(wedge.start.vertex)
    @forget(wedge.end.vertex)
  }

  freed = @regions.overlapping(changed).filter(vertex => @of(vertex).any(can_land))
  for vertex in freed { @forget(vertex) }
  freed
}

fn Snags.forget(edit self, vertex: u32) {
  if @by_vertex.swap_remove(vertex) is not none { @regions.set(vertex, Region.empty()) }
}
