// What each collapse costs, which decides their order.
import ./quadric { Quadric }
import ./surface { Surface, next, previous }

// Each vertex has the planes of all of the scan's triangles that have been merged into it.
pub type Costs { quadrics: List<Quadric> }

// A border's edge also has a plane that stands on it, so that sliding a border sideways has a cost
// even where the surface is flat. Its weight is this times the square of the edge's length.
const border_weight = 4.0

pub fn Costs.new(surface: Surface) -> Costs {
  var quadrics = List.filled(surface.vertices.size, Quadric.zero())
  for triangle in 0..u32(surface.corners.size / 3) {
    normal = surface.normal(triangle)
    plane = Quadric.of_plane(normal.normalize_or_zero(), normal.length() / 2.0)
    for corner in triangle * 3..triangle * 3 + 3 {
      vertex = surface.corners[corner].vertex
      quadrics[vertex] = quadrics[vertex] + plane
      if not surface.is_border(corner) { continue }

      edge = surface.position_at(next(corner)) - surface.position_at(corner)
      outward = edge.cross(normal).normalize_or_zero()
      wall = Quadric.of_plane(outward, border_weight * edge.length_squared())
      for end in [vertex, surface.corners[next(corner)].vertex] {
        quadrics[end] = quadrics[end] + wall
      }
    }
  }

  Costs { quadrics }
}

pub fn Costs.prefetch(self, vertex: u32) { @quadrics.prefetch(vertex) }

// The quadric error of moving one vertex onto another. Collapses with no error get negative costs,
// shortest edge first, or one vertex would swallow a whole flat area and leave a fan of slivers.
pub fn Costs.of(self, surface: Surface, source: u32, target: u32) -> F64 {
  offset = surface.vertices[target].position - surface.vertices[source].position
  error = @quadrics[source].error_at(offset) + @quadrics[target].error
  if error > 0.0 { error } else { -1.0 / offset.length_squared() }
}

// The least that it costs to move a vertex onto a neighbor, whether or not that's allowed.
pub fn Costs.least(self, surface: Surface, source: u32) -> F64 {
  var least = F64.infinity()
  for corner in surface.around(source) {
    least = min(least, @of(surface, source, surface.corners[next(corner)].vertex))
    if not surface.corners[previous(corner)].has_twin() {
      least = min(least, @of(surface, source, surface.corners[previous(corner)].vertex))
    }
  }

  least
}

pub fn Costs.merge(edit self, surface: Surface, source: u32, target: u32) {
  offset = surface.vertices[target].position - surface.vertices[source].position
  @quadrics[target] = @quadrics[target] + @quadrics[source].moved_by(offset)
}
