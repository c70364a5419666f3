// The vertices whose collapses were refused, each waiting for a change nearby that could allow one.
import ./box_tree { BoxTree, Extent }
import ./fan { Fan }
import ./surface { Surface }

pub type Waitlist<Reason: Plain, Area: Extent + Plain + Equal> {
  pub readonly by_vertex: Map<u32, List<Reason>>,
  areas: BoxTree<Area>,  // Where a change could free each of those vertices, and empty for others.
}

pub fn Waitlist.new(surface: Surface) -> Waitlist<Reason, Area> {
  vertices = surface.vertices
  Waitlist {
    by_vertex: Map(),
    areas: BoxTree.new(
      vertices.size,
      vertex => vertices[vertex].position.to_f32(),
      _ => Area.empty(),
    ),
  }
}

pub fn Waitlist.of(self, vertex: u32) -> [Reason] { @by_vertex.get(vertex) else [] }

pub fn Waitlist.add(edit self, vertex: u32, reason: Reason, area: Area) {
  @by_vertex.get_or_insert(vertex, []).push(reason)
  @areas.set(vertex, @areas.get(vertex).union(area))
}

// Follows a collapse of a fan, and returns the vertices that it has freed. `is_freed` is asked
// about each one whose area overlaps `changed`, and may bring its reasons up to date. The caller
// has to try the freed vertices again, and the fan's own, since all of those are forgotten.
pub fn Waitlist.update(
  edit self,
  fan: Fan,
  changed: Area,
  is_freed: fn(u32, edit [Reason]) -> Bool,
) -> List<u32> {
  @forget(fan.center)
  for wedge in fan.wedges {
    @forget(wedge.start.vertex)
    @forget(wedge.end.vertex)
  }

  var freed = List<u32>()
  for vertex in @areas.overlapping(changed) {
    edit reasons = @by_vertex.get(vertex) else panic("only a vertex that waits has an area")
    if is_freed(vertex, edit reasons) { freed.push(vertex) }
  }

  for vertex in freed { @forget(vertex) }
  freed
}

fn Waitlist.forget(edit self, vertex: u32) {
  if @by_vertex.swap_remove(vertex) is not none { @areas.remove(vertex) }
}
