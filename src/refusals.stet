// The collapses that were refused for what's in their way, which another collapse can make safe.
//
// Each keeps its obstruction up to date, from the few triangles that a collapse near it changes.
// Trying it again each time would be quadratic where a large, flat fan cuts through fine carving.
import ./box_tree { Box3, BoxTree }
import ./face { Face, box_around, with_rounding }
import ./fan { Fan, Target }
import ./obstacles { Crossings, Obstruction, crossings_between }
import ./surface { Surface }

data Refusal { target: Target, obstruction: Obstruction }

pub type Refusals {
  by_vertex: Map<u32, List<Refusal>> = Map(),
  boxes: BoxTree<Box3>,  // Around the fan of each of those vertices, and empty for the others.
  fan: Fan = Fan.new(),  // It's only here so that its lists are reused.
}

pub fn Refusals.new(surface: Surface) -> Refusals {
  vertices = surface.vertices
  Refusals {
    boxes: BoxTree.new(
      vertices.size,
      vertex => vertices[vertex].position.to_f32(),
      _ => Box3.empty(),
    ),
  }
}

pub fn Refusals.add(edit self, fan: Fan, target: Target, obstruction: Obstruction) {
  @by_vertex.get_or_insert(fan.center, []).push(Refusal { target, obstruction })
  @boxes.set(fan.center, with_rounding(box_around(fan.faces())))
}

// Follows a collapse that the surface has just made, and returns the vertices that it may have
// given a safe one. The caller has to try those again, and the fan's own vertices, which are
// forgotten too.
pub fn Refusals.update(edit self, surface: Surface, fan: Fan, target: Target) -> List<u32> {
  @forget(fan.center)
  for wedge in fan.wedges {
    @forget(wedge.start.vertex)
    @forget(wedge.end.vertex)
  }

  change = Change { removed: fan.faces(), added: fan.stretched_faces(target) }
  var freed = List<u32>()
  for vertex in @boxes.overlapping(box_around(change.removed)) {
    if @is_freed_by(change, fan, surface, vertex) { freed.push(vertex) }
  }

  for vertex in freed { @forget(vertex) }
  freed
}

data Change { removed: List<Face>, added: List<Face> }

// How many more crossings it leaves some faces with.
fn Change.effect_on(self, faces: [Face]) -> Crossings {
  crossings_between(@added, faces).minus(crossings_between(@removed, faces))
}

// Brings a vertex's refusals up to date, and says whether one may have no obstruction left.
fn Refusals.is_freed_by(
  edit self,
  change: Change,
  changed: Fan,
  surface: Surface,
  vertex: u32,
) -> Bool {
  @fan.load(surface, vertex)
  on_fan = change.effect_on(@fan.faces())
  edit refusals = @by_vertex.get(vertex) else panic("only a vertex with refusals has a box")
  for edit refusal in refusals {
    match refusal.obstruction {
      :excess(was) => {
        excess = was.plus(change.effect_on(@fan.stretched_faces(refusal.target))).minus(on_fan)
        if not excess.is_any() { return true }
        refusal.obstruction = :excess(excess)
      }
      :blocker(triangle) => {
        // It has moved, or its piece now cuts through the vertex's fan.
        if changed.has_triangle(triangle) { return true }
        is_its_piece = surface.piece_of(triangle) == surface.pieces[changed.center]
        if is_its_piece and obstacles.cuts(change.added, @fan.faces()) { return true }
      }
    }
  }

  false
}

fn Refusals.forget(edit self, vertex: u32) {
  if @by_vertex.swap_remove(vertex) is not none { @boxes.set(vertex, Box3.empty()) }
}
