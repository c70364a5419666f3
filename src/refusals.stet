// The collapses that were refused for what's in their way, which another collapse can make safe.
//
// Each keeps its obstruction up to date, from the few triangles that a collapse near it changes.
// Trying it again each time would be quadratic where a large, flat fan cuts through fine carving.
import ./box_tree { Box3 }
import ./face { Face, box_around, with_rounding }
import ./fan { Fan, Target }
import ./obstacles { Crossings, Obstruction, crossings_between }
import ./surface { Surface }
import ./waitlist { Waitlist }

data Refusal { target: Target, obstruction: Obstruction }

pub type Refusals {
  waiting: Waitlist<Refusal, Box3>,  // A vertex's area is around its fan.
  fan: Fan = Fan.new(),              // It's only here so that its lists are reused.
}

pub fn Refusals.new(surface: Surface) -> Refusals { Refusals { waiting: Waitlist.new(surface) } }

pub fn Refusals.add(edit self, fan: Fan, target: Target, obstruction: Obstruction) {
  @waiting.add(fan.center, Refusal { target, obstruction }, with_rounding(box_around(fan.faces())))
}

// Follows a collapse that the surface has just made, and returns the vertices that it may have
// given a safe one. The caller has to try those again, and the fan's own vertices.
pub fn Refusals.update(edit self, surface: Surface, fan: Fan, target: Target) -> List<u32> {
  change = Change { fan, removed: fan.faces(), added: fan.stretched_faces(target) }
  @waiting.update(fan, box_around(change.removed), (vertex, edit refusals) => {
    @fan.load(surface, vertex)
    change.frees(surface, @fan, edit refusals)
  })
}

// A collapse that has been made.
data Change { fan: read Fan, removed: List<Face>, added: List<Face> }

// How many more crossings it leaves some faces with.
fn Change.effect_on(self, faces: [Face]) -> Crossings {
  crossings_between(@added, faces).minus(crossings_between(@removed, faces))
}

// Brings a fan's refusals up to date, and says whether one may have no obstruction left.
fn Change.frees(self, surface: Surface, fan: Fan, edit refusals: [Refusal]) -> Bool {
  on_fan = @effect_on(fan.faces())
  for edit refusal in refusals {
    match refusal.obstruction {
      :excess(was) => {
        excess = was.plus(@effect_on(fan.stretched_faces(refusal.target))).minus(on_fan)
        if not excess.is_any() { return true }
        refusal.obstruction = :excess(excess)
      }
      :blocker(triangle) => {
        has_moved = @fan.has_triangle(triangle)
        if has_moved or @cuts_through(surface, fan, surface.piece_of(triangle)) { return true }
      }
      :shut_fold => {
        // Only a change to the fan itself can open the fold, so this try will be refused too. But
        // a try can change the order of ties in the queue, so without it some scans get other
        // models.
        if @cuts_through(surface, fan, surface.pieces[fan.center]) { return true }
      }
    }
  }

  false
}

// Whether it's a change to a piece, which now cuts through a fan. The fan may then pass that piece.
fn Change.cuts_through(self, surface: Surface, fan: Fan, piece: u32) -> Bool {
  piece == surface.pieces[@fan.center] and obstacles.cuts(@added, fan.faces())
}
