// Keeps a collapse from pushing triangles through others or past them, however the two are
// connected.
import ./box_tree { Box3, BoxTree }
import ./contact
import ./face { Face, box_around, box_of, with_rounding }
import ./fan { Fan, Target }
import ./fences { Fences }
import ./spike_tree { SpikeTree }
import ./surface { Surface }
import ./sweep { Sweep }

pub type Obstacles {
  boxes: BoxTree<Box3>,  // Around each triangle that's left and has an area, apart from the spikes.
  spikes: SpikeTree,
}

// A number of pairs that cross, or a change in one. Deep ones are also counted alone, or a scan
// that only touches itself, to within rounding, could have that traded for a real crossing.
pub data Crossings { count: Int = 0, deep_count: Int = 0 }

pub fn Crossings.is_any(self) -> Bool { @count > 0 or @deep_count > 0 }

pub fn Crossings.plus(self, other: Crossings) -> Crossings {
  Crossings { count: @count + other.count, deep_count: @deep_count + other.deep_count }
}

pub fn Crossings.minus(self, other: Crossings) -> Crossings {
  Crossings { count: @count - other.count, deep_count: @deep_count - other.deep_count }
}

// `boxes` are the surface's, with every triangle.
pub fn Obstacles.new(surface: Surface, take boxes: BoxTree<Box3>) -> Obstacles {
  // A triangle with no area is in nothing's way, and the spikes have a tree of their own.
  for triangle in surface.triangles_without_area { boxes.remove(triangle) }
  for tip in surface.spike_tips { boxes.remove(tip / 3) }
  Obstacles { boxes, spikes: SpikeTree.new(surface) }
}

pub fn Obstacles.prefetch(self, triangle: u32) { @boxes.prefetch(triangle) }

pub fn Obstacles.prefetch_near(self, triangle: u32) { @boxes.prefetch_near(triangle) }

// Follows a collapse that the surface has just made.
pub fn Obstacles.update(edit self, surface: Surface, fan: Fan) {
  for wedge in fan.wedges {
    triangle = wedge.triangle()
    is_alive = surface.triangles.is_alive[triangle]
    @boxes.set(triangle, if is_alive { box_of(surface.face(triangle)) } else { Box3.empty() })
  }
}

// If some faces took a fan's place, none would cross another, or a triangle that's found near them.
spec fn has_room(faces: [Face], near: [u32], surface: Surface) -> Bool {
  (every index in 0..faces.size { misses_all(faces[index], faces[..index]) })
    and every triangle in near { misses_all(surface.face(triangle), faces) }
}

spec fn misses_all(face: Face, others: [Face]) -> Bool {
  opaque

  every other in others {
    not box_tree.overlap(box_of(face), box_of(other)) or contact.between(face, other) is :clear
  }
}

pub type Obstruction =
  | excess(Crossings)  // How many more pairs would cross after a collapse than now.
  | blocker(u32)       // A triangle outside the fan that it would pass, or fold flat onto.
  | shut_fold          // Two of its own triangles would lie flat on each other.

// What makes a collapse unsafe, or none if nothing is in its way.
pub fn Obstacles.obstruction(self, surface: Surface, fan: Fan, target: Target) -> Obstruction? {
  // A collapse that crosses nothing has no excess, and where nothing crosses yet, every other does.
  spec nearby = @near(surface, fan, Sweep.new(surface, fan, target))
  spec crosses_nothing = has_room(fan.stretched_faces(target), nearby, surface)

  claim if crosses_nothing { result is not some(:excess(_)) }
  claim if result is none and has_room(fan.faces(), nearby, surface) { crosses_nothing }

  sweep = Sweep.new(surface, fan, target)
  near = @near(surface, fan, sweep)
  after = crossings_of(fan.stretched_faces(target), near, surface)
  if after.count > 0 {
    excess = after.minus(crossings_of(fan.faces(), near, surface))
    if excess.is_any() { return :excess(excess) }
  }

  if sweep.is_flat() { return none }
  if sweep.folds_shut() { return :shut_fold }
  :blocker(try find_passed(sweep, near, surface, fan))
}

// The triangles that a collapse could cross or pass.
fn Obstacles.near(self, surface: Surface, fan: Fan, sweep: Sweep) -> List<u32> {
  box = box_around(fan.faces())
  var found = @boxes.overlapping(if sweep.needs_margin() { with_rounding(box) } else { box })
  found.append(@spikes.near(with_rounding(box)))
  if found.is_empty() { return found }

  fences = Fences.new(fan)
  found.retain(
    triangle => not fences.keep_out(surface.face(triangle)) and not fan.has_triangle(triangle)
  )
  found
}

// A piece that the fan already cuts through is on neither side of it, so only its crossings count.
fn find_passed(sweep: Sweep, near: [u32], surface: Surface, fan: Fan) -> u32? {
  var cut_pieces = List<u32>()
  for triangle in near {
    piece = surface.piece_of(triangle)
    if cut_pieces.has(piece) or not sweep.passes(surface.face(triangle), piece) { continue }

    faces = fan.faces()
    of_piece = near.filter(other => surface.piece_of(other) == piece)
    if not of_piece.any(other => cuts(faces, [surface.face(other)])) { return triangle }
    cut_pieces.push(piece)
  }

  none
}

// Whether some pair crosses by more than rounding.
pub fn cuts(faces: [Face], others: [Face]) -> Bool {
  crossings_between(others, faces).deep_count > 0
}

// How some faces would cross each other and the triangles near them, if they took a fan's place.
fn crossings_of(faces: [Face], near: [u32], surface: Surface) -> Crossings {
  claim result.count >= 0 and (result.count == 0) == has_room(faces, near, surface)

  var found = Crossings {}
  boxes = faces.map(face => box_of(face))
  for index, face in faces {
    invariant found.count >= 0
    invariant (found.count == 0)
      == every done in 0..index { misses_all(faces[done], faces[..done]) }

    found.add(face, faces[..index], boxes[..index])
  }

  spec own_count = found.count
  for index, triangle in near {
    invariant found.count >= own_count
    invariant (found.count == own_count)
      == every done in near[..index] { misses_all(surface.face(done), faces) }

    found.add(surface.face(triangle), faces, boxes)
  }

  found
}

pub fn crossings_between(faces: [Face], others: [Face]) -> Crossings {
  var found = Crossings {}
  boxes = others.map(other => box_of(other))
  for face in faces { found.add(face, others, boxes) }
  found
}

// Counts one face against some others, whose boxes are given too.
fn Crossings.add(edit self, face: Face, others: [Face], boxes: [Box3]) {
  proved require boxes.size == others.size
  proved require every index, other in others { identical(boxes[index], box_of(other)) }
  claim @count >= old @count and (@count == old @count) == misses_all(face, others)

  box = box_of(face)
  for index, other in others {
    invariant @count >= old @count and (@count == old @count) == misses_all(face, others[..index])

    if not box_tree.overlap(box, boxes[index]) { continue }

    found = contact.between(face, other)
    if found is not :clear { @count += 1 }
    if found is :deep { @deep_count += 1 }
  }
}
