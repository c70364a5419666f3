// Keeps a collapse from pushing triangles through others, however the two are connected.
import ./box_tree { Box3, BoxTree }
import ./contact { Face }
import ./fan { Fan, Target }
import ./surface { Surface }

// It has a box around each triangle that's left, flawed or not.
pub type Obstacles { pub readonly boxes: BoxTree<Box3> }

// A number of pairs that cross, or a change in one. Deep ones are also counted alone, or a scan
// that only touches itself, to within rounding, could have that traded for a real crossing.
pub data Crossings { count: Int = 0, deep_count: Int = 0 }

pub fn Crossings.is_any(self) -> Bool { @count > 0 or @deep_count > 0 }

pub fn Crossings.plus(self, other: Crossings) -> Crossings {
  Crossings { count: @count + other.count, deep_count: @deep_count + other.deep_count }
}

pub fn Crossings.minus(self, other: Crossings) -> Crossings {
  Crossings { count: @count - other.count, deep_count: @deep_count - other.deep_count }
}

pub fn Obstacles.new(surface: Surface) -> Obstacles {
  boxes = BoxTree.new(
    surface.corners.size / 3,
    triangle => surface.middle(triangle).to_f32(),
    triangle => box_of(face_of(surface, triangle)),
  )

  Obstacles { boxes }
}

// Follows a collapse that the surface has just made.
pub fn Obstacles.update(edit self, surface: Surface, fan: Fan) {
  for wedge in fan.wedges {
    triangle = wedge.triangle()
    is_alive = surface.triangles.is_alive[triangle]
    @boxes.set(triangle, if is_alive { box_of(face_of(surface, triangle)) } else { Box3.empty() })
  }
}

// If some faces took a fan's place, none would cross another, or a triangle that's found near them.
spec fn Obstacles.has_room(self, faces: [Face], surface: Surface, fan: Fan) -> Bool {
  (every index in 0..faces.size { misses_all(faces[index], faces[..index]) })
    and every triangle in @near(faces) { is_out_of_the_way(triangle, faces, surface, fan) }
}

spec fn is_out_of_the_way(triangle: u32, faces: [Face], surface: Surface, fan: Fan) -> Bool {
  (any wedge in fan.wedges { wedge.corner / 3 == triangle })
    or misses_all(face_of(surface, triangle), faces)
}

spec fn misses_all(face: Face, others: [Face]) -> Bool {
  opaque

  every other in others {
    not box_tree.overlap(box_of(face), box_of(other)) or contact.between(face, other) is :clear
  }
}

// How many more pairs would cross after a collapse than now, or none if it would add no crossing.
pub fn Obstacles.excess(self, surface: Surface, fan: Fan, target: Target) -> Crossings? {
  // A collapse that crosses nothing is safe, and where nothing crosses yet, no other is.
  spec crosses_nothing = @has_room(stretched_faces(fan, target), surface, fan)

  claim if crosses_nothing { result is none }
  claim if result is none and @has_room(faces_of(fan), surface, fan) { crosses_nothing }

  after = @crossings_of(stretched_faces(fan, target), surface, fan)
  if after.count == 0 { return none }

  excess = after.minus(@crossings_of(faces_of(fan), surface, fan))
  if excess.is_any() { excess } else { none }
}

// How some faces would cross each other and the rest of the surface, if they took a fan's place.
fn Obstacles.crossings_of(self, faces: [Face], surface: Surface, fan: Fan) -> Crossings {
  claim result.count >= 0 and (result.count == 0) == @has_room(faces, surface, fan)

  var found = Crossings {}
  boxes = faces.map(face => box_of(face))
  for index, face in faces {
    invariant found.count >= 0
    invariant (found.count == 0)
      == every done in 0..index { misses_all(faces[done], faces[..done]) }

    found.add(face, faces[..index], boxes[..index])
  }

  spec own_count = found.count
  near = @near(faces)
  for index, triangle in near {
    invariant found.count >= own_count
    invariant (found.count == own_count)
      == every done in near[..index] { is_out_of_the_way(done, faces, surface, fan) }

    if fan.wedges.any(wedge => wedge.triangle() == triangle) { continue }
    found.add(face_of(surface, triangle), faces, boxes)
  }

  found
}

fn Obstacles.near(self, faces: [Face]) -> List<u32> { @boxes.overlapping(box_around(faces)) }

pub fn crossings_between(faces: [Face], others: [Face]) -> Crossings {
  var found = Crossings {}
  boxes = others.map(other => box_of(other))
  for face in faces { found.add(face, others, boxes) }
  found
}

// Counts one face against some others, whose boxes are given too.
fn Crossings.add(edit self, face: Face, others: [Face], boxes: [Box3]) {
  proved require boxes.size == others.size
  proved require every index, other in others { identical(boxes[index], box_of(other)) }
  claim @count >= old @count and (@count == old @count) == misses_all(face, others)

  box = box_of(face)
  for index, other in others {
    invariant @count >= old @count and (@count == old @count) == misses_all(face, others[..index])

    if not box_tree.overlap(box, boxes[index]) { continue }

    found = contact.between(face, other)
    if found is not :clear { @count += 1 }
    if found is :deep { @deep_count += 1 }
  }
}

fn face_of(surface: Surface, triangle: u32) -> Face {
  first = triangle * 3
  [surface.position_at(first), surface.position_at(first + 1), surface.position_at(first + 2)]
}

pub fn faces_of(fan: Fan) -> List<Face> {
  fan.wedges.map(wedge => [fan.position, wedge.start.position, wedge.end.position])
}

// The faces that a collapse would leave in a fan's place.
pub fn stretched_faces(fan: Fan, target: Target) -> List<Face> {
  fan.wedges.filter_map(wedge => {
    if wedge.touches(target.vertex) { return none }
    [target.position, wedge.start.position, wedge.end.position]
  })
}

// Every position came from an F32, so nothing is rounded.
fn box_of(face: Face) -> Box3 {
  Box3.from_points([face[0].to_f32(), face[1].to_f32(), face[2].to_f32()])
}

pub fn box_around(faces: [Face]) -> Box3 {
  var all = Box3.empty()
  for face in faces { all = all.union(box_of(face)) }
  all
}
