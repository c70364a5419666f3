// Keeps a collapse from pushing triangles through others, however the two are connected.
//
// It's the one rule that looks beyond a fan, so it also says when a collapse that it has refused is
// worth trying again.
import ./box_tree { Box3, BoxTree }
import ./contact { Face }
import ./fan { Fan, Target }
import ./surface { Surface }

pub type Obstacles {
  boxes: BoxTree,  // Around each triangle that's left, flawed or not.
  // For a triangle, the vertices that had a collapse refused which would have crossed it.
  waiting: Map<u32, List<u32>> = Map(),
  // The triangles that the collapse which was checked last would cross.
  crossed: List<u32> = [],
}

// The pairs that cross, of those in which a fan has a triangle.
data Crossings {
  count: Int = 0,
  deep_count: Int = 0,
  crossed: List<u32> = [],  // The triangles in those pairs that aren't the fan's.
}

pub fn Obstacles.new(surface: Surface) -> Obstacles {
  count = surface.corners.size / 3
  Obstacles { boxes: BoxTree.new(count, triangle => box_of(face_of(surface, triangle))) }
}

fn face_of(surface: Surface, triangle: u32) -> Face {
  first = triangle * 3
  [surface.position_at(first), surface.position_at(first + 1), surface.position_at(first + 2)]
}

// Every position came from an F32, so nothing is rounded.
fn box_of(face: Face) -> Box3 {
  Box3.from_points([face[0].to_f32(), face[1].to_f32(), face[2].to_f32()])
}

// If some faces took a fan's place, none would cross another, or a triangle that's found near them.
spec fn Obstacles.has_room(self, faces: [Face], surface: Surface, fan: Fan) -> Bool {
  (every index in 0..faces.size { misses_all(faces[index], faces[..index]) })
    and every triangle in @near(faces) { is_out_of_the_way(triangle, faces, surface, fan) }
}

spec fn is_out_of_the_way(triangle: u32, faces: [Face], surface: Surface, fan: Fan) -> Bool {
  (any wedge in fan.wedges { wedge.corner / 3 == triangle })
    or misses_all(face_of(surface, triangle), faces)
}

spec fn misses_all(face: Face, others: [Face]) -> Bool {
  opaque

  every other in others {
    not box_tree.overlap(box_of(face), box_of(other)) or contact.between(face, other) is :clear
  }
}

// Whether a collapse would add no crossing. If it would, its vertex waits for those in its way.
pub fn Obstacles.allow(edit self, surface: Surface, fan: Fan, target: Target) -> Bool {
  // A collapse that crosses nothing is allowed, and where nothing crosses yet, no other is.
  spec crosses_nothing = (old self).has_room(stretched_faces(fan, target), surface, fan)

  claim if crosses_nothing { result }
  claim if result and (old self).has_room(faces_of(fan), surface, fan) { crosses_nothing }

  after = @crossings_of(stretched_faces(fan, target), surface, fan)
  @crossed = after.crossed
  if after.count == 0 or after.is_no_worse_than(@crossings_of(faces_of(fan), surface, fan)) {
    return true
  }

  for triangle in @crossed { @waiting.get_or_insert(triangle, []).push_unique(fan.center) }
  false
}

// Deep ones are also counted alone, or a scan that only touches itself, to within rounding, could
// have that traded for a real crossing.
fn Crossings.is_no_worse_than(self, before: Crossings) -> Bool {
  @count <= before.count and @deep_count <= before.deep_count
}

fn faces_of(fan: Fan) -> List<Face> {
  fan.wedges.map(wedge => [fan.position, wedge.start.position, wedge.end.position])
}

fn stretched_faces(fan: Fan, target: Target) -> List<Face> {
  fan.wedges.filter_map(wedge => {
    if wedge.touches(target.vertex) { return none }
    [target.position, wedge.start.position, wedge.end.position]
  })
}

// How some faces would cross each other and the rest of the surface, if they took a fan's place.
fn Obstacles.crossings_of(self, faces: [Face], surface: Surface, fan: Fan) -> Crossings {
  claim result.count >= 0 and (result.count == 0) == @has_room(faces, surface, fan)

  var found = Crossings {}
  boxes = faces.map(face => box_of(face))
  for index, face in faces {
    invariant found.count >= 0
    invariant (found.count == 0)
      == every done in 0..index { misses_all(faces[done], faces[..done]) }

    found.add(face, faces[..index], boxes[..index])
  }

  spec own_count = found.count
  near = @near(faces)
  for index, triangle in near {
    invariant found.count >= own_count
    invariant (found.count == own_count)
      == every done in near[..index] { is_out_of_the_way(done, faces, surface, fan) }

    if fan.wedges.any(wedge => wedge.triangle() == triangle) { continue }

    count = found.count
    found.add(face_of(surface, triangle), faces, boxes)
    if found.count > count { found.crossed.push(triangle) }
  }

  found
}

fn Obstacles.near(self, faces: [Face]) -> List<u32> {
  var reach = Box3.empty()
  for face in faces { reach = reach.union(box_of(face)) }
  @boxes.overlapping(reach)
}

// Counts one face against some others, whose boxes are given too.
fn Crossings.add(edit self, face: Face, others: [Face], boxes: [Box3]) {
  proved require boxes.size == others.size
  proved require every index, other in others { identical(boxes[index], box_of(other)) }
  claim @count >= old @count and (@count == old @count) == misses_all(face, others)

  box = box_of(face)
  for index, other in others {
    invariant @count >= old @count and (@count == old @count) == misses_all(face, others[..index])

    if not box_tree.overlap(box, boxes[index]) { continue }

    found = contact.between(face, other)
    if found is not :clear { @count += 1 }
    if found is :deep { @deep_count += 1 }
  }
}

// Follows the collapse that was checked last, once the surface has made it. Returns the vertices
// outside the fan whose collapses it may have made safe.
pub fn Obstacles.accept(edit self, surface: Surface, fan: Fan) -> List<u32> {
  var freed = List<u32>()
  for wedge in fan.wedges {
    triangle = wedge.triangle()
    is_alive = surface.triangles.is_alive[triangle]
    @boxes.set(triangle, if is_alive { box_of(face_of(surface, triangle)) } else { Box3.empty() })
    if @waiting.swap_remove(triangle) is some(vertices) { freed.extend(vertices) }
  }

  // A triangle that's now crossed gives its vertices a crossing that they can trade for another.
  for triangle in @crossed {
    for corner in surface.corners[triangle * 3..triangle * 3 + 3] { freed.push(corner.vertex) }
  }

  freed
}
