// Keeps a collapse from pushing triangles through others, however the two are connected.
//
// It's the one rule that looks beyond a fan, so it also says when a collapse that it has refused is
// worth trying again.
import ./box_tree { Box3, BoxTree }
import ./contact { Face }
import ./fan { Fan, Target }
import ./surface { Surface }

pub type Obstacles {
  boxes: BoxTree,  // Around each triangle that's left, flawed or not.
  // For a triangle, the vertices that had a collapse refused which would have crossed it.
  waiting: Map<u32, List<u32>> = Map(),
  // The triangles that the collapse which was checked last would cross.
  crossed: List<u32> = [],
}

// The pairs that cross, of those in which a fan has a triangle.
data Crossings {
  count: Int = 0,
  deep_count: Int = 0,
  crossed: List<u32> = [],  // The triangles in those pairs that aren't the fan's.
}

pub fn Obstacles.new(surface: Surface) -> Obstacles {
  count = surface.corners.size / 3
  Obstacles { boxes: BoxTree.new(count, triangle => box_of(face_of(surface, triangle))) }
}

fn face_of(surface: Surface, triangle: u32) -> Face {
  first = triangle * 3
  [surface.position_at(first), surface.position_at(first + 1), surface.position_at(first + 2)]
}

// Every position came from an F32, so nothing is rounded.
fn box_of(face: Face) -> Box3 {
  Box3.from_points([face[0].to_f32(), face[1].to_f32(), face[2].to_f32()])
}

// Whether a collapse would add no crossing. If it would, its vertex waits for those in its way.
pub fn Obstacles.allow(edit self, surface: Surface, fan: Fan, target: Target) -> Bool {
  after = @crossings_of(stretched_faces(fan, target), surface, fan)
  @crossed = after.crossed
  if after.count == 0 or after.is_no_worse_than(@crossings_of(faces_of(fan), surface, fan)) {
    return true
  }

  for triangle in @crossed { @waiting.get_or_insert(triangle, []).push_unique(fan.center) }
  false
}

// Deep ones are also counted alone, or a scan that only touches itself, to within rounding, could
// have that traded for a real crossing.
fn Crossings.is_no_worse_than(self, before: Crossings) -> Bool {
  @count <= before.count and @deep_count <= before.deep_count
}

fn faces_of(fan: Fan) -> List<Face> {
  fan.wedges.map(wedge => [fan.position, wedge.start.position, wedge.end.position])
}

fn stretched_faces(fan: Fan, target: Target) -> List<Face> {
  fan.wedges.filter_map(wedge => {
    if wedge.touches(target.vertex) { return none }
    [target.position, wedge.start.position, wedge.end.position]
  })
}

// How some faces would cross each other and the rest of the surface, if they took a fan's place.
fn Obstacles.crossings_of(self, faces: [Face], surface: Surface, fan: Fan) -> Crossings {
  var found = Crossings {}, reach = Box3.empty()
  boxes = faces.map(face => box_of(face))
  for index, face in faces {
    reach = reach.union(boxes[index])
    for other in faces[..index] { found.add(face, other) }
  }

  for triangle in @boxes.overlapping(reach) {
    if fan.wedges.any(wedge => wedge.triangle() == triangle) { continue }

    (other, count) = (face_of(surface, triangle), found.count)
    other_box = box_of(other)
    for index, face in faces {
      if box_tree.overlap(boxes[index], other_box) { found.add(face, other) }
    }

    if found.count > count { found.crossed.push(triangle) }
  }

  found
}

fn Crossings.add(edit self, first: Face, second: Face) {
  found = contact.between(first, second)
  if found is not :clear { @count += 1 }
  if found is :deep { @deep_count += 1 }
}

// Follows the collapse that was checked last, once the surface has made it. Returns the vertices
// outside the fan whose collapses it may have made safe.
pub fn Obstacles.accept(edit self, surface: Surface, fan: Fan) -> List<u32> {
  var freed = List<u32>()
  for wedge in fan.wedges {
    triangle = wedge.triangle()
    is_alive = surface.triangles.is_alive[triangle]
    @boxes.set(triangle, if is_alive { box_of(face_of(surface, triangle)) } else { Box3.empty() })
    if @waiting.swap_remove(triangle) is some(vertices) { freed.extend(vertices) }
  }

  // A triangle that's now crossed gives its vertices a crossing that they can trade for another.
  for triangle in @crossed {
    for corner in surface.corners[triangle * 3..triangle * 3 + 3] { freed.push(corner.vertex) }
  }

  freed
}
