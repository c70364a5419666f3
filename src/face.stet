// A triangle as the positions of its corners, with its normal and its box.
import vectors { Vec3 }
import ./box_tree { Box3 }

// The corners go counterclockwise, seen from outside.
pub type Face = [Vec3<F64>; 3]

// It's as long as twice the triangle's area.
pub fn normal_of(face: Face) -> Vec3<F64> { (face[1] - face[0]).cross(face[2] - face[0]) }

pub fn middle_of(face: Face) -> Vec3<F64> { (face[0] + face[1] + face[2]) / 3.0 }

// Every position came from an F32, so nothing is rounded.
pub fn box_of(face: Face) -> Box3 {
  Box3.from_points([face[0].to_f32(), face[1].to_f32(), face[2].to_f32()])
}

pub fn box_around(faces: [Face]) -> Box3 {
  var all = Box3.empty()
  for face in faces { all = all.union(box_of(face)) }
  all
}

// A wider box, which overlaps whatever touches this one to within rounding.
pub fn with_rounding(box: Box3) -> Box3 { box.expand(rounding_of(box)) }

// Whether it faces along an axis, so that a face can lie on it and only touch its box.
pub fn is_level(face: Face) -> Bool {
  box = box_of(face)
  min(box.size().x, min(box.size().y, box.size().z)) <= rounding_of(box)
}

fn rounding_of(box: Box3) -> F32 {
  4.0 * F32.epsilon() * box.low.abs().max(box.high.abs()).max_abs_component()
}
