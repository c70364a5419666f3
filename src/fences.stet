// Rules out most of the triangles around a fan at little cost, by looking along one axis.
import vectors { Vec2, Vec3, vec2 }
import ./face { Face, normal_of }
import ./fan { Fan }

// One of a fan's outer edges, which has the rest of the fan clearly on its left.
data Fence { start: Vec2<F64>, along: Vec2<F64> }

pub type Fences { axis: Int, all: List<Fence> }

// How far inside a fence the fan has to be, as a share of its length. A triangle outside could lie
// flat on one that's seen edge on.
const least_clearance = 0.01

pub fn Fences.new(fan: Fan) -> Fences {
  axis = normal_of(fan.face(fan.wedges[0])).dominant_axis()
  center = seen_along(axis, fan.position)

  // On a rim, the last wedge's end is no wedge's start.
  var tips = fan.wedges.map(wedge => seen_along(axis, wedge.start.position))
  if fan.role is :rim {
    tips.push(seen_along(axis, fan.wedges[fan.wedges.size - 1].end.position))
  }

  var all = List<Fence>()
  for index, start in tips {
    following = (index + 1) % tips.size
    var fence = Fence { start, along: tips[following] - start }
    if fence.height_of(center) < 0.0 { fence.along = -fence.along }

    clearance = least_clearance * fence.along.length_squared()
    var is_clear = fence.height_of(center) > clearance
    for other, tip in tips {
      is_clear &= (other == index) | (other == following) | (fence.height_of(tip) > clearance)
    }

    if is_clear { all.push(fence) }
  }

  Fences { axis, all }
}

// Whether a face is all beyond a fence or on it, so that no collapse of the fan could cross or pass
// it.
pub fn Fences.keep_out(self, face: Face) -> Bool {
  (a, b, c) = (seen_along(@axis, face[0]), seen_along(@axis, face[1]), seen_along(@axis, face[2]))
  var is_out = false
  for fence in @all {
    is_out |= (fence.height_of(a) <= 0.0)
      & (fence.height_of(b) <= 0.0)
      & (fence.height_of(c) <= 0.0)
  }

  is_out
}

// It's exactly 0 at both of the fence's ends.
fn Fence.height_of(self, point: Vec2<F64>) -> F64 {
  @along.x * (point.y - @start.y) - @along.y * (point.x - @start.x)
}

fn seen_along(axis: Int, point: Vec3<F64>) -> Vec2<F64> {
  vec2(if axis == 0 { point.z } else { point.x }, if axis == 1 { point.z } else { point.y })
}
