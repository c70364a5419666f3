// Finds the points that are at the same place as another, to within a reach of their own.
import vectors { Vec3, vec3 }

// Two spots coincide if each is within the other's reach.
pub data Spot { corner: u32, position: Vec3<F64>, reach: F64 }

// Returns the corners of the spots that coincide with another.
pub fn find(take spots: List<Spot>) -> List<u32> {
  spots.sort_by(spot => spot.depth())

  var found = List<u32>()
  for index, spot in spots {
    if is_near_another(spots, index, step: 1) or is_near_another(spots, index, step: -1) {
      found.push(spot.corner)
    }
  }

  found
}

// How far it is along a slanted line. Along an axis, all of a level rim would be at one depth.
fn Spot.depth(self) -> F64 { @position.dot(vec3(0.48, 0.6, 0.64)) }

// Looks one way through spots that are in order of depth, until they're out of reach.
fn is_near_another(spots: [Spot], index: Int, step: Int) -> Bool {
  spot = spots[index]
  var at = index + step
  while spots.get(at) is some(other) and (other.depth() - spot.depth()).abs() <= spot.reach {
    if (other.position - spot.position).length() <= min(spot.reach, other.reach) { return true }
    at += step
  }

  false
}
