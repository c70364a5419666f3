import random

test "it finds the same spots as comparing every pair" (count: u8, seed: u32) {
  // They're on a coarse grid, so that many are at the same place or depth, and some have no reach.
  var rng = random.new(seed), spots = List<Spot>()
  for corner in 0..u32(count) {
    position = vec3(F64(rng.below(8)), F64(rng.below(8)), F64(rng.below(8)))
    spots.push(Spot { corner, position, reach: 0.6 * F64(rng.below(4)) })
  }

  expected = spots.filter(a => spots.any(b => {
    gap = (a.position - b.position).length()
    a.corner != b.corner and gap <= a.reach and gap <= b.reach
  }))

  expect find(spots).sorted() == expected.map(spot => spot.corner)
}
