import random
import vectors { vec3 }

// They're on a coarse grid, so that many touch, are flat or start at the same place.
fn drawn_box(edit rng: random.Rng) -> Box3 {
  low = vec3(F32(rng.below(8)), F32(rng.below(8)), F32(rng.below(8)))
  Box3 { low, high: low + vec3(F32(rng.below(4)), F32(rng.below(4)), F32(rng.below(4))) }
}

test "it finds the same items as trying each, while they change and vanish" (count: u8, seed: u32) {
  var rng = random.new(seed), boxes = List.filled_by(count, _ => drawn_box(edit rng))
  var tree = BoxTree.new(boxes.size, item => boxes[item].low, item => boxes[item])
  for _ in 0..40 {
    box = drawn_box(edit rng)
    expected = List.filled_by(count, item => u32(item)).filter(item => overlap(boxes[item], box))
    expect tree.overlapping(box).sorted() == expected

    for _ in 0..min(count, 8) {
      item = rng.below(boxes.size)
      boxes[item] = if rng.below(2) == 0 { Box3.empty() } else { drawn_box(edit rng) }
      tree.set(u32(item), boxes[item])
    }
  }
}

fn slab(bottom: F32, top: F32) -> Box3 {
  Box3 { low: vec3(F32(0), 0.0, bottom), high: vec3(F32(1), 1.0, top) }
}

expect overlap(slab(0.0, 2.0), slab(1.0, 3.0)) and overlap(slab(0.0, 2.0), slab(1.0, 1.0))
expect not overlap(slab(0.0, 1.0), slab(1.0, 2.0)) and not overlap(slab(1.0, 1.0), slab(1.0, 1.0))
expect not overlap(slab(-F32.max_value(), F32.max_value()), Box3.empty())

test "a branch has items that are near each other, whatever their order and however far a speck is" {
  var rng = random.new(1), boxes = List.filled_by(256, i => slab(F32(i), F32(i + 1)))
  boxes.push(slab(1e30, 1e30))
  rng.shuffle(edit boxes)

  tree = BoxTree.new(boxes.size, item => boxes[item].low, item => boxes[item])
  expect tree.levels[1].count(box => box.size().z == F32(child_count)) == 256 / child_count
}

test "it finds the nearest item, or settles for one that's near enough, and tries few others" {
  tree = BoxTree.new(1000, item => vec3(F32(0), 0.0, F32(item)), item => slab(F32(item), F32(item)))
  (reach, enough, expected, farthest_try) = each(
    (F64.infinity(), 0.0, some(u32(502)), 10),
    (F64.infinity(), 30.0, some(u32(500)), 0),
    (10.0, 0.0, some(u32(502)), 10),
    (9.0, 0.0, none, 9),
  )

  found = tree.nearest(
    reach,
    enough,
    box => F64(max(max(box.low.z - 500.0, 500.0 - box.high.z), 0.0)),
    item => {
      if (Int(item) - 500).abs() > farthest_try { panic("this item needn't be tried") }
      if item == 502 { 10.0 } else { 30.0 + (F64(item) - 500.0).abs() }
    },
  )

  expect found?.item == expected
}
