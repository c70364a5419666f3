// Finds the items whose boxes overlap a given one, among items that change and vanish.
import sorted
import vectors { Vec3 }
import extra/space { Bounds }

pub type Box3 = Bounds<F32>

// A box in any number of dimensions.
pub trait Extent {
  empty() -> Self
  union(self, other: Self) -> Self
  overlaps(self, other: Self) -> Bool
}

pub Bounds<T: Float + Ordered> is Extent {
  fn empty() -> Bounds<T> { Bounds.empty() }
  fn union(self, other: Bounds<T>) -> Bounds<T> { @union(other) }
  fn overlaps(self, other: Bounds<T>) -> Bool { overlap(self, other) }
}

// An item keeps the place that it's given at the start, and the boxes above it are kept tight. So
// searches stay quick as long as each item stays near its home, for its size.
pub type BoxTree<B: Extent + Plain + Equal> {
  // The first level has the items' boxes. In each one above, box i is around the boxes from
  // `i * child_count` on in the level below. The last has no more than `child_count`.
  levels: List<List<B>>,
  items: List<u32>,   // The item at each place in the first level.
  places: List<u32>,  // Each item's place there.
}

const child_count = 4

data Placed { item: u32, home: Vec3<F32> }

// The items are numbered from 0. Each has a home, which is a point that its box will stay near.
pub fn BoxTree.new(count: Size, home_of: fn(u32) -> Vec3<F32>, box_of: fn(u32) -> B) -> BoxTree<B> {
  var placed = List.filled_by(count, i => Placed { item: u32(i), home: home_of(u32(i)) })
  arrange(edit placed)

  items = placed.map(each => each.item)
  var places = List.filled(count, u32(0))
  for place, item in items { places[item] = u32(place) }

  var levels = List<List<B>>(), level = items.map(item => box_of(item))
  while level.size > child_count {
    above = List.filled_by(level.size.ceil_div(child_count), parent => around(level, parent))
    levels.push(replace(edit level, above))
  }

  levels.push(level)
  BoxTree { levels, items, places }
}

// Splits the items across their widest direction, again and again. Each split is at a power of two,
// so that it falls between the tree's branches.
fn arrange(edit placed: [Placed]) {
  if placed.size <= child_count { return }

  var spread = Box3.empty()
  for each in placed { spread = spread.expand_to_point(each.home) }
  axis = spread.size().dominant_axis()
  split = 1 << ((placed.size - 1).bit_width() - 1)
  sorted.select_nth(edit placed, split, (a, b) => {
    a.home.component(axis) < b.home.component(axis)
  })

  arrange(edit placed[..split])
  arrange(edit placed[split..])
}

// The box around a parent's children.
fn around<B: Extent + Plain>(level: [B], parent: Int) -> B {
  var all = B.empty()
  for box in level[parent * child_count..].first_items(child_count) { all = all.union(box) }
  all
}

pub fn BoxTree.get(self, item: u32) -> B { @levels[0][@places[item]] }

// Starts to load what a search near an item will read, which it would otherwise wait for at each
// level.
pub fn BoxTree.prefetch_near(self, item: u32) {
  var place = Int(@places[item])
  @items.prefetch(place)
  for level in @levels.first_items(4) {
    level.prefetch(place)
    place /= child_count
  }
}

pub fn BoxTree.prefetch(self, item: u32) { @places.prefetch(item) }

// Gives an item a new box. With an empty one, it's never found.
pub fn BoxTree.set(edit self, item: u32, box: B) {
  var place = Int(@places[item]), changed = box
  for edit level in @levels {
    if level[place] == changed { return }
    level[place] = changed
    place /= child_count
    changed = around(level, place)
  }
}

// The item is never found again, unless it's given a new box.
pub fn BoxTree.remove(edit self, item: u32) { @set(item, B.empty()) }

// Boxes that only touch don't overlap, but a flat one overlaps any that reaches both its sides.
pub fn overlap<T: Float + Ordered>(a: Bounds<T>, b: Bounds<T>) -> Bool {
  (a.low.x < b.high.x)
    & (b.low.x < a.high.x)
    & (a.low.y < b.high.y)
    & (b.low.y < a.high.y)
    & (a.low.z < b.high.z)
    & (b.low.z < a.high.z)
}

pub fn BoxTree.overlapping(self, box: B) -> List<u32> {
  // Each level is searched as a whole, so that its cache misses overlap.
  var found: List<u32> = [0], parents = List<u32>()
  for level in reverse @levels {
    swap(edit found, edit parents)
    found.grow_to(parents.size * child_count, 0)

    // Each place is written and then kept or not, since a branch here can't be predicted.
    var count = 0
    for parent in parents {
      first = Int(parent) * child_count
      for place in first..min(first + child_count, level.size) {
        found[count] = u32(place)
        count += Int(level[place].overlaps(box))
      }
    }

    found.truncate(count)
  }

  for edit place in found { place = @items[place] }
  found
}

pub data Found { item: u32, distance: F64 }

type Search { reach: F64, enough: F64, found: Found? = none }
  claim if @found is some(found) { found.distance <= @reach }

// The nearest item that's within `reach`, or the first that it finds within `enough`. No item may
// be nearer than a box around it, and one that's infinitely far is never found.
pub fn BoxTree.nearest(
  self,
  reach: F64,
  enough: F64,
  to_box: fn(B) -> F64,
  to_item: pure fn(u32) -> F64,
) -> Found? {
  claim if result is some(found) { found.distance <= reach }

  var search = Search { reach, enough }
  @search_below(@levels.size, 0, edit search, to_box, to_item)
  search.found
}

fn BoxTree.search_below(
  self,
  level: Size,
  place: Int,
  edit search: Search,
  to_box: fn(B) -> F64,
  to_item: pure fn(u32) -> F64,
) {
  claim terminates
  claim identical(search.reach, old search.reach)
  claim identical(search.found, old search.found)
    or (search.found is some(found) and found.distance == to_item(found.item))

  if level == 0 {
    distance = to_item(@items[place])
    if search.wants(distance) { search.found = Found { item: @items[place], distance } }
    return
  }

  var distances = [F64.infinity(); child_count]
  first = place * child_count
  for child, box in @levels[level - 1][first..].first_items(child_count) {
    distances[child] = to_box(box)
  }

  for _ in 0..child_count {
    child = distances[..].find_min_by(distance => distance) else return
    if not search.wants(distances[child]) { return }

    distances[child] = F64.infinity()

    // allow(deep-input): 2^30 items only make 15 levels.
    @search_below(level - 1, first + child, edit search, to_box, to_item)
  }
}

fn Search.wants(self, distance: F64) -> Bool {
  found = @found else return distance <= @reach and distance.is_finite()
  distance < found.distance and found.distance > @enough
}
