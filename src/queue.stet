// A priority queue of vertices, in which a vertex's cost can change.

pub data Entry { cost: F64, vertex: u32 }

// A heap with four children for each entry, which touches less memory than one with two.
pub type Queue {
  heap: List<Entry>,
  places: List<u32>,  // Where each vertex is in the heap, or `absent`.
}

const child_count = 4
const absent = u32.max_value()

pub fn Queue.new(vertex_count: Size) -> Queue {
  Queue { heap: [], places: List.filled(vertex_count, absent) }
}

pub fn Queue.least_cost(self) -> F64? { @heap.first()?.cost }

pub fn Queue.prefetch(self, vertex: u32) { @places.prefetch(vertex) }

// Adds a vertex, or changes its cost if it's already there.
pub fn Queue.put(edit self, entry: Entry) {
  place = @places[entry.vertex]
  if place == absent {
    @heap.push(entry)
    @sift_up(@heap.size - 1, entry)
  } else if entry.cost < @heap[place].cost {
    @sift_up(place, entry)
  } else if entry.cost > @heap[place].cost {
    @sift_down(place, entry)
  }
}

// Removes the vertex that costs least.
pub fn Queue.pop(edit self) -> Entry? {
  last = try @heap.pop()
  first = @heap.first() else last
  if not @heap.is_empty() { @sift_down(0, last) }
  @places[first.vertex] = absent
  first
}

fn Queue.sift_up(edit self, start: Int, entry: Entry) {
  var place = start
  while place > 0 {
    parent = (place - 1) / child_count
    if @heap[parent].cost <= entry.cost { break }
    @set(place, @heap[parent])
    place = parent
  }

  @set(place, entry)
}

fn Queue.sift_down(edit self, start: Int, entry: Entry) {
  var place = start
  while place * child_count + 1 < @heap.size {
    first_child = place * child_count + 1
    var least = first_child
    for child in first_child + 1..min(first_child + child_count, @heap.size) {
      if @heap[child].cost < @heap[least].cost { least = child }
    }

    if entry.cost <= @heap[least].cost { break }
    @set(place, @heap[least])
    place = least
  }

  @set(place, entry)
}

fn Queue.set(edit self, place: Int, entry: Entry) {
  @heap[place] = entry
  @places[entry.vertex] = u32(place)
}
