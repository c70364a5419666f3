import random

// Pops from the queue and from a plain Map of costs, which have to agree.
fn expect_least_popped(edit queue: Queue, edit model: Map<u32, F64>) {
  least = model.values().min_by(cost => cost)
  expect queue.least_cost() == least
  popped = queue.pop()
  expect popped?.cost == least
  if popped is some(entry) { expect model.swap_remove(entry.vertex) == entry.cost }
}

test "the queue agrees with a plain Map of costs" (seed: u32) {
  var rng = random.new(seed), queue = Queue.new(60), model = Map<u32, F64>()
  for _ in 0..300 {
    if rng.chance(0.2) {
      expect_least_popped(edit queue, edit model)
    } else {
      entry = Entry { cost: F64(rng.between(-20, 20)), vertex: u32(rng.below(60)) }
      queue.put(entry)
      model[entry.vertex] = entry.cost
    }
  }

  for _ in 0..=model.size { expect_least_popped(edit queue, edit model) }
}
