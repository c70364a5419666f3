import random
import ./model { Model }
import /tests/collapses
import /tests/crossings
import /tests/flakes { Flake }
import /tests/shapes { Shape }
import /tests/shifts
import /tests/sides
import /tests/textures { Layout }
import /tests/walls { Wall }

// The cost of the cheapest allowed collapse, found by trying all of them.
fn cheapest_allowed(take job: Job) -> F64? {
  // With its paint limit, the job would answer from the refusals that it remembers, stale or not.
  // Without one, it has to measure each collapse afresh.
  paint_limit = replace(edit job.max_paint_shift, F64.infinity())

  var costs = List<F64>()
  for vertex in 0..u32(job.surface.vertices.size) {
    if not job.surface.vertices[vertex].role.can_move { continue }
    job.fan.load(job.surface, vertex)
    for target in copy job.fan.targets {
      if job.movement_if_allowed(target) is some(movement) and movement.paint_shift <= paint_limit {
        costs.push(job.costs.of(job.surface, vertex, target.vertex))
      }
    }
  }

  costs.min_by(cost => cost)
}

// Steps until there's a collapse, and returns its cost.
fn next_collapse(edit job: Job) -> F64? {
  before = job.surface.triangles.count
  while job.surface.triangles.count == before {
    if job.is_exhausted() { return none }
    job.step()
  }

  // The target is the one choice that has taken over a corner from the fan's center.
  corners = job.fan.wedges.map(wedge => job.surface.corners[wedge.corner].vertex)
  job.choices.first_where(choice => corners.has(choice.target.vertex))?.cost
}

fn expect_cheapest_first(take job: Job) {
  while cheapest_allowed(job) is some(cost) { expect next_collapse(edit job) == cost }
  expect next_collapse(edit job) is none
}

test "each collapse is the cheapest that's allowed, until none is" (shape: Shape, seed: u32) {
  expect_cheapest_first(Job.new(shapes.damaged(shape.mesh(6), seed), each(0.02, F64.infinity())))
}

test "the cheapest collapse goes first on a band whose vertices are all on its rims" (seed: u32) {
  // The generated shapes have rims that are straight, or too coarse to lose a vertex.
  var rng = random.new(seed), band = shapes.band(24)
  for edit vertex in band.vertices {
    vertex.x += F32(rng.float() / 25.0)
    vertex.z += F32(rng.float() / 1000.0)
  }

  expect_cheapest_first(Job.new(band, F64.infinity()))
}

test "the cheapest collapse goes first on a thin wall, where one can free another" (
  wall: Wall,
  seed: u32,
) {
  expect_cheapest_first(Job.new(wall.mesh(5, seed), F64.infinity()))
}

fn expect_limit_blamed_rightly(take job: Job) {
  while not job.is_exhausted() { job.step() }

  lifted = Job { ..job, max_error: F64.infinity() }
  unlimited = Job { ..lifted, max_paint_shift: F64.infinity() }
  blamed = job.limit_in_the_way()
  expect (blamed == :error) == (cheapest_allowed(lifted) is not none)
  expect (blamed is not none) == (cheapest_allowed(unlimited) is not none)
}

test "the error limit is blamed exactly when lifting it would allow a collapse" (
  shape: Shape,
  seed: u32,
) {
  expect_limit_blamed_rightly(Job.new(shapes.damaged(shape.mesh(5), seed), each(0.0, 0.02, 0.2)))
}

test "on a thin wall, the error limit is blamed exactly when lifting it would allow a collapse" (
  wall: Wall,
  seed: u32,
) {
  expect_limit_blamed_rightly(Job.new(wall.mesh(6, seed), each(0.02, 0.2)))
}

test "a vertex with over 128 triangles isn't moved" {
  expect Job.new(shapes.cap(128), 1.0).can_move(128)
  expect not Job.new(shapes.cap(129), 1.0).can_move(129)
}

test "a collapse is refused for crossing exactly when a plain count would rise" (seed: u32) {
  scan = each(Wall.all).mesh(5, seed)
  var job = Job.new(scan, F64.infinity()), rng = random.new(seed)
  while next_collapse(edit job) is not none {
    (fan, target) = collapses.draw(job.surface, edit rng) else continue
    var after = copy job.surface
    after.collapse(fan, target)
    (was, now) = (Model.of(job.surface, scan).mesh, Model.of(after, scan).mesh)
    is_no_worse = crossings.count(now) <= crossings.count(was)
      and crossings.count(now, crossings.real_depth) <= crossings.count(was, crossings.real_depth)
    found = job.obstacles.obstruction(job.surface, fan, target)
    expect (found is not some(:excess(_))) == is_no_worse
  }
}

test "no collapse adds to the pairs that cross" (seed: u32) {
  scan = each(Wall.all).mesh(6, seed)
  var job = Job.new(scan, F64.infinity()), count = crossings.count(scan)
  while next_collapse(edit job) is not none {
    before = replace(edit count, crossings.count(Model.of(job.surface, scan).mesh))
    expect count <= before
  }
}

// The job can be canceled after any collapse, so each has to leave a model that keeps the rule.
fn expect_sides_kept(scan: Mesh) {
  if crossings.count(scan) > 0 { return }  // A very thin flake's twist can cross its two sides.

  var job = Job.new(scan, F64.infinity())
  while next_collapse(edit job) is not none { sides.expect_kept(scan, Model.of(job.surface, scan)) }
}

test "no collapse turns a closed piece inside out" (flake: Flake, seed: u32) {
  expect_sides_kept(flake.mesh(seed))
}

test "no collapse leaves a piece on the other side of a surface, open or closed" (seed: u32) {
  expect_sides_kept(each(Wall.chipped, Wall.bubbly).mesh(6, seed))
}

fn Job.plain_shift(self, scan: Mesh) -> F64 { shifts.worst(scan, Model.of(@surface, scan)) }

fn painted_scan(shape: Shape, layout: Layout, seed: u32) -> Mesh {
  shapes.damaged(layout.on(shape.mesh(5), seed), seed)
}

fn expect_plain_shifts(scan: Mesh) {
  var job = Job.new(scan, F64.infinity()), most = 0.0
  while next_collapse(edit job) is not none {
    most = max(most, job.plain_shift(scan))
    expect job.paint_shift == most or job.paint_shift.is_near(most, shifts.rounding)
  }
}

test "the paint shift is the most that a plain measure has found after any collapse" (
  shape: Shape,
  layout: Layout,
  seed: u32,
) {
  expect_plain_shifts(painted_scan(shape, layout, seed))
}

test "the paint shift agrees with a plain measure where two columns' uvs only differ by rounding" {
  expect_plain_shifts(painted_scan(:vase, :mirrored, 0))
}

const paint_limits = [0.003, 0.03, 0.2, 0.6]

test "the paint limit is blamed exactly when a collapse is safe, and none passes just the other" (
  shape: Shape,
  layout: Layout,
  seed: u32,
) {
  scan = painted_scan(shape, layout, seed)
  expect_limit_blamed_rightly(Job.new(scan, each(0.02, 0.2), each(paint_limits)))
}

fn Job.is_safe(self, fan: Fan, target: Target) -> Bool {
  @border_gap_if_sound(fan, target) is not none
    and @obstacles.obstruction(@surface, fan, target) is none
}

test "a collapse is refused for its paint exactly when a plain measure would pass the limit" (
  shape: Shape,
  layout: Layout,
  seed: u32,
) {
  (scan, limit) = (painted_scan(shape, layout, seed), each(paint_limits))
  var job = Job.new(scan, F64.infinity(), limit), rng = random.new(seed)
  while not job.is_exhausted() {
    job.step()
    (fan, target) = collapses.draw(job.surface, edit rng) else continue
    if not job.is_safe(fan, target) { continue }

    job.fan = fan
    var after = copy job.surface
    after.collapse(job.fan, target)
    shift = shifts.worst(scan, Model.of(after, scan))
    if job.paint_shift_after(target) is none {
      expect shift > limit - shifts.rounding
    } else {
      expect shift <= limit + shifts.rounding
    }
  }
}

test "each collapse is the cheapest that keeps to the paint limit, until none does" (
  shape: Shape,
  layout: Layout,
  seed: u32,
) {
  scan = painted_scan(shape, layout, seed)
  expect_cheapest_first(Job.new(scan, F64.infinity(), paint_limits[seed % 4]))
}

test "a collapse is made in its turn once another brings a mirrored copy of its uv within the limit" {
  (mesh, paint_limit) = each((Shape.hills.mesh(10), 0.4), (Shape.vase.mesh(8), 0.6))
  expect_cheapest_first(Job.new(Layout.zigzag.on(mesh), F64.infinity(), paint_limit))
}
