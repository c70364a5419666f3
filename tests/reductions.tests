// Ways to call the library, for the tests of whole reductions.
import /reducer { Goal, Reduction, reduce }
import /src/mesh { Mesh }
import /tests/audit
import /tests/connections
import /tests/crossings
import /tests/formats
import /tests/shifts

pub const no_limits = Goal { target_triangles: 0, max_error: F64.infinity() }

pub table Limit | max_error: F64 {
  zero          | 0.0
  tight         | 0.005
  loose         | 0.05
  unlimited     | F64.infinity()
}

pub fn reduce_to(scan: Mesh, target_triangles: u64) -> Reduction {
  reduce(scan, Goal { target_triangles, max_error: F64.infinity() }, _ => :proceed)
}

pub fn reduce_within(scan: Mesh, max_error: F64) -> Reduction {
  reduce(scan, Goal { target_triangles: 0, max_error }, _ => :proceed)
}

pub fn reduce_paint_within(scan: Mesh, max_paint_shift: F64, max_error: F64 = 0.0) -> Reduction {
  reduce(scan, Goal { target_triangles: 0, max_error, max_paint_shift }, _ => :proceed)
}

pub fn reduce_merged(scan: Mesh, target_triangles: u64 = 0) -> Reduction {
  reduce(scan, Goal { ..no_limits, target_triangles, merge_copies: true }, _ => :proceed)
}

// Reduces a scan, and puts the result through each of the slow checks.
pub fn expect_every_rule(given: Mesh, goal: Goal) {
  max_paint_shift = goal.max_paint_shift else F64.infinity()
  Reduction { model, stop, deviation, paint_shift } = reduce(given, goal, _ => :proceed)
  scan = if goal.merge_copies { formats.merged_by_hand(given) } else { given }
  expect (stop == :reached_target) == (model.mesh.triangles.size <= goal.target_triangles)
  expect stop != :canceled and (stop != :error_limit or goal.max_error.is_finite())
  expect stop != :paint_limit or max_paint_shift.is_finite()
  expect deviation <= goal.max_error and paint_shift <= max_paint_shift
  if scan.uvs.is_empty() {
    expect paint_shift == 0.0
  } else {
    expect shifts.worst(scan, model) <= paint_shift + shifts.rounding
  }

  expect connections.of(model.mesh) == connections.of(scan)
  audit.expect_near(scan, model.mesh, deviation)
  audit.expect_near_scan(scan, model.mesh, deviation)
  audit.expect_borders_kept(scan, model.mesh, deviation)
  audit.expect_no_flips(scan, model)
  audit.expect_scanned_corners(scan, model)
  audit.expect_flaws_and_junctions_kept(scan, model)

  // Damage can leave triangles in one plane to within rounding, and those don't cross.
  expect crossings.count(model.mesh, crossings.real_depth) <= crossings.count(scan)
}
