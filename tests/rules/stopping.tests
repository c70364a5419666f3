// A reduction says truthfully why it stopped, reports its progress, and can be canceled.
import /reducer { Goal, Progress, Reduction, reduce }
import /tests/audit
import /tests/connections
import /tests/reductions { no_limits, reduce_to }
import /tests/shapes

test "a reduction stops at the target, or one below it" {
  target = u64(each(150, 151))
  reduction = reduce_to(shapes.torus(16), target)
  expect reduction.stop == :reached_target
  expect reduction.model.mesh.triangles.size == 150
}

test "a scan that's light enough keeps every triangle" {
  reduction = reduce_to(shapes.torus(4), each(32, 1000))
  expect reduction.stop == :reached_target
  expect reduction.model.source_triangles == List.filled_by(32, i => u32(i))
}

test "a reduction says when no collapse is safe" {
  expect reduce_to(shapes.torus(8), 0).stop == :no_safe_collapse
}

test "progress starts at the whole scan, and only moves forward" {
  var reports = List<Progress>()
  reduction = reduce(shapes.torus(48), no_limits, progress => {
    reports.push(progress)
    :proceed
  })

  expect reports.size >= 3
    and reports[0] == Progress { triangles: 2 * 48 * 48, deviation: 0.0, paint_shift: 0.0 }
  for i in 1..reports.size {
    expect reports[i].triangles <= reports[i - 1].triangles
    expect reports[i - 1].deviation <= reports[i].deviation <= reduction.deviation
    expect reports[i - 1].paint_shift <= reports[i].paint_shift <= reduction.paint_shift
  }
}

test "a report comes about once in a thousand tries, and none if there's nothing to try" {
  var counts = List<Int>()
  _ = reduce(shapes.flat_plate(64), no_limits, progress => {
    counts.push(progress.triangles)
    :proceed
  })

  // On a flat plate nearly every try is a collapse, which removes two triangles or one.
  expect 4 <= counts.size <= 8
  for i in 1..counts.size { expect counts[i - 1] - counts[i] <= 2048 }

  light_enough = Goal { ..no_limits, target_triangles: 32 }
  expect reduce(shapes.torus(4), light_enough, _ => :cancel).stop == :reached_target

  pinned = shapes.together(shapes.flat_plate(1), shapes.flat_plate(1))
  expect reduce(pinned, no_limits, _ => :cancel).stop == :no_safe_collapse
}

test "a cancel stops at once, with the sound model that was last reported" {
  (scan, cancel_at) = (shapes.torus(48), each(1, 2))
  var reports = List<Progress>()
  Reduction { model, stop, deviation, paint_shift } = reduce(scan, no_limits, progress => {
    reports.push(progress)
    if reports.size == cancel_at { :cancel } else { :proceed }
  })

  expect stop == :canceled and reports.size == cancel_at
  expect reports.last() == Progress { triangles: model.mesh.triangles.size, deviation, paint_shift }
  expect connections.of(model.mesh) == connections.of(scan)
  audit.expect_no_flips(scan, model)
}
