// The paint shift is reported, and kept within the paint limit.
import /reducer { Goal, Reduction, reduce }
import /src/mesh { Mesh }
import /tests/reductions { Limit, reduce_paint_within, reduce_to, reduce_within }
import /tests/shapes { Shape }
import /tests/textures { Layout }

test "paint that slides over a flat plate is reported, though the surface never strays" {
  reduction = reduce_within(Layout.bulging.on(shapes.flat_plate(10)), 0.0)
  expect reduction.model.mesh.triangles.size == 2 and reduction.deviation == 0.0
  expect reduction.paint_shift.is_near(0.05, 1e-6)
}

test "the paint shift is infinite if part of the texture is lost, and 0 if there's none" {
  expect reduce_to(Layout.mirrored.on(shapes.flat_plate(20)), 0).paint_shift == F64.infinity()
  expect reduce_to(Mesh { ..shapes.torus(8), uvs: [] }, 0).paint_shift == 0.0
}

test "a flat area keeps the triangles that its paint needs, and more for a tighter limit" {
  scan = Layout.bulging.on(shapes.flat_plate(20))
  (tight, loose) = (reduce_paint_within(scan, 0.001), reduce_paint_within(scan, 0.005))
  expect tight.stop == :paint_limit and loose.stop == :paint_limit
  expect 0.0009 < tight.paint_shift <= 0.001 and 0.004 < loose.paint_shift <= 0.005
  expect loose.model.mesh.triangles.size < tight.model.mesh.triangles.size < 300
}

test "a flat area gives up the triangles that its paint doesn't need before carving does" {
  carved = shapes.shifted(shapes.plate(4, (x, y) => 0.01 * (x * x + y * y)), 2.0, 0.0, 0.0)
  scan = shapes.together(carved, Layout.bulging.on(shapes.flat_plate(20)))
  goal = Goal { target_triangles: 100, max_error: 1.0, max_paint_shift: 0.005 }
  Reduction { model, stop, .. } = reduce(scan, goal, _ => :proceed)
  expect stop == :reached_target and model.source_triangles.count(source => source < 32) == 32

  // Once the flat area can give no more, the dearer collapses are still made.
  lightest = reduce_paint_within(scan, 0.005, max_error: 1.0).model
  expect lightest.source_triangles.count(source => source < 32) < 32
}

test "a paint limit of 0 allows what moves no paint" {
  reduction = reduce_paint_within(each(Layout.even, Layout.plain).on(shapes.flat_plate(16)), 0.0)
  expect reduction.model.mesh.triangles.size == 2
  expect reduction.stop == :no_safe_collapse and reduction.paint_shift == 0.0
}

test "a paint limit doesn't affect a scan without a texture" {
  scan = Mesh { ..Shape.hills.mesh(8), uvs: [] }
  expect reduce_paint_within(scan, 0.0, max_error: 0.05) == reduce_within(scan, 0.05)
}

test "a paint limit that's never passed changes nothing in the model" (
  shape: Shape,
  layout: Layout,
  seed: u32,
  limit: Limit,
) {
  scan = shapes.damaged(layout.on(shape.mesh(8), seed), seed)
  free = reduce_within(scan, limit.max_error)
  expect reduce_paint_within(scan, F64.infinity(), limit.max_error) == free

  // The reason can differ, if all that the error limit holds back would pass this one too.
  held = reduce_paint_within(scan, free.paint_shift, limit.max_error)
  expect Reduction { ..held, stop: free.stop } == free
  expect held.stop == free.stop or (held.stop == :paint_limit and free.stop == :error_limit)
}
