import ./tests/shapes

fn reduce_to(scan: Mesh, target_triangles: Size) -> Reduction {
  reduce(scan, Goal { target_triangles })
}

test "it stops at the target, or one below it" {
  target = each(150, 151)
  reduction = reduce_to(shapes.torus(16), target)
  expect reduction.stop == :reached_target
  expect reduction.model.mesh.triangles.size == 150
}

test "a scan that's light enough keeps every triangle" {
  reduction = reduce_to(shapes.torus(4), each(32, 1000))
  expect reduction.stop == :reached_target
  expect reduction.model.source_triangles == List.filled_by(32, i => u32(i))
}

test "an empty scan gives an empty model" {
  empty = Mesh { vertices: [], uvs: [], triangles: [] }
  expect reduce_to(empty, 0).model.mesh == empty
}

test "it says when no collapse is safe" {
  expect reduce_to(shapes.torus(8), 0).stop == :no_safe_collapse
}

test "a scan with no meaning is rejected" {
  expect reduce_to(Mesh { ..shapes.torus(4), vertices: [] }, 10) fails :vertex_missing(0)
}

test "flat areas give up their triangles before carved detail does" {
  // The carving is in the middle of a slope, and every one of its vertices is needed.
  is_carved = shapes.flat_plate(32).vertices.map(p => 0.4 < p.x < 0.6 and 0.4 < p.y < 0.6)
  var scan = shapes.plate(32, (x, y) => x / 2.0 + y / 4.0)
  for i, carved in is_carved {
    if carved { scan.vertices[i].z -= 0.001 + 0.001 * F32(i * i).sin().abs() }
  }

  kept = reduce_to(scan, 320).model.source_vertices
  expect kept.count(vertex => is_carved[vertex]) == is_carved.count(carved => carved)
}
