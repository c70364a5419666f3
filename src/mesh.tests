fn one_triangle() -> Mesh {
  Mesh {
    vertices: [
      Point { x: 0.0, y: 0.0, z: 0.0 },
      Point { x: 1.0, y: 0.0, z: 0.0 },
      Point { x: 0.0, y: 1.0, z: 0.0 },
    ],
    uvs: [Uv { u: 0.0, v: 0.0 }, Uv { u: 1.0, v: 0.0 }],
    triangles: [Triangle { vertices: [0, 1, 2], uvs: [0, 1, 1] }],
  }
}

expect one_triangle().validate() succeeds
expect Mesh { vertices: [], uvs: [], triangles: [] }.validate() succeeds

test "a number that isn't finite is rejected, with its place" {
  bad = each(F32.nan(), F32.infinity(), -F32.infinity())
  var mesh = one_triangle()
  mesh.uvs[1].v = bad
  expect mesh.validate() fails :uv_not_finite(1)
  mesh.vertices[2].z = bad
  expect mesh.validate() fails :vertex_not_finite(2)
}

test "an index that's out of range is rejected, with its triangle" {
  corner = each(0..3)
  var mesh = one_triangle()
  mesh.triangles[0].uvs[corner] = 2
  expect mesh.validate() fails :uv_missing(0)
  mesh.triangles[0].vertices[corner] = 3
  expect mesh.validate() fails :vertex_missing(0)
}

test "a mesh with no texture needs no uv indexes" {
  mesh = Mesh { ..one_triangle(), uvs: [] }
  expect mesh.validate() succeeds
  expect mesh.uv_at(mesh.triangles[0], 1) == mesh.uv_at(mesh.triangles[0], 0)
}

expect "{BadInput.vertex_missing(7)}" == "triangle 7 names a vertex that doesn't exist"
expect "{BadInput.uv_missing(7)}" == "triangle 7 names a texture coordinate that doesn't exist"
expect "{BadInput.vertex_not_finite(7)}" == "vertex 7 isn't finite"
expect "{BadInput.uv_not_finite(7)}" == "texture coordinate 7 isn't finite"
