import ./mesh { Mesh }
import /tests/collapses { fan_at }
import /tests/shapes

// The plates here are 4 by 4, so each row has 5 vertices. They have an area of 1.
const rim_vertex: u32 = 2
const seam_vertex: u32 = 12

fn gap_at(scan: Mesh, vertex: u32) -> F64? {
  surface = Surface.new(scan)
  Borders.new(surface).gap_without(fan_at(surface, vertex))
}

// The seam runs up the middle. The uvs on its right come 25 after those on its left.
fn seamed_plate() -> Mesh { shapes.with_island(shapes.flat_plate(4), p => p.x >= 0.5) }

test "a border moves by at most a thousandth of the square root of the area" {
  (plate, vertex) = each((shapes.flat_plate(4), rim_vertex), (seamed_plate(), seam_vertex))
  var scan = copy plate
  scan.vertices[vertex].z = 0.00099
  expect gap_at(scan, vertex) is some(gap) and gap.is_near(0.00099, 1e-9)
  scan.vertices[vertex].z = 0.00101
  expect gap_at(scan, vertex) is none
}

// Whether a border's vertex may go, if one of its uvs is out of line by so many 2,048ths.
fn may_slip(take scan: Mesh, vertex: u32, uv: Int, u: F32, v: F32) -> Bool {
  scan.uvs[uv].u += u / 2048.0
  scan.uvs[uv].v += v / 2048.0
  gap_at(scan, vertex) is not none
}

test "the texture slips by at most 1/2048, in any direction, on a rim and on each side of a seam" {
  (scan, vertex, uv) = each(
    (shapes.flat_plate(4), rim_vertex, 2),
    (seamed_plate(), seam_vertex, 12),
    (seamed_plate(), seam_vertex, 25 + 12),
  )

  (u, v): (F32, F32) = each((1.0, 0.0), (0.0, -1.0), (-0.6, 0.8))
  expect may_slip(scan, vertex, uv, 0.99 * u, 0.99 * v)
  expect not may_slip(scan, vertex, uv, 1.01 * u, 1.01 * v)
}

// Removes one vertex of the bottom rim, and says whether another may then follow it.
fn may_follow(scan: Mesh, first: u32, second: u32) -> Bool {
  var surface = Surface.new(scan)
  var borders = Borders.new(surface)
  fan = fan_at(surface, first)
  expect borders.gap_without(fan) is not none

  borders.remove_center(fan)
  surface.collapse(fan, fan.targets[0])
  borders.gap_without(fan_at(surface, second)) is not none
}

test "small slips don't add up" {
  // Vertex 2 is in line to within the tolerance, and so is its neighbor once it has gone. But
  // without the neighbor too, vertex 2 would be 1.2 tolerances out.
  neighbor = u32(each(1, 3))
  var bent = shapes.flat_plate(4), slipped = shapes.flat_plate(4)
  for (vertex, tolerances) in [(rim_vertex, F32(1.2)), (neighbor, F32(0.8))] {
    bent.vertices[vertex].z = tolerances / 1000.0
    slipped.uvs[vertex].v = tolerances / 2048.0
  }

  expect may_follow(shapes.flat_plate(4), rim_vertex, neighbor)
  expect not may_follow(bent, rim_vertex, neighbor)
  expect not may_follow(slipped, rim_vertex, neighbor)
}
