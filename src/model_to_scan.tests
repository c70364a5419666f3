import random
import /tests/audit
import /tests/collapses
import /tests/flakes { Flake }
import /tests/shapes { Shape }

// The farthest from the scan that a collapse's new triangles have their middles, or one of the
// points that cut their first edges into so many parts.
fn plain_distance(scan: [Face], faces: [Face], parts: Int) -> F64 {
  var most = 0.0
  for [a, b, c] in faces {
    along = List.filled_by(parts - 1, i => a.mix(b, F64(i + 1) / F64(parts)))
    for point in along + [(a + b + c) / 3.0] {
      if scan.any(face => audit.to_triangle(point, face) <= most) { continue }
      most = scan.map(face => audit.to_triangle(point, face)).min_by(each => each) else most
    }
  }

  most
}

test "the distance back to the scan is what a plain search finds, and no more than a denser one" (
  shape: Shape,
  flake: Flake,
  seed: u32,
) {
  scan = each(shapes.damaged(shape.mesh(5), seed), flake.mesh(seed))
  var surface = Surface.new(scan), rng = random.new(seed)
  way_back = ModelToScan.new(surface, surface.boxes())
  scanned = List.filled_by(scan.triangles.size, triangle => way_back.face(surface, u32(triangle)))
  with_area = scanned.filter(face => normal_of(face) != Vec3.zero())
  for _ in 0..8 {
    (fan, target) = collapses.draw(surface, edit rng) else continue
    faces = fan.stretched_faces(target)
    found = way_back.measure(surface, fan, target, 0.0, F64.infinity()) else panic("no limit")
    expect plain_distance(scanned, faces, 2) - 1e-9 <= found
    expect found <= plain_distance(with_area, faces, 64) + 1e-9
    expect way_back.measure(surface, fan, target, 0.0, found * 1.01) is not none
    expect found == 0.0 or way_back.measure(surface, fan, target, 0.0, found * 0.49) is none
    surface.collapse(fan, target)
  }
}
