// A slow, plain check of which side of each piece the others are on, which shares no code with the
// library.
import math { tau }
import vectors { Vec3 }
import /src/mesh { Mesh }
import /src/model { Model }
import ./connections
import ./shapes

type Corners = List<Vec3<F64>>

fn corners(mesh: Mesh, triangle: Int) -> Corners {
  mesh.triangles[triangle].vertices[..].map(vertex => mesh.vertices[vertex].vector())
}

// How many times some triangles go around a point. It changes by 1 from one side of them to the
// other, whether or not they're closed (Van Oosterom and Strackee, 1983).
fn winding(triangles: [Corners], point: Vec3<F64>) -> F64 {
  triangles.sum(triangle => {
    [a, b, c] = triangle.map(corner => (corner - point).normalize_or_zero()) else panic("3 corners")
    a.dot(b.cross(c)).atan2(1.0 + a.dot(b) + b.dot(c) + c.dot(a)) / tau
  })
}

fn volume(triangles: [Corners]) -> F64 {
  triangles.sum(triangle => triangle[0].dot(triangle[1].cross(triangle[2])) / 6.0)
}

// Each closed piece faces the way that it did, and each vertex is on the side that it was of every
// other piece. The scan's pieces mustn't touch.
pub fn expect_kept(scan: Mesh, model: Model) {
  // With no texture, an island is a piece.
  pieces = connections.islands(Mesh { ..scan, uvs: [] })
  var open = Set<Int>()
  for _, sides in connections.edges(scan) {
    if sides.size == 1 { open.add(pieces[sides[0].triangle]) }
  }

  for piece in Set.of(pieces) {
    var before = List<Corners>(), after = List<Corners>(), others = Set<u32>()
    for triangle, its_piece in pieces {
      if its_piece == piece { before.push(corners(scan, triangle)) }
    }

    for triangle, source in model.source_triangles {
      if pieces[source] == piece {
        after.push(corners(model.mesh, triangle))
      } else {
        others.extend(model.mesh.triangles[triangle].vertices)
      }
    }

    expect open.has(piece) or volume(before) * volume(after) > 0.0
    for vertex in others {
      point = model.mesh.vertices[vertex].vector()
      expect winding(after, point).is_near(winding(before, point), 0.5)
    }
  }
}

test "a closed piece goes once around each point inside it, and a sheet half way" {
  ball = List.filled_by(48, triangle => corners(shapes.ball(2), triangle))
  expect winding(ball, Vec3 { x: 0.1, y: 0.2, z: 0.3 }).is_near(1.0, 1e-9) and volume(ball) > 0.0
  expect winding(ball, Vec3 { x: 1.1, y: 0.2, z: 0.3 }).is_near(0.0, 1e-9)

  sheet = List.filled_by(2, triangle => corners(shapes.flat_plate(1), triangle))
  height = each(-1e-6, 1e-6)
  expect winding(sheet, Vec3 { x: 0.3, y: 0.6, z: height }).is_near(-0.5 * height.sign(), 1e-4)
}
