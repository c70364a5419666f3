import /tests/connections
import /tests/shapes { Shape }

test "each edge comes once, and is open, shared or flawed as a plain search finds" (
  shape: Shape,
  seed: u32,
) {
  scan = shapes.damaged(shape.mesh(4), seed)
  var unseen = connections.edges(scan)
  for edge in edges_of(scan) {
    (corner, kinds) = match edge {
      :open(only) => (only, [connections.EdgeKind.rim, :rim])
      :shared(first, _) => (first, [connections.EdgeKind.plain, :seam])
      :flawed(first) => (first, [connections.EdgeKind.flawed, :flawed])
    }

    (from, to) = ends_of(scan, corner)
    sides = unseen.swap_remove((min(from, to), max(from, to))) else panic("it came twice")
    expect kinds.has(connections.kind_of(sides))
    if edge is :shared(_, twin) { expect ends_of(scan, twin) == (to, from) }
  }

  expect unseen.is_empty()
}
