# Notes

## Rules that must always hold
1. The deviation that's reported is never over my error limit. No corner or middle of one of the
   scan's triangles is farther than that from the model, and no rim or seam has moved farther. No
   middle of one of the model's triangles or edges is farther than that from the scan.
2. The paint shift that's reported is never over my paint limit, and the paint at no corner or middle
   of one of the scan's triangles has moved farther than that.
3. The library tells me truthfully why it stopped. When I cancel, it stops, and the model is sound.
4. Flat areas give up their triangles before carved detail does.
5. Open rims keep their outline, and texture seams never split or smear.
6. No face is flipped.
7. No hole is opened or closed, and separate surfaces stay separate. Closed objects that my scan lists
   one after another stay separate and closed, even if copies are merged.
8. No collapse adds to the pairs of triangles that cross. Wherever my scan doesn't already cross itself,
   none takes a surface through itself or another, so nothing turns inside out or changes sides.
9. With `merge_copies`, a surface that its file format took apart gets as light as if it had come
   whole, and no crack opens along its seams. The other rules then apply to the merged scan.

## Other rules

### Order and stopping
- A collapse usually removes two triangles, so a model can end one below the target.
- Among collapses with no error, the shortest edge goes first.
- A collapse that's unsafe or would pass a limit is skipped, and dearer ones are still tried. It's tried
  again as soon as another has made it allowed, and the reduction only stops early when none is left.
- A vertex with over 128 triangles counts as having no safe collapse until it has 128 or fewer.
- The first progress report comes after the scan has been prepared, which is about a tenth of the
  work and can't be canceled. There's no report at the end, and none if there's nothing to try.

### Deviation and paint shift
- Each is the most that there has been after any collapse, so the last model's may be less.
- Where the surface folds by over 60 degrees, up to 63 points along each new edge count toward the
  deviation too. The model is measured back to the scan without its spikes or triangles with no area.
- A limit of 0 leaves no room for the rounding of the scan's own numbers. So a flat area is then
  hardly reduced if it's tilted, or for a paint limit, if its uvs are only even to within rounding.
- Where a texture is mirrored or repeated within an island, any copy of a uv can stand in for a point's
  paint. The line that it's mirrored along isn't a seam, and can't slip.
- A uv that lies beyond an edge of a rim or a seam, by up to 1/2048, is measured to the point of that
  edge whose uv is nearest. Paint that slides along a seam counts in full.
- A flawed edge counts as a rim for the paint, so it doesn't join two islands.

### Rims, seams and the shapes of triangles
- However loose the error limit is, a rim or a seam stays within a thousandth of the square root of
  the scan's area, and its texture slips by at most 1/2048 in uv. So a target that's very low is spent
  on them first.
- A seam is an edge whose two triangles share its vertices but give them different uvs. Uvs are compared
  by value, so repeating one under another index makes no seam.
- No collapse makes a triangle lean over 45 degrees from the surface around it, unless it already
  leaned as far.
- No collapse makes a new sliver, which is a triangle thinner than 1 in 50. So a long, narrow face
  keeps more triangles than its shape needs. A sliver that's already there may lose up to half of its
  height in one collapse.
- A triangle may only become a sliver in the texture if, for its size, it still shows half as much
  of the texture as in the scan. One that the scan already had as such a sliver has no limit.

### What's in a collapse's way
- Two triangles cross if their insides meet and they don't lie in one plane, to within the rounding of
  their F32 coordinates, even if they share a vertex or belong to a flaw. Being close isn't crossing,
  and nor is touching at a corner or along an edge. A triangle with no area is in nothing's way.
- A collapse passes whatever its triangles meet as its vertex slides straight to the neighbor. Where
  they already cut through a piece, they may pass that piece's triangles, and trade one crossing with
  it for another. A piece is all that triangles connect by shared vertices.
- A crossing that's no deeper than rounding counts, but is never traded for a deeper one. So where
  one piece stands on a slope of another, a few more triangles may stay.
- No collapse lays a piece's two sides flat on each other. Where the scan has them so, only a flat area
  is reduced.
- Two pieces that lie face to face count as in front of each other, so each may only back away. Of two
  that lie on each other and face the same way, the one whose first vertex comes later is in front.

### Flaws
- A vertex stays put, and nothing is collapsed onto it, if it's on a triangle with no area, on an edge
  with over two triangles or with two that face opposite ways, where sheets are pinched together, on a
  rim at the same place as another rim vertex (to within a hundredth of their edges), or on a spike.
- The angles at a spike's tip add up to under 0.2 radians, and its triangles are over 16 times as long
  as the scan's shortest quarter of edges.

### Merging copies
- Copies are merged only by joining two open edges that run opposite ways between the same two
  positions, in which 0 is the same as -0. An open edge has just one triangle, going by indexes. One
  whose two ends are at one position is never joined.
- Edges that match are paired in the order of their triangles: the first each way, then the second each
  way, and so on. If more run one way than the other, none of them is joined, and their ends are flaws,
  even where other edges merge them.
- The model has its copies merged even if I cancel or the scan already meets its target. Each corner
  keeps its own uv, so copies with different uvs make an ordinary seam. No triangle is removed, so one
  with two copies of a vertex is a flaw.
- Every index in a result or a message refers to the scan as I handed it in. A merged vertex's source is
  the lowest index among its merged copies, and two of the model's vertices may share a position.

### Input and output
- If both limits are bad, the message names the error limit. A bad limit is named before a bad scan.
- Vertices and uvs that no triangle uses are left out of the model.
