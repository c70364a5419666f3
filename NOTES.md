# Notes

## Open questions
- With `merge_copies`, does an edge whose two ends are at one position run either way? I took it that it
  doesn't, so it's never joined. Otherwise all of a scanner's dropouts at (0, 0, 0) could be welded.

## Rules that must always hold
1. The deviation that's reported is never over my error limit. No corner or middle of one of the
   scan's triangles is farther than that from the model, and no rim or seam has moved farther. It's
   measured both ways, so the model doesn't grow over a hole or a notch unreported: no middle of one of
   its triangles or edges is farther than that from the scan. Other points can be past the limit. The
   library tells me truthfully why it stopped.
2. Flat areas give up their triangles before carved detail does.
3. Open rims keep their outline.
4. Texture seams never split or smear.
5. No face is flipped.
6. No hole is opened or closed, and separate surfaces stay separate. Closed objects that my scan lists
   one after another stay separate and closed, with or without merging copies.
7. When I cancel, it stops, and what I get back is still a sound model.
8. No collapse adds to the number of pairs of triangles that cross. If nothing in my scan passes
   through anything else, nothing in my model does.
9. The paint shift that's reported is never over my paint limit, and the paint at no corner or middle
   of one of the scan's triangles has moved farther than that.
10. Without a paint limit, measuring the paint changes nothing in the model, the deviation or the
    reason for stopping. With one, every other rule still applies.
11. With `merge_copies`, a surface that its file format took apart gets as light as if it had come
    whole, and no crack opens along its seams. The other rules then apply to the scan with its copies
    merged. Without it, no copies are merged.
12. No collapse takes a surface through itself or another, wherever my scan doesn't already cross
    itself. Nothing turns inside out, and no piece changes sides of any surface, open or closed.

## Other rules
- A collapse moves a vertex onto a neighbor, so the model only has the scan's own positions and uvs.
  Most remove two triangles, so it can end one below the target.
- A collapse that would pass the error limit or the paint limit is skipped, and dearer ones are still
  tried. It only stops early when none is left. The reason is then `error_limit` if that alone holds
  back some safe collapse, or else `paint_limit` if any safe collapse is left.
- The error limit applies to the estimate, and isn't a bound on every point. It's a distance between
  surfaces, so only the paint limit covers the texture inside an island.
- Where the surface folds by over 60 degrees, up to 63 points along each new edge count toward the
  deviation too. The deviation is the most that there has been after any collapse.
- A limit of 0 leaves no room for the rounding of the scan's own numbers. So a flat area is then
  hardly reduced if it's tilted, or for a paint limit, if its uvs are only even to within rounding.
- A point's paint shift is its distance to the nearest point of the model that has its uv, anywhere in
  its own island, and is infinite if there's none. So where a texture is mirrored or repeated within
  an island, another copy can stand in. The line that it's mirrored along isn't a seam, and can't slip.
- "A uv within 1/2048 will do" is only for a uv that lies beyond an edge of a rim or a seam, and that's
  measured to the point of the edge whose uv is nearest. Paint that slides along a seam counts in full.
- A flawed edge counts as a rim for the paint, so it doesn't join two islands.
- The shift that's reported is the most that there has been after any collapse, so the last model's
  may be less. It's 0 without a texture.
- A collapse that was skipped for its paint is tried again as soon as another has made it allowed.
- If both limits are bad, the message names the error limit.
- Among collapses with no error, the shortest edge goes first.
- A vertex on a rim or a seam only moves along it. One where they meet or end never moves.
- Copies of a vertex have exactly the same position, with no tolerance, and 0 is the same as -0. Each
  corner keeps its own uv, so copies with different uvs make an ordinary seam.
- Copies are merged only by joining two open edges that have the same two positions and run opposite
  ways. An open edge has just one triangle, going by indexes. If several match, they're paired in the
  order of their triangles: the first each way, then the second each way, and so on.
- If more match one way than the other, none of them is joined. Their ends are flaws, and stay put, even
  where other edges merge them.
- With `merge_copies`, the model has its copies merged even if I cancel or the scan already meets its
  target. A merged vertex's source is the lowest index among the copies merged into it. Two of the
  model's vertices may share a position.
- Merging removes no triangle. One with two copies of a vertex has no area, so it's a flaw.
- Every index in a result or a message refers to the scan as I handed it in.
- Pieces that meet without matching vertices have separate rims, so a crack can open between them.
- However loose the error limit is, a rim or a seam stays within a thousandth of the square root of
  the scan's area, and its texture slips by at most 1/2048 in uv. So a target that's very low is spent
  on them first.
- A triangle turns by under 60 degrees in one collapse, and under 80 in all. No collapse makes one
  lean over 45 degrees from the surface around it, unless it already leaned as far.
- No collapse makes a new sliver, which is a triangle thinner than 1 in 50. So a long, narrow face
  keeps more triangles than its shape needs. A sliver that's already there may lose up to half of its
  height in one collapse.
- A triangle may only become a sliver in the texture if, for its size, it still shows half as much
  of the texture as in the scan. One that the scan already had as such a sliver has no limit.
- Two triangles cross if their insides meet and they don't lie in one plane, to within the rounding of
  their F32 coordinates. It makes no difference whether they're in the same piece, share a vertex or
  belong to a flaw. Being close isn't crossing, and nor is touching at a corner or along an edge.
- A collapse is unsafe if it would add a crossing, or if its triangles would pass through another as its
  vertex slides straight to the neighbor. It's skipped, dearer ones are still tried, and it's tried
  again as soon as another collapse has made it safe.
- No collapse lays a piece's two sides flat on each other. Where the scan has them so, only a flat area
  is reduced.
- Two pieces that lie face to face count as in front of each other, so each may only back away. Of two
  that lie on each other and face the same way, the one whose first vertex comes later is in front.
- A scan that already crosses itself is neither rejected nor repaired. It's reduced there too. Where a
  vertex's triangles already cut through a piece, they may pass that piece's triangles, and trade one
  crossing with it for another. A piece is all that triangles connect by shared vertices.
- A crossing that's no deeper than rounding counts, but is never traded for a deeper one. So where
  one piece stands on a slope of another, a few more triangles may stay.
- Uvs are compared by value, so repeating one under another index makes no seam.
- Flaws are set aside, and neither repaired nor rejected. A vertex stays put, and nothing is collapsed
  onto it, if it's on a triangle with no area, on an edge with over two triangles or with two that face
  opposite ways, where sheets are pinched together, or on a rim at the same place as another rim
  vertex, to within a hundredth of their edges. So a mesh whose triangles share no vertices, as in
  an STL file, is only reduced with `merge_copies`.
- A spike is a flaw too, as a failed reading makes. The angles at its tip add up to under 0.2 radians,
  and its triangles are over 16 times as long as the scan's shortest quarter of edges. Their corners
  all stay put, and the rest still may not cross or pass them.
- The model is measured back to the scan without its spikes, or its triangles that have no area. The
  latter are in no collapse's way.
- A vertex with over 128 triangles isn't moved until it has 128 or fewer. Until then it counts as
  having no safe collapse.
- Vertices and uvs that no triangle uses are left out of the model.
- The first progress report comes after the scan has been prepared, which is about a tenth of the
  work and can't be canceled. There's no report at the end, and none if there's nothing to try.
