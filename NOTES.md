# Notes

## Open questions
- **Does "welds separate surfaces together" cover surfaces that only cross?** It's read as joining
  them at a vertex or an edge, which never happens. Two surfaces that are close together can still
  end up passing through each other. A hollow ball with a wall of 0.3 mm has 1,566 such triangles of
  3,480 at a limit of 0.5, and none at 0.1. Preventing it would take a search for nearby triangles at
  each collapse.

## Rules that must always hold
1. The deviation that's reported is never over my error limit. No corner or middle of one of the
   scan's triangles is farther than that from the model, and no rim or seam has moved farther. Other
   points aren't measured, and can be past the limit. The library tells me truthfully why it stopped.
2. Flat areas give up their triangles before carved detail does.
3. Open rims keep their outline.
4. Texture seams never split or smear.
5. No face is flipped.
6. No hole is opened or closed, and separate surfaces stay separate.
7. When I cancel, it stops, and what I get back is still a sound model.

## Other rules
- A collapse moves a vertex onto a neighbor, so the model only has the scan's own positions and uvs.
  Most remove two triangles, so it can end one below the target.
- A collapse that would pass the error limit is skipped, and dearer ones are still tried. It only
  stops early when none is left.
- The error limit applies to the estimate, and isn't a bound on every point. It's a distance between
  surfaces, so it doesn't cover the texture inside an island.
- A limit of 0 leaves no room for rounding, so a flat area that's tilted is then hardly reduced.
- Among collapses with no error, the shortest edge goes first.
- A vertex on a rim or a seam only moves along it. One where they meet or end never moves.
- Pieces that meet without matching vertices have separate rims, so a crack can open between them.
- However loose the error limit is, a rim or a seam stays within a thousandth of the square root of
  the scan's area, and its texture slips by at most 1/2048 in uv. So a target that's very low is spent
  on them first.
- A triangle turns by under 60 degrees in one collapse, and under 80 in all. No collapse makes one
  lean over 45 degrees from the surface around it, unless it already leaned as far.
- No collapse makes a new sliver, which is a triangle thinner than 1 in 50. So a long, narrow face
  keeps more triangles than its shape needs. A sliver that's already there may lose up to half of its
  height in one collapse.
- A triangle may only become a sliver in the texture if, for its size, it still shows half as much
  of the texture as in the scan. One that the scan already had as such a sliver has no limit.
- Uvs are compared by value, so repeating one under another index makes no seam.
- Flaws are set aside, and neither repaired nor rejected. A vertex stays put, and nothing is collapsed
  onto it, if it's on a triangle with no area, on an edge with over two triangles or with two that face
  opposite ways, where sheets are pinched together, or on a rim at the same place as another rim
  vertex, to within a hundredth of their edges. So a mesh whose triangles share no vertices, as in
  an STL file, isn't reduced.
- A vertex with over 128 triangles isn't moved until it has 128 or fewer. Until then it counts as
  having no safe collapse.
- Vertices and uvs that no triangle uses are left out of the model.
- The first progress report comes after the scan has been prepared, which is about a tenth of the
  work and can't be canceled. There's no report at the end, and none if there's nothing to try.
