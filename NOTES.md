# Notes

## Open questions
- **Does "welds separate surfaces together" cover surfaces that only cross?** It's read as joining
  them at a vertex or an edge, which never happens. Two surfaces that are closer together than the
  error limit can still end up passing through each other.
- **Should the error limit cover the texture inside an island?** The spec only speaks of seams, so
  it doesn't. A texture is never mirrored or squashed flat there, but where it was laid out unevenly
  it can shift as triangles grow.

## Rules that must always hold
1. The model never strays past my error limit, and the library tells me truthfully why it stopped.
2. Flat areas give up their triangles before carved detail does.
3. Open rims keep their outline.
4. Texture seams never split or smear.
5. No face is flipped.
6. No hole is opened or closed, and separate surfaces stay separate.
7. When I cancel, it stops, and what I get back is still a sound model.
