# Reviews

## 2027-01-07, of f32928a
Two bugs were found. Lengths are in mm, and there's no texture or paint limit in either. A piece's
volume is the sum of a · (b × c) / 6 over its triangles, which is positive if they face outward.
Ball(n) is the octahedron of `walls::ball` with a radius of 1, split n times in place of six.

### 1. A thin, closed piece comes back inside out
**Input.** The vertices are (10, 0, 0), (0, 10, 2), (-10, 0, -1), (0, -10, -2), (-2, 0, 1) and
(-1, 0, 0). The triangles are (0, 1, 4), (1, 2, 4), (2, 3, 4), (3, 0, 4), (1, 0, 5), (2, 1, 5),
(3, 2, 5) and (0, 3, 5). It's closed, nothing crosses, and its volume is 70. The target is 4, and the
error limit is 2.

**Right answer.** A model that still faces outward, even if it has to stop at 6 triangles. README.md
says "A thin wall's two sides never pass through each other, whatever the target and the limit", and
SPEC.md says that no collapse flips a face.

**What it did.** It returned `reached_target`, a deviation of 1.55, and the triangles (0, 1, 2),
(3, 0, 2), (3, 2, 1) and (0, 3, 1). Their volume is -33.3. The top has gone through the bottom, so
every face points inward, and there's no warning. No pair of triangles crosses.

It also happens to dense pieces, and at ordinary settings:
- A curled leaf is Ball(5) with each vertex moved to (10x, 10y, z + 2x²). With a target of 0 and a limit
  of 5, its volume goes from 418 to -106.
- Take `shapes::bust(200)` without its uvs, and add 100 loose flakes. For j and then i from 0 to 9, a
  flake is Ball(2) moved to (1.5x + 20i - 100, y + 20j + 100, 0.1z + 0.04ix² + 0.03jxy + 130). With a
  target of 5,000 and a limit of 1, 13 flakes come back inside out.

Each inverted piece that I looked at had been reduced to 4 triangles.

### 2. A wall jumps over a small piece, so a cavity ends up outside the sculpture
**Input.** `walls::ball(50)` with an air bubble under its skin, as a CT scan of a cast would have. The
bubble is Ball(1), inside out, with a radius of 0.1 and its middle at (30, 10, 38.3). The wall over it
is about 0.2 thick, and nothing crosses. The target is 1,000, and the error limit is 1.

**Right answer.** The bubble is still inside the ball, by the same sentence of README.md. The bubble and
the skin are the two sides of a thin wall.

**What it did.** It returned `reached_target` and a deviation of 0.74, with the whole bubble floating
outside the ball, its faces pointing inward. No pair of triangles crosses, so the count in NOTES.md's
rule 8 is kept. With 200 such bubbles at random places 0.5 deep, a target of 0 and a limit of 1, 86
had their middles outside.

### For the owner to decide
README.md or NOTES.md allows each of these, but they could hurt a user. I saw each one.
- **The model can stray past the error limit.** With 0.05, the bust reports 0.05, and has points between
  0.1 and 0.125 from its model. With a paint limit of 0.1, paint between the measured points moved 0.23.
- **Paint has no limit unless one is given.** The bulging panel's moves 10 with an error limit of 0, and
  the bust's moves 4 in README.md's first example. `paint_shift` does report it.
- **Pieces that meet without matching vertices crack apart.** Two halves of a wavy sheet had a gap of
  0.1 with a limit of 0.1, and 0.2 with none.
- **Flaws are set aside without a word.** A loose bust that has each triangle twice, or once facing each
  way, isn't reduced at all with `merge_copies`, and only says `no_safe_collapse`. Two loose cubes
  that share a face keep 1,772 triangles, against 24 if they're apart. That's NOTES.md's open question.
- **A target that's out of reach costs the carving.** With no error limit, the bust in 390 islands stops
  at 24,374 triangles and strays 4.4, where at 30,000 it strays 0.85.
- **One wild vertex loosens every rim,** since it adds to the scan's area. With no error limit, a vertex
  at z = 1,000,000 let the plaque's rim move 1.8, in place of 0.19.

### What else was tried, with no bug found
All of it went through reducer.hpp and a release build.
- 16,000 random small scans, with holes, flaws, islands, tiny uvs and shuffled triangles, whole and loose,
  at many limits. Each was checked for its deviation and crossings, and those without added flaws also
  for rims, seams, flips and paint.
- 200 voxel walls and shells, which are full of ties, at three limits. They only showed bug 1.
- 28 scans of about 320,000 triangles, chosen to be slow or awkward: tilted planes, strips, terraces,
  overlapping scans, and uvs that are coarse or on a line. The slowest was the same bust twice, at 18 s.
- Empty meshes, limits of -0, the largest target, scales from 2^-100 to 2^100, 300 values of `max_bytes`,
  a reduction inside a callback, and eight threads, some of which threw or ran out of memory.
