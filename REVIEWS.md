# Reviews
Bugs 1 to 4 below have since been fixed, and so has the welding of cubes that share a face.

## 2027-01-07, of f32928a
Two bugs were found. Lengths are in mm, and there's no texture or paint limit in either. A piece's
volume is the sum of a · (b × c) / 6 over its triangles, which is positive if they face outward.
Ball(n) is the octahedron of `walls::ball` with a radius of 1, split n times in place of six.

### 1. A thin, closed piece comes back inside out
**Input.** The vertices are (10, 0, 0), (0, 10, 2), (-10, 0, -1), (0, -10, -2), (-2, 0, 1) and
(-1, 0, 0). The triangles are (0, 1, 4), (1, 2, 4), (2, 3, 4), (3, 0, 4), (1, 0, 5), (2, 1, 5),
(3, 2, 5) and (0, 3, 5). It's closed, nothing crosses, and its volume is 70. The target is 4, and the
error limit is 2.

**Right answer.** A model that still faces outward, even if it has to stop at 6 triangles. README.md
says "A thin wall's two sides never pass through each other, whatever the target and the limit", and
SPEC.md says that no collapse flips a face.

**What it did.** It returned `reached_target`, a deviation of 1.55, and the triangles (0, 1, 2),
(3, 0, 2), (3, 2, 1) and (0, 3, 1). Their volume is -33.3. The top has gone through the bottom, so
every face points inward, and there's no warning. No pair of triangles crosses.

It also happens to dense pieces, and at ordinary settings:
- A curled leaf is Ball(5) with each vertex moved to (10x, 10y, z + 2x²). With a target of 0 and a limit
  of 5, its volume goes from 418 to -106.
- Take `shapes::bust(200)` without its uvs, and add 100 loose flakes. For j and then i from 0 to 9, a
  flake is Ball(2) moved to (1.5x + 20i - 100, y + 20j + 100, 0.1z + 0.04ix² + 0.03jxy + 130). With a
  target of 5,000 and a limit of 1, 13 flakes come back inside out.

Each inverted piece that I looked at had been reduced to 4 triangles.

### 2. A wall jumps over a small piece, so a cavity ends up outside the sculpture
**Input.** `walls::ball(50)` with an air bubble under its skin, as a CT scan of a cast would have. The
bubble is Ball(1), inside out, with a radius of 0.1 and its middle at (30, 10, 38.3). The wall over it
is about 0.2 thick, and nothing crosses. The target is 1,000, and the error limit is 1.

**Right answer.** The bubble is still inside the ball, by the same sentence of README.md. The bubble and
the skin are the two sides of a thin wall.

**What it did.** It returned `reached_target` and a deviation of 0.74, with the whole bubble floating
outside the ball, its faces pointing inward. No pair of triangles crosses, so the count in NOTES.md's
rule 8 is kept. With 200 such bubbles at random places 0.5 deep, a target of 0 and a limit of 1, 86
had their middles outside.

### For the owner to decide
README.md or NOTES.md allows each of these, but they could hurt a user. I saw each one.
- **The model can stray past the error limit.** With 0.05, the bust reports 0.05, and has points between
  0.1 and 0.125 from its model. With a paint limit of 0.1, paint between the measured points moved 0.23.
- **Paint has no limit unless one is given.** The bulging panel's moves 10 with an error limit of 0, and
  the bust's moves 4 in README.md's first example. `paint_shift` does report it.
- **Pieces that meet without matching vertices crack apart.** Two halves of a wavy sheet had a gap of
  0.1 with a limit of 0.1, and 0.2 with none.
- **Flaws are set aside without a word.** A loose bust that has each triangle twice, or once facing each
  way, isn't reduced at all with `merge_copies`, and only says `no_safe_collapse`. Two loose cubes
  that share a face keep 1,772 triangles, against 24 if they're apart. That's NOTES.md's open question.
- **A target that's out of reach costs the carving.** With no error limit, the bust in 390 islands stops
  at 24,374 triangles and strays 4.4, where at 30,000 it strays 0.85.
- **One wild vertex loosens every rim,** since it adds to the scan's area. With no error limit, a vertex
  at z = 1,000,000 let the plaque's rim move 1.8, in place of 0.19.

### What else was tried, with no bug found
All of it went through reducer.hpp and a release build.
- 16,000 random small scans, with holes, flaws, islands, tiny uvs and shuffled triangles, whole and loose,
  at many limits. Each was checked for its deviation and crossings, and those without added flaws also
  for rims, seams, flips and paint.
- 200 voxel walls and shells, which are full of ties, at three limits. They only showed bug 1.
- 28 scans of about 320,000 triangles, chosen to be slow or awkward: tilted planes, strips, terraces,
  overlapping scans, and uvs that are coarse or on a line. The slowest was the same bust twice, at 18 s.
- Empty meshes, limits of -0, the largest target, scales from 2^-100 to 2^100, 300 values of `max_bytes`,
  a reduction inside a callback, and eight threads, some of which threw or ran out of memory.

## 2027-01-07, a second look, of 00e0f60
Two more bugs were found. The code hasn't changed since the review above, so its two still stand.
Lengths are in mm, Ball(n) is as above, and there's no texture or paint limit in either.

### 3. A hole or a notch in a thin piece is covered over, at up to 100 times the deviation
**Input.** Disc(A, B) is a closed disc that's 100 across, with a hole that's 20 across. It's up to 0.3
thick, and tapers to its edges, as beaten metal does. For j < B and i < A, vertex jA + i is
(r cos a, r sin a, 0.15 sin b), where a = 2πi / A, b = 2πj / B and r = 30 + 20 cos b. Each (i, j) has the
triangles (i, j), (i + 1, j), (i + 1, j + 1) and (i, j), (i + 1, j + 1), (i, j + 1), wrapping around.
Take Disc(12, 6), which has 144 triangles, with a target of 0 and an error limit of 0.1.

**Right answer.** The hole keeps about its size, and the reduction stops early to keep it. SPEC.md says
that fine features are kept, that it stops before passing the limit, and that the estimate is of how
far the model strays. README.md does say that the distance back to the scan isn't measured, and that no
factor is guaranteed. But it gives 4 times as the worst seen, and says to ask for a fifth of a
tolerance. This is 88 times the limit, and nobody would take it for the same object.

**What it did.** It returned 46 triangles, `error_limit` and a deviation of 0.087. Seen along z, over
three quarters of the hole is covered, including its middle. The model has points 8.8 from the scan.

It also happens to dense pieces, and at ordinary settings:
- Disc(256, 64), with a target of 0 and a limit of 0.5, reports 0.42 and strays 10.0. Two thirds of its
  hole is covered. That result passes every check in hosts/cpp/checked.hpp.
- Move that disc by (0, 260, 130), and add it to `shapes::bust(200)` without its uvs. With a target of
  5,000 and a limit of 1, it's `reached_target` with 0.97. It strays 7.7, and half of the hole is covered.
- A leaf with five lobes is Ball(6) with each vertex moved to (30sx, 30sy, 0.15z), where
  s = 1 + 0.4 cos(5 atan2(y, x)). With a target of 0, webs grow between its lobes. It strays 2.4 with a
  limit of 0.05, and 8.5 with 0.5.

A disc that's 1 thick did it too, straying 7.1 with a limit of 0.5. Thin plates with square or rounded
edges stayed within about twice the limit.

### 4. A scan with dropouts takes ten minutes, in place of 15 seconds
**Input.** A depth scanner's grid, in which one reading in a hundred failed and was written as (0, 0, 0).
It's `walls::sheet(n, n, …)`, with (a, b) at (200a - 100, 200b - 100, 500 + 10 sin 20a sin 15b). Each
vertex whose row and column both end in 5 is then moved to (0, 0, 0). The target is 50,000, and the
error limit is 1.

**Right answer.** A time near that of the clean scan, since 94% of the triangles are unchanged, and
flawed parts are meant to be left in place while the rest is reduced. README.md warns that it's slower
where many long triangles lie close together, but its longest such time is 54 s.

**What it did.** Twice as many triangles take four times as long. Reports kept coming.

| n | Triangles | Clean | With dropouts |
|-:|-:|-:|-:|
| 707 | 999,698 | 7 s | 157 s |
| 1,000 | 2,000,000 | 15 s | 609 s |

Random dropouts were slow too, with or without `merge_copies`. So was `shapes::bust(600)` with 1% of its
vertices thrown up to 100 each way, at 63 s. With a tenth as many, each took 11 to 13 s.

### For the owner to decide
README.md or NOTES.md allows each of these, and I saw each one.
- **Rounded uvs can make the paint shift infinite.** `shapes::photographed_bust(500)` with its uvs rounded
  to 4 decimals, as in many OBJ files, reports infinity at a target of 40,000 and a limit of 1. Unrounded,
  it reports 1.07. The first uv to be lost is only 0.00005 from its island, where the rounding folded
  it. A paint limit of 1e30 reaches the same target, and reports 1.1.
- **Coarse uvs keep triangles on flat areas, at the carving's cost.** `shapes::plaque(400)` at a target
  of 10,000 keeps 306 on its flat surround, and reports 0.073. With its uvs turned by 0.5 radians,
  scaled by 0.7 and rounded to 10 bits, it keeps 1,880 there, and reports 0.135. With 12 bits it's fine.
- **A seam's slip of 1/2048 is four texels of an 8,192 texture,** and there's no setting for it. On that
  bust, unrounded, an island's outline moved by up to 3.4 of them, which would pass a gutter of 2.

### What else was tried, with no bug found
All of it went through a release build, and all the shapes were generated.
- 33,000 random reliefs, with holes and textures. None blamed an error limit that was infinite, or lost
  a uv of an unfolded texture. One turned a slope of up to 60 degrees into an overhang of 5, as the
  rules on turning allow. No face of the bust's or the plaque's models pointed against the scan.
- A shape from marching tetrahedra, with 670,000 triangles. Positions that were rounded, or a million
  from the origin. Uvs that were tiled, in pixels, or all on a line.
- Two million unused vertices at one place, half a million triangles with no area, and a million loose
  triangles with whole coordinates. Limits of 0 on a million triangles left at most 2 s with no report.
- 3,000 calls that were rejected, threw, were canceled or had little memory, with no leak. README.md's
  example, and the scanning tool with bad arguments and with Ctrl-C.
