# Sculpture Scan Reducer

A library that a C++ scanning tool calls to make a lighter model of a sculpture. It collapses edges,
least quadric error first, until it reaches a target number of triangles. Flat areas go first, and
carving, open rims and texture seams stay. Thin walls never pass through each other. It returns the
model, an estimate of how far that strays from the scan, how far its paint moved, and why it stopped.

## Try it

    make
    dist/scan_tool bust 500000 10000 1 dist/bust

That generates a bust of half a million triangles, and reduces it to 10,000 without straying over
1 mm. It saves before.obj and after.obj in dist/bust, with a checkered texture that shows the seams.
Try `plaque` in place of `bust`, or a limit of `0.1` to see it stop early. A last argument of `0.5`
is a paint limit, which holds the paint to 0.5 mm where it would have moved 4.

## Call it

```cpp
#include <cstdio>

#include "reducer.hpp"
#include "shapes.hpp"

int main() {
  reducer::Mesh scan = shapes::bust(200);  // Or fill in your own vertices, uvs and triangles.

  auto on_progress = [](const reducer::Progress &progress) {
    std::printf("%lld triangles left\n", (long long)progress.triangles);
    return true;  // false cancels.
  };

  const double max_error = 0.5, max_paint_shift = 1;
  const size_t max_bytes = 0;      // No limit on memory. The last four arguments are optional.
  const bool merge_copies = true;  // For a scan from an STL or glTF file.
  auto result =
      reducer::reduce(scan, 5000, max_error, on_progress, max_bytes, max_paint_shift, merge_copies);

  if (result.stop == reducer::Stop::error_limit) std::puts("Fewer triangles would stray too far.");
  std::printf("%zu triangles, within about %.2f mm\n", result.mesh.triangles.size(), result.deviation);
  std::printf("The paint moved up to %.2f mm\n", result.paint_shift);
}
```

    c++ -std=c++17 -Ihosts/cpp -Ihosts/scan_tool -Idist/c example.cpp dist/reducer_rt.o dist/reducer_try.o dist/c/libreducer.a -pthread

Each corner of a triangle has an index in `vertices` and one in `uvs`, as in an OBJ file. A seam is
an edge whose two triangles share its vertices but give them different uvs. Leave `uvs` empty if
there's no texture.

**For an STL or glTF scan, turn `merge_copies` on.** STL gives each triangle its own vertices, and glTF
repeats them along seams. Without the option, the first isn't reduced, and the second keeps its seams
at full detail. With it, two open edges are joined if they have exactly the same two positions and run
opposite ways, and the scan is reduced as if it had come whole. There's no tolerance, though 0 and -0
are the same. Each corner keeps its own uv, so copies with different uvs make an ordinary seam.

The model then has the copies merged, even if you cancel or the scan already meets its target. Sources
and messages still use the indexes that you handed in, and a merged vertex's source is the lowest among
the copies merged into it. Two of the model's vertices may share a position.

Closed objects that your scan lists one after another stay separate and closed, even where they touch,
as a statue and its plinth do. Edges that match are paired in the order of their triangles, and if more
run one way than the other, they all stay put. That has two limits:
- Two rims that match exactly become one surface.
- Objects that share an edge may be joined if their triangles are mixed together.

Jagged seams limit how light a model can get. A bust of half a million triangles in 390 islands, as
photogrammetry makes, goes no lower than about 24,000. Give such a scan an error limit, or a target
that's out of reach will cost it its carving.

| `result.stop` | Meaning |
|-|-|
| `reached_target` | The model has the target number of triangles, or fewer. |
| `error_limit` | Your error limit alone holds back some collapse. A looser one goes further. |
| `paint_limit` | Each safe collapse that's left would pass your paint limit, and perhaps your error limit too. |
| `no_safe_collapse` | Going on would damage a rim or a seam, flip a face, make a sliver, add a crossing, pass through a surface, change what's connected or move a flaw. |
| `canceled` | Your callback returned false. The model is sound, and as light as it had got. |

The error limit and `result.deviation` are distances in the scan's units, and are measured both ways:
- No corner or middle of one of the scan's triangles is farther than `deviation` from the model, and no
  rim or seam has moved farther.
- No middle of one of the model's triangles or edges is farther than that from the scan. Where the
  surface folds, as at the edge of a thin piece, up to 63 points along each new edge count too. So the
  model doesn't grow over a hole or a notch unreported.

**The deviation is an estimate, and the model can stray past your limit,** since other points aren't
measured. With a limit of 0.05 mm, a bust of half a million triangles reports 0.050, yet has points 0.10
from its model, and the model has points 0.10 from the bust. About twice the estimate is usual with a
tight limit. The worst seen in either direction is 2.2 times, among busts, plaques, models that had been
reduced once already, and 2,000 thin pieces with holes and notches. No factor is guaranteed. If you have
a tolerance to meet, ask for a third of it, and measure the result.

**The error limit doesn't cover the texture inside an island,** since it's a distance between surfaces. A
texture can shift where it was laid out unevenly. That matters most for paint on a flat area, which
is reduced even with a limit of 0. A flat panel of 200 mm whose uvs bulge by 5% becomes two
triangles, with a deviation of 0, and its paint moves 10 mm. With a paint limit of 0.5, it keeps 60.

A point's *paint shift* is its distance to the nearest point of the model that has the same uv, in the
same island. That includes the surface's own movement. Where a rim or a seam has slipped off the uv,
one within 1/2048 will do. No corner or middle of one of the scan's triangles has shifted farther than
`result.paint_shift`, or `progress.paint_shift` so far. You get those with or without a paint limit.
They're 0 if there's no texture, and infinite if an island has lost a uv, as a mirrored or folded
texture can. Any finite paint limit prevents that.

**Paint between those points can move past your limit,** most of all if that's tight. No factor is
guaranteed. This is the most that was found at 28 points in each of the scan's triangles:

| Scan | Triangles | Paint limit | Between the points |
|-|-:|-:|-:|
| Plaque | 180,000 | 0.5 | 0.51 |
| Plaque | 180,000 | 0.01 | 0.022 |
| Bust | 500,000 | 0.5 | 0.55 |
| Bust | 500,000 | 0.1 | 0.24 |
| Bust with holes and jagged islands | 500,000 | 0.3 | 0.48 |
| Bust with holes and jagged islands | 80,000 | 0.01 | 0.036 |

**A crack can open between pieces that meet without matching vertices.** They have separate rims, and
each may move by your error limit, or by a thousandth of the square root of the scan's area if that's
less. So the gap can widen by twice that. On a scan with the bust's area of 157,000 mm², that's
0.8 mm with no limit, and 0.2 mm with a limit of 0.1. To keep such pieces closed, stitch them first.
`merge_copies` only joins them where their vertices match exactly.

No collapse takes a surface through itself or another, whatever the target and the limit, and also if
you cancel. So a thin wall's two sides never pass through each other, a flake never turns inside out,
and a bubble or a chip stays on its own side of every surface, open or closed. A hollow ball with a wall
of 0.3 mm goes from 65,536 triangles to 1,920 with a limit of 0.5. The wall's thickness isn't kept, so
its sides can come as close as touching. A scan that already crosses itself is still reduced, and its
model has at most as many pairs of triangles that cross. Where two pieces cross, they can change sides.

`source_vertices` and `source_triangles` lead back to the scan, for carrying over colors or normals.

A number that isn't finite, an index that's out of range or a negative limit throws
`std::invalid_argument`. Flawed parts of a scan are left in place, and the rest is reduced around
them. NOTES.md has the details. The spikes that a scanner's failed readings make are flaws too, and each
keeps about 16 triangles, so a scan with one such reading in a hundred goes no lower than a twelfth.

A bust of a million triangles took about 12 s and 470 MB on one core of a server, and 13 s and 500 MB
with a tight paint limit. Without a texture it took 8 s and 335 MB. Eight million took 120 s and 4 GB
with a paint limit of 0.5. With `merge_copies`, a million loose triangles took about as long as the
whole bust, and a quarter more memory. A depth scan with one reading in a hundred at (0, 0, 0) took 1.4
times as long as the clean one. Several threads can each run a reduction at once. It's slower where many
long triangles lie close together, where large ones cut through fine ones, or where the uvs are noise,
and seconds can then pass between reports:

| Scan | Triangles | Time |
|-|-:|-:|
| A cone whose triangles all meet at its tip. Twice as many take four times as long | 20,000 | 4 s |
| A turntable's base of slivers, if it's tilted | 216,000 | 8 s |
| A noisy sheet that crosses a flat one all over | 325,000 | 13 s |
| A bust with one vertex in a hundred thrown up to 100 mm, each its own way | 720,000 | 25 s |
| A bust whose uvs are all the same but for noise | 1,000,000 | 55 s |

## What's proved
Angles and distances are as F64 arithmetic works them out, so they hold to within rounding.

For every call that returns:
- It's rejected exactly when a limit is negative or NaN, a coordinate isn't finite, an index is out
  of range, or there are over 2^30 vertices or triangles.
- It says that it reached the target exactly when the model has that many triangles or fewer.
- It says that it was canceled exactly when the callback canceled, and makes no collapse after that.
- The deviation that it reports is never over the error limit. That the measured points really are
  that close is only tested.
- The paint shift that it returns is from 0 to the paint limit, and is 0 without a texture. That no
  corner or middle has shifted farther in the finished model is only tested.
- It only blames the paint limit if that's finite and there's a texture.
- Every index in the model is in range.
- Each vertex of the model is exactly where one of the scan's was, and each corner has a uv that the
  scan gave to that vertex, or with `merge_copies` to a copy of it. That it's the uv for the right side
  of a seam is only tested.
- Each triangle is the scan's own, or faces within 80 degrees of the one that it was made from.
- With `merge_copies`, no two of the model's vertices come from copies that were merged, and each one's
  source is the lowest index among those merged into it.

Merging joins only vertices that are at exactly the same position, and keeps every triangle and uv.
With `merge_copies`, the rules on triangles are about that merged scan. Which copies are merged is only
tested, and so is that objects stay separate, and that the result is the same as for a whole scan.

A collapse moves one vertex onto a neighbor. For every collapse:
- No triangle turns 60 degrees or more, or has its texture mirrored or squashed flat. None becomes
  thinner than 1 in 50 unless it already was, or leans over 45 degrees from the surface around it
  unless it already leaned as far.
- A flaw never moves, and nothing moves onto one. Nor does a junction move, which is where rims or
  seams meet or end. Any other vertex on a rim or a seam only moves along it.
- A new edge on a rim or a seam passes close to each vertex that it replaces: within a thousandth of
  the square root of the scan's area, and within 1/2048 in uv. That these steps keep a whole rim or
  seam in place is only tested.
- Each side of a rim or a seam keeps a triangle, and a seam's two sides still differ.
- The two vertices that are joined have no neighbor in common, apart from in the triangles that
  vanish. That this opens no hole and welds nothing together is only tested.
- If the old triangles crossed nothing nearby, nor do the new ones. A collapse that crosses nothing is
  never refused for crossing. The count where the scan already crosses itself is only tested.
- The paint shift never falls, and the check on paint refuses nothing if there's no paint limit. If
  that check finds a finite shift, each point that it measured has its paint that near, in its own
  island. That this is the shift that's reported is only tested.

Those proofs take some things as given, which are only tested:
- Finding the rims, seams, junctions, flaws, spikes and islands, all of a vertex's triangles and
  neighbors, the triangles nearby, and the points to measure.
- The formulas for area, distance, crossing, paint shift and the way that a surface faces.

**It isn't proved that nothing turns inside out or changes sides.** It's proved that no collapse is made
unless the check for what's in its way has passed. That this check finds all that a triangle would pass
through is only tested.

Nothing proves that a reduction ends, or makes any collapse at all. Nor is it proved that the cheapest
collapse goes first, or that `error_limit`, `paint_limit` or `no_safe_collapse` is the right one of the
three.

## What's checked at run time
- Each walk around a vertex that's to move finds only triangles with one corner there, and a seam's
  two sides lead to the same vertices. The proofs about uvs and about 80 degrees rest on these.
- Indexes inside the library are in range.

If one failed, C++ would get a `std::runtime_error`, and no model.

## What's only tested
- On generated shapes with random holes and flaws, slow and independent checks confirm the deviation
  both ways, that rims and seams stay in place with their texture, that flaws and junctions stay put,
  and that pieces, holes and islands stay as they were. Thin pieces with holes and notches are measured
  densely too.
- On generated flakes, and walls with chips on both sides, a slow and independent check confirms after
  each collapse that every piece faces as it did, and is on its own side of the others. Terraced walls,
  and blocks that share a terraced face, stay solid and apart.
- On generated thin walls, some of which already cross, a slow and independent count confirms that no
  collapse adds a crossing, and that none is refused needlessly. One that was refused is made in its
  turn once it's safe, and the reason for stopping is true.
- On generated shapes whose textures bulge, are mirrored, repeat, have one uv or are noise, a slow and
  independent measure confirms the paint shift after each collapse, and that a collapse is refused
  exactly when it would pass the paint limit. Trying every collapse confirms their order, and which
  limit is blamed. That search measures the paint afresh, so it also confirms that a collapse is tried
  again once a mirrored copy of its uv comes within the limit.
- Generated shapes that are taken apart as in STL, as in glTF or at random give exactly the result of
  the whole shape, if that has its vertices in the order of their first copies. With holes and flaws
  too, their models pass the slow checks of deviation, rims, seams, flaws, paint and crossings. Merging
  agrees with a slow, plain version of its rule, and generated objects that touch stay separate and closed.
- Each limit on angles, thinness, outlines and texture is tried from just inside and just outside.
- Other tests cover the costs and the order of collapses, flat areas going before carving even if
  they're made of slivers, seams with duplicated vertices staying closed, the choice between
  `error_limit` and `no_safe_collapse`, progress reports and the C++ header.
- At real size, every rim and seam is followed into the model, and the deviation, paint shift, flips
  and crossings are checked. That's on a bust of a million triangles, a hollow ball, canceled reductions,
  and a bust with ragged holes and 390 jagged islands, among others. On two busts, points between
  those that the library measures are checked too, in both directions.
- With no paint limit, a plaque and two busts give the models that they did before paint was measured.
- A loose bust gives exactly what merging it by hand does, and a million loose triangles take at most
  twice the time and memory of the whole bust. Without the option, a split bust gives a known model.
- A grid and a bust with dropouts take at most four times as long as clean ones.

No real scan has been tried.

## Where things are
| Place | What it has |
|-|-|
| reducer.stet | The interface, and the main loop |
| src/job.stet | One step of a reduction, which uses the other modules in src/ |
| src/scan_to_model.stet, src/model_to_scan.stet | The deviation, from the scan to the model and back |
| src/obstacles.stet, src/sweep.stet | What a collapse would cross, or pass on the way |
| src/joins.stet, src/copies.stet | Merging the copies of a vertex, before the reduction starts |
| src/rules.stet | The geometry that the claims are stated in |
| proofs/found/ | Proofs that took a long search, which `stet prove` keeps |
| tests/ | Shapes and independent checks for the tests |
| hosts/cpp/ | reducer.hpp, which is the header to include |
| hosts/scan_tool/ | The scanning tool |
| test/ | The C++ tests, and scripts that build and run them |
