# Sculpture Scan Reducer

This library makes a scanned sculpture light enough for an online gallery. A C++ program gives it a
mesh, a target number of triangles and an error limit. The library collapses edges, cheapest first, so
flat areas go before carving does, and open rims and texture seams stay. It returns the lighter model,
an estimate of how far that strays from the scan, how far its paint moved, and why it stopped.

## Try it
You need `stet`, `make` and a C++17 compiler. These two commands take under a minute together.

    make
    dist/scan_tool bust 500000 10000 1 dist/bust

The tool generates a bust of half a million triangles, and reduces it to 10,000 with an error limit of
1 mm. It saves before.obj and after.obj in dist/bust. Try a limit of `0.1` to see it stop early, or
run it with no arguments to see its options.

## Call it
Save this as example.cpp.

```cpp
#include <cstdio>

#include "reducer.hpp"
#include "shapes.hpp"

int main() {
  reducer::Mesh scan = shapes::bust(200);  // Or fill in your own vertices, uvs and triangles.

  auto on_progress = [](const reducer::Progress &progress) {
    std::printf("%lld triangles left\n", (long long)progress.triangles);
    return true;  // false cancels.
  };

  const double max_error = 0.5, max_paint_shift = 1;
  const size_t max_bytes = 0;      // No limit on memory. The last four arguments are optional.
  const bool merge_copies = true;  // For a scan from an STL or glTF file.
  auto result =
      reducer::reduce(scan, 5000, max_error, on_progress, max_bytes, max_paint_shift, merge_copies);

  if (result.stop == reducer::Stop::error_limit) std::puts("Fewer triangles would stray too far.");
  std::printf("%zu triangles, within about %.2f mm\n", result.mesh.triangles.size(), result.deviation);
  std::printf("The paint moved up to %.2f mm\n", result.paint_shift);
}
```

After `make`, build it and run it.

```sh
c++ -std=c++17 -Ihosts/cpp -Ihosts/scan_tool -Idist/c example.cpp \
  dist/reducer_rt.o dist/reducer_try.o dist/c/libreducer.a -pthread -o dist/example
dist/example
```

Each corner of a triangle has an index in `vertices` and one in `uvs`, as in an OBJ file. Leave `uvs`
empty if there's no texture. Distances are in the scan's units. The result's `source_vertices` and
`source_triangles` lead back to the scan, so you can carry over colors or normals. A number that isn't
finite, an index that's out of range or a negative limit throws `std::invalid_argument`.

| `result.stop` | Meaning |
|-|-|
| `reached_target` | The model has the target number of triangles, or fewer. |
| `error_limit` | Your error limit alone holds back some collapse. A looser one goes further. |
| `paint_limit` | Each safe collapse that's left would pass your paint limit, and perhaps your error limit too. |
| `no_safe_collapse` | Going on would damage a rim, a seam or the surface, or move a flaw. |
| `canceled` | Your callback returned false. The model is sound, and as light as it had got. |

A million triangles take about 12 s and 500 MB, and threads can each run their own reduction. Many long
triangles close together, or uvs that are only noise, can make it several times slower or worse.

## Before you rely on a model
**The deviation is an estimate, so the model can stray past your limit.** It's measured both ways, but
only at corners, middles and a few other points. The worst seen elsewhere is 2.2 times the estimate,
and no factor is guaranteed. To meet a tolerance, ask for a third of it, and measure the result.

**The error limit doesn't hold the paint in place.** The paint on the bust above moves 4 mm unless you
give a paint limit. A point's paint shift is its distance to the nearest point of the model that has
the same uv, in the same island of the texture. The shift is infinite if that uv has been lost, which
any finite limit prevents. Only the corners and middles of the scan's triangles are measured, and paint
between them has moved 3.6 times a tight limit.

**For an STL or glTF scan, turn `merge_copies` on.** Those formats repeat vertices, so otherwise an STL
scan isn't reduced, and a glTF scan keeps its seams at full detail. Two rims that match exactly then
become one surface. Objects that share an edge may be joined too, if their triangles are mixed together.

**A crack can open between pieces that meet without matching vertices.** Each rim may move by your
error limit, or by a thousandth of the square root of the scan's area if that's less. Stitch such
pieces first, since `merge_copies` has no tolerance.

**A target that's out of reach costs the carving, unless you give an error limit.** A bust with 390
jagged islands in its texture goes no lower than about 24,000 triangles.

**Flaws are left in place without a warning,** and the rest is reduced around them. Each spike from a
failed reading keeps about 16 triangles. A scan that crosses itself is reduced but not repaired, and
pieces that already cross can change sides there.

**A thin wall can lose its thickness.** Its sides never pass through each other, but they can touch.

NOTES.md has the finer rules.

## What's proved
These hold for every call that returns. Angles and distances are exact only to within rounding.
- Input is rejected exactly when a limit is negative or NaN, a coordinate isn't finite, an index is
  out of range, or there are over 2^30 vertices or triangles.
- The result says `reached_target` exactly when the model is that light. It says `canceled` exactly when
  the callback canceled, and no collapse is made after that.
- The deviation and the paint shift that it reports are within your limits. Without a texture the
  shift is 0. It only blames the paint limit if that's finite and there's a texture.
- Every index in the model is in range. Each vertex is exactly where one of the scan's was, and each
  corner has a uv that the scan gave to that vertex, or to a copy that was merged with it.
- Each triangle is the scan's own, or faces within 80 degrees of the one that it was made from.
- Only vertices at exactly the same position are merged, and merging keeps every triangle and uv.

A collapse moves one vertex onto a neighbor. These hold for every collapse.
- No triangle turns 60 degrees or more, or has its texture mirrored or flattened. None becomes a sliver
  on the surface unless it already was one.
- A flaw never moves, and nor does a vertex where rims or seams meet or end. Any other vertex on a rim
  or a seam only moves along it, and the new edge passes close to each vertex that it replaces.
- The two vertices have no neighbor in common, apart from in the triangles that vanish.
- If the old triangles crossed nothing nearby, nor do the new ones.

The proofs take as given the code that finds rims, seams, flaws, neighbors and nearby triangles, and
the formulas for area, distance and crossing. Those are only tested. The rules on uvs and on 80 degrees
also rest on checks that run on every call. If one failed, you would get a `std::runtime_error`.

## What's only tested
Slow, independent checks test the rest on generated shapes, from small ones with random holes and flaws
to a bust of a million triangles. **No real scan has been tried.** They check that:
- the measured points, and their paint, really are as close as the result says.
- whole rims and seams stay in place, and each side of a seam keeps its own texture.
- no hole opens, nothing is welded together, and objects that touch stay separate.
- nothing turns inside out or changes sides, and a scan that crosses itself gains no crossings.
- the right copies are merged, and the model is then the same as for a scan that came whole.
- a reduction ends, the cheapest collapse goes first, and the reason for stopping early is the right one.

## Working on it
`stet prove` checks the proofs, and `stet test --scripts` runs all of the tests. Each takes a few
minutes, as does `stet release reducer.stet --lib c -o dist/c`, which builds the library for shipping.

| Place | What it has |
|-|-|
| reducer.stet | The interface and the main loop |
| src/ | The modules, with their tests beside them. Start at job.stet, which makes one step. |
| tests/ | Shapes and independent checks, and in rules/, the tests of whole reductions |
| hosts/cpp/ | reducer.hpp, which is the header to include |
| hosts/scan_tool/ | The scanning tool and the shapes that it generates |
| test/ | The C++ tests, and the scripts that run them |
