// Reduces a scan of a real size, and checks the rules that always hold.
#pragma once

#include "audit.hpp"
#include "borders.hpp"
#include "crossings.hpp"
#include "expect.hpp"
#include "formats.hpp"
#include "paint.hpp"
#include "shapes.hpp"
#include "stopwatch.hpp"

using namespace reducer;

// Each triangle is within 80 degrees of its source, and its texture isn't mirrored or squashed flat.
inline void expect_no_flips(const Mesh &scan, const Reduction &result) {
  using namespace audit;
  for (size_t i = 0; i < result.mesh.triangles.size(); i++) {
    const Triangle &source = scan.triangles.at(result.source_triangles.at(i));
    const Triangle &triangle = result.mesh.triangles[i];
    const Vector before = normal(corners(scan, source)), after = normal(corners(result.mesh, triangle));
    EXPECT(before.dot(after) > std::cos(shapes::pi * 80 / 180) * before.length() * after.length());

    const double uv_before = normal(uv_corners(scan, source)).z;
    const double uv_after = normal(uv_corners(result.mesh, triangle)).z;
    EXPECT((uv_before > 0) == (uv_after > 0) && (uv_before < 0) == (uv_after < 0));
  }
}

// What a test asks for, with each part named, as in `{.target = 1000, .max_error = 0.5}`.
struct Goal {
  uint64_t target = 0;  // As light as it can get.
  double max_error = INFINITY;
  double max_paint_shift = INFINITY;
  bool merge_copies = false;
  OnProgress on_progress = {};
};

inline Reduction unchecked(const Mesh &scan, const Goal &goal) {
  return reduce(scan, goal.target, goal.max_error, goal.on_progress, 0, goal.max_paint_shift, goal.merge_copies);
}

// Reduces a scan, and checks what's true of any result.
inline Reduction checked(const char *name, const Mesh &given, const Goal &goal) {
  const Mesh scan = goal.merge_copies ? formats::merged_by_hand(given) : given;
  const Stopwatch stopwatch;
  const Reduction result = unchecked(given, goal);
  std::printf("%s: %zu triangles to %zu, straying %.3f mm and its paint %.3f, in %.1f s\n", name,
              scan.triangles.size(), result.mesh.triangles.size(), result.deviation, result.paint_shift,
              stopwatch.seconds());

  EXPECT((result.stop == Stop::reached_target) == (result.mesh.triangles.size() <= goal.target));
  EXPECT(result.deviation <= goal.max_error);
  EXPECT(audit::used_vertex_count(result.mesh) == result.mesh.vertices.size());
  EXPECT(audit::euler_number(result.mesh) == audit::euler_number(scan));
  EXPECT(audit::crossing_count(result.mesh) <= audit::crossing_count(scan));
  expect_no_flips(scan, result);
  const double border_gap = audit::expect_borders_kept(scan, result);

  // The estimate covers the whole scan and the whole model, and isn't far too high. It counts a seam
  // that has moved within the surface, which leaves each point as near as it was.
  EXPECT(audit::is_within(scan, result.mesh, result.deviation));
  EXPECT(audit::is_back_within(result.mesh, scan, result.deviation));
  EXPECT(std::abs(border_gap - result.deviation) <= audit::rounding ||
         !audit::is_within(scan, result.mesh, result.deviation / 2) ||
         !audit::is_all_within(result.mesh, scan, result.deviation / 2));

  EXPECT(result.paint_shift <= goal.max_paint_shift);
  EXPECT(std::isfinite(result.paint_shift));
  EXPECT(audit::paint_shift(scan, result, result.paint_shift) <= result.paint_shift + audit::rounding);
  return result;
}
