// Counts the triangles that cross, in its own way, quickly enough for scans of a real size.
#pragma once

#include <optional>

#include "audit.hpp"

namespace audit {

struct Stretch {
  double low = INFINITY, high = -INFINITY;
};

// Where a triangle starts and ends along the line in which another's plane cuts it in two.
inline std::optional<Stretch> stretch(const Corners &face, const Corners &cutter) {
  const Vector up = normal(cutter);
  const double depth = rounding * up.length(), on_plane = 1e-12 * up.length();
  double heights[3];
  for (int i = 0; i < 3; i++) heights[i] = (face[i] - cutter[0]).dot(up);
  const auto [lowest, highest] = std::minmax_element(heights, heights + 3);
  if (*lowest >= -depth || *highest <= depth) return std::nullopt;

  const Vector along = normal(face).cross(up);
  Stretch found;
  for (int i = 0; i < 3; i++) {
    for (int j = 0; j < 3; j++) {
      if (heights[i] <= on_plane || heights[j] > on_plane) continue;
      const double share = heights[j] >= -on_plane ? 1 : heights[i] / (heights[i] - heights[j]);
      const double place = (face[i] + (face[j] - face[i]) * share).dot(along) / along.length();
      found = {std::min(found.low, place), std::max(found.high, place)};
    }
  }
  return found;
}

// Their stretches overlap. The second is measured in the opposite direction.
inline bool cross(const Corners &first, const Corners &second) {
  const auto a = stretch(first, second), b = a ? stretch(second, first) : std::nullopt;
  return b && std::min(a->high, -b->low) - std::max(a->low, -b->high) > rounding;
}

// The number of pairs whose insides meet, and that don't lie in one plane. Space is cut into columns
// along x, and each is swept from left to right.
inline size_t crossing_count(const Mesh &mesh) {
  struct Box {
    Vector low, high;
    const reducer::Triangle *triangle;
  };

  const auto cell = [](double millimeters) { return int64_t(std::floor(millimeters / 4)); };
  const auto key = [](int64_t y, int64_t z) { return y * 100'003 + z; };
  std::unordered_map<int64_t, std::vector<Box>> columns;
  for (const auto &triangle : mesh.triangles) {
    const auto [a, b, c] = corners(mesh, triangle);
    const auto [left, right] = std::minmax({a.x, b.x, c.x});
    const auto [bottom, top] = std::minmax({a.y, b.y, c.y});
    const auto [back, front] = std::minmax({a.z, b.z, c.z});
    for (auto y = cell(bottom); y <= cell(top); y++) {
      for (auto z = cell(back); z <= cell(front); z++) {
        columns[key(y, z)].push_back({{left, bottom, back}, {right, top, front}, &triangle});
      }
    }
  }

  size_t count = 0;
  for (auto &[column, boxes] : columns) {
    std::sort(boxes.begin(), boxes.end(), [](auto &a, auto &b) { return a.low.x < b.low.x; });
    for (auto a = boxes.begin(); a != boxes.end(); a++) {
      for (auto b = a + 1; b != boxes.end() && b->low.x <= a->high.x; b++) {
        // A pair is counted in the column where their boxes start to overlap.
        const double y = std::max(a->low.y, b->low.y), z = std::max(a->low.z, b->low.z);
        if (y > std::min(a->high.y, b->high.y) || z > std::min(a->high.z, b->high.z)) continue;
        if (key(cell(y), cell(z)) != column) continue;
        count += cross(corners(mesh, *a->triangle), corners(mesh, *b->triangle));
      }
    }
  }
  return count;
}

}  // namespace audit
