// Measures how far paint has moved, in its own way, quickly enough for scans of a real size.
#pragma once

#include "audit.hpp"
#include "borders.hpp"

namespace audit {

// One of a model's triangles. Edge i goes from corner i to the next.
struct Painted {
  Corners positions, uvs;
  uint32_t island;
  bool is_border[3];
};

// How far a point is from where a triangle shows its uv. The triangle has to have some area in the
// texture, or just one uv.
inline double shift_on(const Painted &triangle, Vector point, Vector uv) {
  const Corners &at = triangle.positions, &uvs = triangle.uvs;
  const double area = normal(uvs).z;
  if (area == 0) {
    EXPECT(uvs[0] == uvs[1] && uvs[0] == uvs[2]);
    return (uv - uvs[0]).length() < 1e-15 ? distance(point, at) : INFINITY;
  }

  const double s = normal({uvs[0], uv, uvs[2]}).z / area, t = normal({uvs[0], uvs[1], uv}).z / area;
  if (std::min({s, t, 1 - s - t}) >= -1e-11) {
    return (at[0] + (at[1] - at[0]) * s + (at[2] - at[0]) * t - point).length();
  }

  double least = INFINITY;
  for (int i = 0; i < 3; i++) {
    const int j = (i + 1) % 3;
    if (!triangle.is_border[i] || normal({uvs[i], uvs[j], uv}).z / area > 0) continue;
    const Vector edge = uvs[j] - uvs[i];
    const double share = std::clamp((uv - uvs[i]).dot(edge) / edge.dot(edge), 0.0, 1.0);
    if ((uvs[i] + edge * share - uv).length() > 1.0 / 2048 + rounding) continue;
    least = std::min(least, (at[i] + (at[j] - at[i]) * share - point).length());
  }
  return least;
}

// Points of a triangle, each as the weights of its corners.
using Spread = std::vector<Vector>;

inline const Spread corners_and_middle{{1, 0, 0}, {0, 1, 0}, {0, 0, 1}, {1.0 / 3, 1.0 / 3, 1.0 / 3}};

// 28 points, on the edges too.
inline Spread all_over() {
  Spread spread;
  for (int i = 0; i <= 6; i++) {
    for (int j = 0; i + j <= 6; j++) spread.push_back({i / 6.0, j / 6.0, (6 - i - j) / 6.0});
  }
  return spread;
}

// The farthest that the paint has moved at some points of each of a scan's triangles. If that's over
// `reach`, it may return anything higher.
inline double paint_shift(const Mesh &scan, const reducer::Reduction &result, double reach,
                          const Spread &spread = corners_and_middle) {
  if (scan.uvs.empty()) return 0;

  const Mesh &mesh = result.mesh;
  const std::vector<uint32_t> islands = borders(scan).islands;
  std::vector<Painted> painted;
  for (const auto &triangle : mesh.triangles) {
    const uint32_t island = islands.at(result.source_triangles.at(painted.size()));
    painted.push_back({corners(mesh, triangle), uv_corners(mesh, triangle), island, {}});
  }
  for (const auto &[from, side] : borders(mesh).sides) {
    const auto &vertices = mesh.triangles[side.triangle].vertices.data;
    painted[side.triangle].is_border[std::find(vertices, vertices + 3, from) - vertices] = true;
  }

  Neighborhood near(mesh, reach + rounding);
  double farthest = 0;
  for (size_t index = 0; index < scan.triangles.size(); index++) {
    const Corners at = corners(scan, scan.triangles[index]), uvs = uv_corners(scan, scan.triangles[index]);
    for (const Vector weights : spread) {
      const auto mix = [&](const Corners &c) { return c[0] * weights.x + c[1] * weights.y + c[2] * weights.z; };
      double least = INFINITY;
      near.any_near(mix(at), [&](const reducer::Triangle &triangle) {
        const Painted &other = painted[&triangle - mesh.triangles.data()];
        if (other.island == islands[index]) least = std::min(least, shift_on(other, mix(at), mix(uvs)));
        return least <= farthest;
      });
      farthest = std::max(farthest, least);
    }
  }
  return farthest;
}

}  // namespace audit
