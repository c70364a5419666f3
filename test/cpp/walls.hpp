// Thin walls, which stand in for beaten metal, vessels and drapery. They're in millimeters.
#pragma once

#include "meshes.hpp"

namespace walls {

using namespace meshes;

inline Mesh hollow_ball() { return together(ball(50), inside_out(ball(49.7, 30))); }

inline Mesh wavy_sheet(uint32_t cells, double height) {
  return sheet(cells, cells, [&](double across, double along) {
    const double x = 200 * across - 100, y = 200 * along - 100;
    return Vector{x, y, 10 * std::sin(x / 12 + std::sin(y / 30)) + height};
  });
}

inline Mesh wavy_sheets() { return together(wavy_sheet(300, 0), inside_out(wavy_sheet(293, -0.8))); }

// One sheet that goes two and a half times around the y axis, 0.3 farther out each time.
inline Mesh scroll() {
  return sheet(600, 60, [](double across, double along) {
    const double turns = 2.5 * across, radius = 30 + 0.3 * turns + 5 * std::sin(pi * along);
    return Vector{radius * std::cos(2 * pi * turns), 60 * along, radius * std::sin(2 * pi * turns)};
  });
}

inline Mesh level_sheet(double height) {
  return sheet(20, 20, [&](double across, double along) { return Vector{20 * across, 20 * along, height}; });
}

// A closed disc that's 100 across and up to 0.3 thick, with a hole that's 20 across.
inline Mesh disc(uint32_t around, uint32_t through) {
  Mesh mesh;
  const auto vertex = [&](uint32_t i, uint32_t j) { return j % through * around + i % around; };
  for (uint32_t j = 0; j < through; j++) {
    for (uint32_t i = 0; i < around; i++) {
      const double a = 2 * pi * i / around, b = 2 * pi * j / through, r = 30 + 20 * std::cos(b);
      mesh.vertices.push_back(rounded({r * std::cos(a), r * std::sin(a), 0.15 * std::sin(b)}));
      mesh.triangles.push_back({{{vertex(i, j), vertex(i + 1, j), vertex(i + 1, j + 1)}}, {}});
      mesh.triangles.push_back({{{vertex(i, j), vertex(i + 1, j + 1), vertex(i, j + 1)}}, {}});
    }
  }
  return mesh;
}

// It's closed, and as thick as the disc.
inline Mesh lobed_leaf() {
  return shaped_ball(6, [](Vector p) {
    const double s = 1 + 0.4 * std::cos(5 * std::atan2(p.y, p.x));
    return Vector{30 * s * p.x, 30 * s * p.y, 0.15 * p.z};
  });
}

}  // namespace walls
