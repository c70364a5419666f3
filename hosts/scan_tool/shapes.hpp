// Bumpy, seamed shapes that stand in for scans. They're in millimeters, with y up.
#pragma once

#include <algorithm>
#include <array>
#include <cmath>
#include <map>

#include "reducer.hpp"

namespace shapes {

using reducer::Mesh;
using reducer::Point;

constexpr double pi = 3.14159265358979323846;

inline double bump(double x, double y, double width, double height) {
  return std::exp(-x * x / (width * width) - y * y / (height * height));
}

// Goes smoothly from 0 to 1 as x goes from `low` to `high`.
inline double ramp(double low, double high, double x) {
  const double t = std::clamp((x - low) / (high - low), 0.0, 1.0);
  return t * t * (3 - 2 * t);
}

// A scanner's noise, from -1 to 1, which is the same in every run.
inline double noise(uint32_t column, uint32_t row) {
  uint32_t hash = column * 0x9E3779B1u ^ row * 0x85EBCA77u;
  hash = (hash ^ hash >> 15) * 0xC2B2AE3Du;
  return (hash ^ hash >> 13) / 2147483648.0 - 1;
}

// Adds the triangles of a grid's rows `first` to `last`, as a texture island of their own.
// `vertex` gives the index at a column and a row. Where a square's corners meet, it's a triangle.
template <class Vertex>
void add_island(Mesh &mesh, uint32_t columns, uint32_t first, uint32_t last, float bottom, float top,
                Vertex vertex) {
  const auto base = uint32_t(mesh.uvs.size());
  for (uint32_t row = first; row <= last; row++) {
    const bool is_pole = vertex(0, row) == vertex(1, row);
    for (uint32_t column = 0; column <= columns; column++) {
      mesh.uvs.push_back({is_pole ? 0.5f : float(column) / columns,
                          bottom + (top - bottom) * (row - first) / (last - first)});
    }
  }

  for (uint32_t row = first; row < last; row++) {
    for (uint32_t column = 0; column < columns; column++) {
      const uint32_t a = vertex(column, row), b = vertex(column + 1, row);
      const uint32_t c = vertex(column + 1, row + 1), d = vertex(column, row + 1);
      const uint32_t uv = base + (row - first) * (columns + 1) + column, above = uv + columns + 1;
      mesh.triangles.push_back({{{a, b, c}}, {{uv, uv + 1, above + 1}}});
      if (c != d) mesh.triangles.push_back({{{a, c, d}}, {{uv, above + 1, above}}});
    }
  }
}

// How far the face stands out from the head, at a distance across it and a height.
inline double face(double x, double y) {
  const double side = std::abs(x);
  const double nose = 24 * ramp(222, 180, y) * ramp(168, 178, y) * bump(x, 0, 9, 1);
  const double nostrils = 6 * bump(side - 12, y - 177, 6, 5);
  const double brows = 5 * bump(side - 27, y - 224, 22, 5);
  const double eyes = -9 * bump(side - 28, y - 210, 17, 10) + 6 * bump(side - 28, y - 209, 10, 4.5);
  const double lips = 6 * bump(x, y - 158, 18, 3.5) + 6 * bump(x, y - 149, 15, 4);
  const double chin = 10 * bump(x, y - 128, 22, 12);
  return nose + nostrils + brows + eyes + lips + chin;
}

// The bust's surface at an angle from its nose, and a share of the way up it.
inline Point bust_point(double angle, double up, double roughness) {
  // The last rows go over the crown in even steps.
  const double crown = std::max(0.0, (up - 0.65) / 0.35) * pi / 2;
  const double y = up < 0.65 ? up / 0.65 * 220 : 220 + 78 * std::sin(crown);
  const double shoulders = ramp(85, 20, y), head = ramp(95, 175, y);
  const double x = (42 + 100 * shoulders + 28 * head) * std::cos(crown) * std::sin(angle);
  const double z = (44 + 26 * shoulders + 36 * head) * std::cos(crown) * std::cos(angle);

  const double front = ramp(0.2, 0.6, std::cos(angle));
  const double hair = ramp(0, 8, y - 205 - 48 * std::cos(angle)) * ramp(0.05, 0.4, std::cos(crown));
  const double chisel = 2.5 * std::abs(std::sin(18 * angle + 1.5 * std::sin(y / 9)));
  const double scale = 1 + (hair * (3 + chisel) + roughness) / 75;
  return {float(x * scale), float(y), float(z * scale + front * face(x, y))};
}

// A head with a nose and chiseled hair, on shoulders that are open below. One seam runs up its back
// and one around its neck. It has about 2 n² triangles.
inline Mesh bust(uint32_t n) {
  Mesh mesh;
  for (uint32_t row = 0; row < n; row++) {
    for (uint32_t column = 0; column < n; column++) {
      const double angle = 2 * pi * column / n - pi;
      mesh.vertices.push_back(bust_point(angle, double(row) / n, 0.02 * noise(column, row)));
    }
  }
  mesh.vertices.push_back(bust_point(0, 1, 0));

  const auto vertex = [n](uint32_t column, uint32_t row) { return row * n + (row < n ? column % n : 0); };
  add_island(mesh, n, 0, n / 4, 0.0f, 0.24f, vertex);
  add_island(mesh, n, n / 4, n, 0.26f, 1.0f, vertex);
  return mesh;
}

// A flat slab with a wavy top rim and a rosette chiseled into it, which a seam runs through. It
// faces along z, and has 2 n² triangles.
inline Mesh plaque(uint32_t n) {
  Mesh mesh;
  for (uint32_t row = 0; row <= n; row++) {
    for (uint32_t column = 0; column <= n; column++) {
      const double x = 200.0 * column / n - 100, y = 200.0 * row / n - 100;
      const double radius = std::hypot(x, y), angle = std::atan2(y, x);
      const double petals = std::abs(std::sin(6 * angle)) * ramp(8, 30, radius) * ramp(55, 45, radius);
      const double ring = std::max(0.0, 1 - std::abs(radius - 62) / 3);
      const double wave = 6 * std::cos(x / 12) * ramp(70, 100, y);
      mesh.vertices.push_back({float(x), float(y + wave), float(-3 * petals - 2 * ring)});
    }
  }

  const auto vertex = [n](uint32_t column, uint32_t row) { return row * (n + 1) + column; };
  add_island(mesh, n, 0, n * 2 / 5, 0.0f, 0.39f, vertex);
  add_island(mesh, n, n * 2 / 5, n, 0.41f, 1.0f, vertex);
  return mesh;
}

// A flat square from 0 to 200 in x and y, in 100 by 100 cells. Its v is y / 200, and `u` gives the
// other coordinate from x and y.
template <class U> Mesh panel(U u, float z = 0) {
  Mesh mesh;
  add_island(mesh, 100, 0, 100, 0, 1, [](uint32_t column, uint32_t row) { return row * 101 + column; });
  mesh.uvs.clear();
  for (double y = 0; y <= 200; y += 2) {
    for (double x = 0; x <= 200; x += 2) {
      mesh.vertices.push_back({float(x), float(y), z});
      mesh.uvs.push_back({float(u(x, y)), float(y / 200)});
    }
  }
  return mesh;
}

inline double bulging(double x, double y) {
  return x / 200 + 0.05 * std::sin(pi * x / 200) * std::sin(pi * y / 200);
}

// The bulging panel with a seam along x = 100. The uvs beyond it are mirrored, and from 2 to 2.5 in u.
inline Mesh seamed_panel() {
  const Mesh plain = panel(bulging);
  Mesh mesh = plain;
  for (const reducer::Uv uv : plain.uvs) mesh.uvs.push_back({3 - uv.u, uv.v});
  for (auto &triangle : mesh.triangles) {
    if (mesh.vertices[triangle.vertices.data[0]].x < 100) continue;
    for (uint32_t &uv : triangle.uvs.data) uv += plain.uvs.size();
  }
  return mesh;
}

// A flat, round base as a turntable scans it, in 3,600 steps around each of its rings. Its triangles
// get thinner toward the hole in its middle.
inline Mesh turntable_base(uint32_t rings) {
  constexpr uint32_t steps = 3600;
  Mesh mesh;
  for (uint32_t ring = 0; ring <= rings; ring++) {
    for (uint32_t step = 0; step < steps; step++) {
      const double radius = 100 - 99.0 * ring / rings, angle = 2 * pi * step / steps;
      mesh.vertices.push_back({float(radius * std::sin(angle)), 0, float(radius * std::cos(angle))});
    }
  }

  const auto vertex = [](uint32_t step, uint32_t ring) { return ring * steps + step % steps; };
  add_island(mesh, steps, 0, rings, 0.0f, 1.0f, vertex);
  return mesh;
}

// A block of space with wavy sides, and the axis that it's seen along. 3 to 5 are 0 to 2 reversed.
using Patch = std::array<int, 4>;
constexpr double patch_size = 30;

// The patch of each triangle. It's seen as most of its block is, unless it would be nearly edge on.
inline std::vector<Patch> patches(const Mesh &mesh) {
  using Views = std::array<double, 6>;  // How large something looks along each axis.
  const auto best = [](const Views &v) { return int(std::max_element(v.begin(), v.end()) - v.begin()); };
  const auto cell = [](double at, double across) {
    return int(std::floor((at + 3 * std::sin(across / 5)) / patch_size));
  };

  std::vector<Patch> found;
  std::vector<Views> views;
  std::map<Patch, Views> block_views;
  for (const auto &triangle : mesh.triangles) {
    const auto &[i, j, k] = triangle.vertices.data;
    const Point a = mesh.vertices[i], b = mesh.vertices[j], c = mesh.vertices[k];
    const double x = (b.y - a.y) * (c.z - a.z) - (b.z - a.z) * (c.y - a.y);
    const double y = (b.z - a.z) * (c.x - a.x) - (b.x - a.x) * (c.z - a.z);
    const double z = (b.x - a.x) * (c.y - a.y) - (b.y - a.y) * (c.x - a.x);
    found.push_back({cell(a.x, a.y), cell(a.y, a.z), cell(a.z, a.x), 0});
    views.push_back({x, y, z, -x, -y, -z});
    Views &total = block_views[found.back()];
    for (int axis = 0; axis < 6; axis++) total[axis] += views.back()[axis];
  }

  for (size_t i = 0; i < found.size(); i++) {
    const int common = best(block_views[found[i]]), own = best(views[i]);
    found[i][3] = views[i][common] > views[i][own] / 10 ? common : own;
  }
  return found;
}

// Gives a mesh a new texture, in which each patch is seen along its axis in a square of its own.
inline void lay_out_patches(Mesh &mesh) {
  constexpr uint32_t squares_across = 24;
  constexpr double square_size = 40;  // In millimeters, which has room for the wavy sides.
  std::map<Patch, uint32_t> squares;
  std::map<std::pair<uint32_t, uint32_t>, uint32_t> uv_indexes;  // By square and vertex.
  mesh.uvs.clear();
  auto next_triangle = mesh.triangles.begin();
  for (const Patch &patch : patches(mesh)) {
    auto &triangle = *next_triangle++;
    const uint32_t square = squares.emplace(patch, squares.size()).first->second;
    for (int i = 0; i < 3; i++) {
      const uint32_t vertex = triangle.vertices.data[i];
      const auto [entry, is_new] = uv_indexes.emplace(std::pair(square, vertex), mesh.uvs.size());
      triangle.uvs.data[i] = entry->second;
      if (!is_new) continue;

      const Point point = mesh.vertices[vertex];
      const auto place = [&](int axis, uint32_t first) {
        const double within = std::array{point.x, point.y, point.z}[axis] - patch_size * patch[axis] + 5;
        return float((first + within / square_size) / squares_across);
      };
      mesh.uvs.push_back({place((patch[3] + 1) % 3, square % squares_across),
                          place((patch[3] + 2) % 3, square / squares_across)});
    }
  }
}

// The bust as photogrammetry would capture it. Its vertices are uneven, it has ragged holes that no
// camera saw, and its texture is in hundreds of islands with jagged seams, down to lone triangles.
inline Mesh photographed_bust(uint32_t n) {
  Mesh mesh = bust(n);
  for (uint32_t row = 1; row < n; row++) {
    for (uint32_t column = 0; column < n; column++) {
      const double angle = 2 * pi * (column + 0.2 * noise(column + n, row)) / n - pi;
      const double up = (row + 0.2 * noise(column, row + n)) / n;
      mesh.vertices[row * n + column] = bust_point(angle, up, 0.02 * noise(column, row));
    }
  }

  const auto is_unseen = [&](const reducer::Triangle &triangle) {
    const auto &[i, j, k] = triangle.vertices.data;
    const Point p = mesh.vertices[i];
    return std::sin(p.x / 11) * std::sin(p.y / 13) * std::sin(p.z / 9) + 0.01 * noise(j, k) > 0.9;
  };
  mesh.triangles.erase(std::remove_if(mesh.triangles.begin(), mesh.triangles.end(), is_unseen),
                       mesh.triangles.end());
  lay_out_patches(mesh);
  return mesh;
}

}  // namespace shapes
