// Plain shapes, and ways to change and combine meshes, from which the tests build their scans.
#pragma once

#include <random>
#include <utility>

#include "audit.hpp"
#include "shapes.hpp"

namespace meshes {

using audit::Vector;
using reducer::Mesh;
using shapes::pi;

inline reducer::Point rounded(Vector v) { return {float(v.x), float(v.y), float(v.z)}; }

inline Mesh together(Mesh first, const Mesh &second) {
  for (auto triangle : second.triangles) {
    for (uint32_t &vertex : triangle.vertices.data) vertex += first.vertices.size();
    for (uint32_t &uv : triangle.uvs.data) uv += first.uvs.size();
    first.triangles.push_back(triangle);
  }
  first.vertices.insert(first.vertices.end(), second.vertices.begin(), second.vertices.end());
  first.uvs.insert(first.uvs.end(), second.uvs.begin(), second.uvs.end());
  return first;
}

inline Mesh inside_out(Mesh mesh) {
  for (auto &triangle : mesh.triangles) std::swap(triangle.vertices.data[1], triangle.vertices.data[2]);
  return mesh;
}

// Drops the texture, and moves each coordinate by up to `reach` either way.
inline Mesh shaken(Mesh mesh, double reach) {
  std::mt19937 random;
  const auto noise = [&] { return reach * (random() / 2147483648.0 - 1); };
  mesh.uvs.clear();
  for (auto &p : mesh.vertices) p = rounded({p.x + noise(), p.y + noise(), p.z + noise()});
  return mesh;
}

// A grid with no texture. `place` is given how far across and along it a vertex is, from 0 to 1.
template <class Place> Mesh sheet(uint32_t columns, uint32_t rows, Place place) {
  Mesh mesh;
  for (uint32_t row = 0; row <= rows; row++) {
    for (uint32_t column = 0; column <= columns; column++) {
      mesh.vertices.push_back(rounded(place(double(column) / columns, double(row) / rows)));
    }
  }
  const auto vertex = [&](uint32_t column, uint32_t row) { return row * (columns + 1) + column; };
  shapes::add_island(mesh, columns, 0, rows, 0, 1, vertex);
  mesh.uvs.clear();
  return mesh;
}

// An octahedron whose triangles are split in four so many times. `place` is given each vertex on a
// sphere of radius 1.
template <class Place> Mesh shaped_ball(int splits, Place place) {
  std::vector<Vector> points{{1, 0, 0}, {0, 1, 0}, {-1, 0, 0}, {0, -1, 0}, {0, 0, 1}, {0, 0, -1}};
  std::vector<std::array<uint32_t, 3>> faces{{0, 1, 4}, {1, 2, 4}, {2, 3, 4}, {3, 0, 4},
                                             {1, 0, 5}, {2, 1, 5}, {3, 2, 5}, {0, 3, 5}};
  std::map<std::pair<uint32_t, uint32_t>, uint32_t> middles;
  const auto middle = [&](uint32_t a, uint32_t b) {
    const auto [entry, is_new] = middles.emplace(std::minmax(a, b), points.size());
    const Vector sum = points[a] + points[b];
    if (is_new) points.push_back(sum * (1 / sum.length()));
    return entry->second;
  };
  for (int split = 0; split < splits; split++) {
    for (const auto &[a, b, c] : std::exchange(faces, {})) {
      const uint32_t ab = middle(a, b), bc = middle(b, c), ca = middle(c, a);
      faces.insert(faces.end(), {{a, ab, ca}, {ab, b, bc}, {ca, bc, c}, {ab, bc, ca}});
    }
  }

  Mesh mesh;
  for (const Vector p : points) mesh.vertices.push_back(rounded(place(p)));
  for (const auto &[a, b, c] : faces) mesh.triangles.push_back({{{a, b, c}}, {}});
  return mesh;
}

// It has 32,768 triangles. It's turned about z, and then moved along x.
inline Mesh ball(double radius, double degrees = 0, double x = 0) {
  const double cosine = std::cos(degrees * pi / 180), sine = std::sin(degrees * pi / 180);
  return shaped_ball(6, [&](Vector p) {
    return Vector{p.x * cosine - p.y * sine, p.x * sine + p.y * cosine, p.z} * radius + Vector{x, 0, 0};
  });
}

// A closed block of n by n cells, between two heights that are given for each column and row.
template <class Bottom, class Top> Mesh block(uint32_t n, Bottom bottom, Top top) {
  Mesh mesh;
  for (uint32_t row = 0; row <= n; row++) {
    for (uint32_t column = 0; column <= n; column++) {
      mesh.vertices.push_back({float(column), float(row), float(bottom(column, row))});
      mesh.vertices.push_back({float(column), float(row), float(top(column, row))});
    }
  }

  const auto low = [&](uint32_t column, uint32_t row) { return 2 * (row * (n + 1) + column); };
  const auto add = [&](uint32_t a, uint32_t b, uint32_t c, uint32_t d) {
    mesh.triangles.insert(mesh.triangles.end(), {{{{a, b, c}}, {}}, {{{a, c, d}}, {}}});
  };
  const auto add_side = [&](uint32_t from, uint32_t to) { add(from, to, to + 1, from + 1); };
  for (uint32_t j = 0; j < n; j++) {
    for (uint32_t i = 0; i < n; i++) {
      add(low(i, j) + 1, low(i + 1, j) + 1, low(i + 1, j + 1) + 1, low(i, j + 1) + 1);
      add(low(i, j), low(i, j + 1), low(i + 1, j + 1), low(i + 1, j));
    }
    add_side(low(j, 0), low(j + 1, 0));
    add_side(low(n, j), low(n, j + 1));
    add_side(low(j + 1, n), low(j, n));
    add_side(low(0, j + 1), low(0, j));
  }
  return mesh;
}

// A closed cube with sides of 100, and 20 by 20 cells on each face.
inline Mesh cube(Vector corner) {
  Mesh mesh;
  for (int side = 0; side < 6; side++) {
    mesh = together(mesh, sheet(20, 20, [&](double across, double along) {
      const std::array place = side < 3 ? std::array{across, along, 1.0} : std::array{along, across, 0.0};
      return corner + Vector{place[side % 3], place[(side + 1) % 3], place[(side + 2) % 3]} * 100;
    }));
  }

  std::map<std::tuple<float, float, float>, uint32_t> firsts;
  for (auto &triangle : mesh.triangles) {
    for (uint32_t &vertex : triangle.vertices.data) {
      const auto [x, y, z] = mesh.vertices[vertex];
      vertex = firsts.emplace(std::tuple(x, y, z), vertex).first->second;
    }
  }
  return mesh;
}

}  // namespace meshes
