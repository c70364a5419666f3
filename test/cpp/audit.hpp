// Measures meshes in its own way, quickly enough for scans of a real size.
#pragma once

#include <algorithm>
#include <array>
#include <cmath>
#include <unordered_map>

#include "expect.hpp"
#include "reducer.hpp"

namespace audit {

using reducer::Mesh;

// The checks work out the same distances in another way, so they differ by rounding.
constexpr double rounding = 1e-9;

struct Vector {
  double x, y, z;

  bool operator==(Vector v) const { return x == v.x && y == v.y && z == v.z; }
  Vector operator+(Vector v) const { return {x + v.x, y + v.y, z + v.z}; }
  Vector operator-(Vector v) const { return {x - v.x, y - v.y, z - v.z}; }
  Vector operator*(double s) const { return {x * s, y * s, z * s}; }
  double dot(Vector v) const { return x * v.x + y * v.y + z * v.z; }
  Vector cross(Vector v) const { return {y * v.z - z * v.y, z * v.x - x * v.z, x * v.y - y * v.x}; }
  double length() const { return std::sqrt(dot(*this)); }
};

using Corners = std::array<Vector, 3>;

inline Vector position(const Mesh &mesh, uint32_t vertex) {
  const auto &point = mesh.vertices.at(vertex);
  return {point.x, point.y, point.z};
}

inline Corners corners(const Mesh &mesh, const reducer::Triangle &triangle) {
  const auto &[a, b, c] = triangle.vertices.data;
  return {position(mesh, a), position(mesh, b), position(mesh, c)};
}

// They're all 0 in a mesh with no texture.
inline Corners uv_corners(const Mesh &mesh, const reducer::Triangle &triangle) {
  Corners found{};
  for (int i = 0; i < 3 && !mesh.uvs.empty(); i++) {
    const auto &uv = mesh.uvs.at(triangle.uvs.data[i]);
    found[i] = {uv.u, uv.v, 0};
  }
  return found;
}

inline Vector normal(const Corners &c) { return (c[1] - c[0]).cross(c[2] - c[0]); }

inline Vector middle(const Corners &c) { return (c[0] + c[1] + c[2]) * (1.0 / 3); }

inline double distance(Vector point, const Corners &c) {
  const Vector up = normal(c);
  bool is_above = up.length() > 0;
  double nearest = INFINITY;
  for (int i = 0; i < 3; i++) {
    const Vector edge = c[(i + 1) % 3] - c[i], offset = point - c[i];
    if (edge.cross(offset).dot(up) < 0) is_above = false;
    const double share = std::clamp(offset.dot(edge) / edge.dot(edge), 0.0, 1.0);
    nearest = std::min(nearest, (offset - edge * share).length());
  }
  return is_above ? std::abs((point - c[0]).dot(up)) / up.length() : nearest;
}

// Says whether a point is within `reach` of a mesh, from a grid of cubes that list their triangles.
class Neighborhood {
 public:
  Neighborhood(const Mesh &mesh, double reach) : mesh(mesh), reach(reach) {
    for (const auto &triangle : mesh.triangles) {
      const auto [a, b, c] = corners(mesh, triangle);
      const auto [left, right] = std::minmax({a.x, b.x, c.x});
      const auto [bottom, top] = std::minmax({a.y, b.y, c.y});
      const auto [back, front] = std::minmax({a.z, b.z, c.z});
      for (auto x = cell(left - reach); x <= cell(right + reach); x++) {
        for (auto y = cell(bottom - reach); y <= cell(top + reach); y++) {
          for (auto z = cell(back - reach); z <= cell(front + reach); z++) {
            cubes[key(x, y, z)].push_back(&triangle);
          }
        }
      }
    }
  }

  bool has(Vector point) {
    const auto is_clear = [&](double at, double a, double b, double c) {
      return at < std::min({a, b, c}) - reach || at > std::max({a, b, c}) + reach;
    };
    return any_near(point, [&](const auto &triangle) {
      const auto [a, b, c] = corners(mesh, triangle);
      return !is_clear(point.x, a.x, b.x, c.x) && !is_clear(point.y, a.y, b.y, c.y) &&
             !is_clear(point.z, a.z, b.z, c.z) && distance(point, {a, b, c}) <= reach;
    });
  }

  // Whether a triangle passes a test. It tries each that's within reach, and perhaps others.
  template <class Test> bool any_near(Vector point, Test passes) {
    if (last && passes(*last)) return true;
    for (const auto *triangle : cubes[key(cell(point.x), cell(point.y), cell(point.z))]) {
      last = triangle;
      if (passes(*triangle)) return true;
    }
    return false;
  }

 private:
  // Cubes that were much smaller than the reach would each list most of a fine mesh.
  int64_t cell(double millimeters) const { return int64_t(std::floor(millimeters / std::max(4.0, reach))); }
  static int64_t key(int64_t x, int64_t y, int64_t z) { return (x * 100'003 + y) * 100'003 + z; }

  const Mesh &mesh;
  const double reach;
  std::unordered_map<int64_t, std::vector<const reducer::Triangle *>> cubes;
  const reducer::Triangle *last = nullptr;  // The next point is usually near the same one.
};

// Whether the middle of each of a model's triangles and edges is within `reach` of its scan.
inline bool is_back_within(const Mesh &model, const Mesh &scan, double reach) {
  Neighborhood near(scan, reach + rounding);
  return std::all_of(model.triangles.begin(), model.triangles.end(), [&](const auto &triangle) {
    const auto [a, b, c] = corners(model, triangle);
    return near.has(middle({a, b, c})) && near.has((a + b) * 0.5) && near.has((b + c) * 0.5) &&
           near.has((c + a) * 0.5);
  });
}

// Whether each corner and middle of one mesh's triangles is within `reach` of another mesh.
inline bool is_within(const Mesh &from, const Mesh &to, double reach) {
  Neighborhood near(to, reach + rounding);
  return std::all_of(from.triangles.begin(), from.triangles.end(), [&](const auto &triangle) {
    const Corners c = corners(from, triangle);
    return near.has(c[0]) && near.has(c[1]) && near.has(c[2]) && near.has(middle(c));
  });
}

// The same for points that are spread over each triangle and its edges. With 6 steps, there are 28.
inline bool is_all_within(const Mesh &from, const Mesh &to, double reach, int steps = 6) {
  Neighborhood near(to, reach + rounding);
  for (const auto &triangle : from.triangles) {
    const auto [a, b, c] = corners(from, triangle);
    for (int i = 0; i <= steps; i++) {
      for (int j = 0; i + j <= steps; j++) {
        if (!near.has((a * i + b * j + c * (steps - i - j)) * (1.0 / steps))) return false;
      }
    }
  }
  return true;
}

// The part of a model that was made from some of its scan's triangles.
inline Mesh piece(const reducer::Reduction &result, size_t first, size_t count) {
  Mesh found{result.mesh.vertices, {}, {}};
  for (size_t i = 0; i < result.mesh.triangles.size(); i++) {
    const size_t source = result.source_triangles[i];
    if (first <= source && source < first + count) found.triangles.push_back(result.mesh.triangles[i]);
  }
  return found;
}

// It's positive for a closed piece that faces outward.
inline double volume(const Mesh &mesh) {
  double sum = 0;
  for (const auto &triangle : mesh.triangles) {
    const auto [a, b, c] = corners(mesh, triangle);
    sum += a.dot(b.cross(c)) / 6;
  }
  return sum;
}

// How many more of a mesh's triangles that are straight above a point face up than down. It's 1 inside
// a closed piece, or under a sheet.
inline int cover(const Mesh &mesh, Vector point) {
  int count = 0;
  for (const auto &triangle : mesh.triangles) {
    const Corners c = corners(mesh, triangle);
    const Vector up = normal(c);
    bool is_above = (c[0] - point).dot(up) * up.z > 0;
    for (int i = 0; i < 3; i++) is_above &= (c[(i + 1) % 3] - c[i]).cross(point - c[i]).z * up.z > 0;
    if (is_above) count += up.z > 0 ? 1 : -1;
  }
  return count;
}

inline size_t used_vertex_count(const Mesh &mesh) {
  std::vector<bool> is_used(mesh.vertices.size());
  for (const auto &triangle : mesh.triangles) {
    for (const uint32_t vertex : triangle.vertices.data) is_used.at(vertex) = true;
  }
  return std::count(is_used.begin(), is_used.end(), true);
}

// Vertices, less edges, plus triangles, which a new hole or a weld would change. It also expects
// that no edge has two triangles on the same side.
inline int64_t euler_number(const Mesh &mesh) {
  std::vector<std::pair<uint32_t, uint32_t>> edges;
  for (const auto &triangle : mesh.triangles) {
    for (int i = 0; i < 3; i++) {
      edges.emplace_back(triangle.vertices.data[i], triangle.vertices.data[(i + 1) % 3]);
    }
  }
  std::sort(edges.begin(), edges.end());
  EXPECT(std::adjacent_find(edges.begin(), edges.end()) == edges.end());

  for (auto &[from, to] : edges) {
    if (from > to) std::swap(from, to);
  }
  std::sort(edges.begin(), edges.end());
  const int64_t edge_count = std::unique(edges.begin(), edges.end()) - edges.begin();
  return int64_t(used_vertex_count(mesh)) - edge_count + int64_t(mesh.triangles.size());
}

}  // namespace audit
