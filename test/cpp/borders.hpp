// Follows each rim and seam of a scan into its model, quickly enough for scans of a real size.
#pragma once

#include <map>
#include <numeric>

#include "audit.hpp"

namespace audit {

// One triangle's side of an edge.
struct Side {
  uint32_t from, to, triangle;
  Vector from_uv, to_uv;
  bool is_rim = true;
};

struct Borders {
  std::multimap<uint32_t, Side> sides;  // Of each rim and seam, by the vertex that they go from.
  size_t island_count = 0;
  std::vector<uint32_t> islands;  // Each triangle's.
};

inline Borders borders(const Mesh &mesh) {
  std::vector<Side> sides;
  for (uint32_t index = 0; index < mesh.triangles.size(); index++) {
    const auto &vertices = mesh.triangles[index].vertices.data;
    const Corners uvs = uv_corners(mesh, mesh.triangles[index]);
    for (int i = 0; i < 3; i++) {
      sides.push_back({vertices[i], vertices[(i + 1) % 3], index, uvs[i], uvs[(i + 1) % 3]});
    }
  }
  const auto edge = [](const Side &side) { return std::minmax(side.from, side.to); };
  std::sort(sides.begin(), sides.end(), [&](auto &a, auto &b) { return edge(a) < edge(b); });

  // Each triangle starts as an island of its own, and plain edges join them.
  Borders found{{}, mesh.triangles.size(), {}};
  std::vector<uint32_t> parents(mesh.triangles.size());
  std::iota(parents.begin(), parents.end(), 0);
  const auto root = [&](uint32_t at) {
    while (parents[at] != at) at = parents[at] = parents[parents[at]];
    return at;
  };

  for (size_t i = 0; i < sides.size(); i++) {
    Side &side = sides[i];
    if (i + 1 < sides.size() && edge(sides[i + 1]) == edge(side)) {
      Side &twin = sides[++i];
      if (side.from_uv == twin.to_uv && side.to_uv == twin.from_uv) {
        const uint32_t a = root(side.triangle), b = root(twin.triangle);
        parents[std::max(a, b)] = std::min(a, b);
        found.island_count -= a != b;
        continue;
      }
      side.is_rim = twin.is_rim = false;
      found.sides.emplace(twin.from, twin);
    }
    found.sides.emplace(side.from, side);
  }
  for (uint32_t index = 0; index < mesh.triangles.size(); index++) found.islands.push_back(root(index));
  return found;
}

// The side that carries on from another, through a vertex where no borders meet or end.
inline const Side &following(const Borders &borders, const Side &side) {
  EXPECT(borders.sides.count(side.to) == (side.is_rim ? 1 : 2));
  auto next = borders.sides.lower_bound(side.to);
  if (next->second.to == side.from) ++next;
  return next->second;
}

// The vertices that a model keeps cut the scan's borders into runs. This expects each run to have
// become one edge, which is beside it and shows the same texture, and no other edge to be a border.
// It returns the farthest that a border has moved.
inline double expect_borders_kept(const Mesh &scan, const reducer::Reduction &result) {
  double area = 0;
  for (const auto &triangle : scan.triangles) area += normal(corners(scan, triangle)).length() / 2;
  const double reach = std::min(result.deviation, std::sqrt(area) / 1000) + rounding;

  const Borders before = borders(scan), after = borders(result.mesh);
  EXPECT(after.island_count == before.island_count);

  std::vector<bool> is_kept(scan.vertices.size());
  for (const uint32_t vertex : result.source_vertices) is_kept.at(vertex) = true;
  std::map<std::pair<uint32_t, uint32_t>, Side> unmatched;
  for (const auto &[from, side] : after.sides) {
    unmatched[{result.source_vertices.at(from), result.source_vertices.at(side.to)}] = side;
  }

  size_t followed = 0;
  double farthest = 0;
  for (const auto &[from, first] : before.sides) {
    if (!is_kept[from]) continue;
    std::vector<Side> run{first};
    while (!is_kept[run.back().to]) run.push_back(following(before, run.back()));
    followed += run.size();

    const auto match = unmatched.extract({from, run.back().to});
    EXPECT(!match.empty());
    const Side &now = match.mapped();
    EXPECT(now.from_uv == first.from_uv && now.to_uv == run.back().to_uv);

    const Vector start = position(scan, from), edge = position(scan, run.back().to) - start;
    for (const Side &was : run) {
      const Vector offset = position(scan, was.from) - start;
      const double share = std::clamp(offset.dot(edge) / edge.dot(edge), 0.0, 1.0);
      const Vector uv = now.from_uv + (now.to_uv - now.from_uv) * share;
      EXPECT(was.is_rim == now.is_rim);
      EXPECT((uv - was.from_uv).length() <= 1.0 / 2048 + rounding);
      farthest = std::max(farthest, (offset - edge * share).length());
    }
  }

  EXPECT(followed == before.sides.size());
  EXPECT(unmatched.empty());
  EXPECT(farthest <= reach);
  return farthest;
}

}  // namespace audit
