// Takes meshes apart as file formats do, and merges them again as a technician would by hand.
#pragma once

#include <algorithm>
#include <map>
#include <numeric>
#include <tuple>

#include "reducer.hpp"

namespace formats {

using reducer::Mesh;

// Each triangle in turn gets three new vertices, as in STL. Their uvs are new too.
inline Mesh loose(const Mesh &whole) {
  Mesh mesh{{}, {}, whole.triangles};
  for (auto &triangle : mesh.triangles) {
    for (int i = 0; i < 3; i++) {
      mesh.vertices.push_back(whole.vertices[triangle.vertices.data[i]]);
      if (!whole.uvs.empty()) mesh.uvs.push_back(whole.uvs[triangle.uvs.data[i]]);
      triangle.vertices.data[i] = triangle.uvs.data[i] = mesh.vertices.size() - 1;
    }
  }
  return mesh;
}

// Each vertex gets a copy for each of its different uvs, as in glTF.
inline Mesh split(const Mesh &whole) {
  Mesh mesh{{}, {}, whole.triangles};
  std::map<std::tuple<uint32_t, float, float>, uint32_t> copies;
  for (auto &triangle : mesh.triangles) {
    for (int i = 0; i < 3; i++) {
      const uint32_t vertex = triangle.vertices.data[i];
      const reducer::Uv uv = whole.uvs[triangle.uvs.data[i]];
      const auto [copy, is_new] = copies.emplace(std::tuple(vertex, uv.u, uv.v), copies.size());
      triangle.vertices.data[i] = triangle.uvs.data[i] = copy->second;
      if (!is_new) continue;
      mesh.vertices.push_back(whole.vertices[vertex]);
      mesh.uvs.push_back(uv);
    }
  }
  return mesh;
}

// Joins the open edges that match, and has each corner name the first copy that it was merged with.
inline Mesh merged_by_hand(Mesh mesh) {
  using Edge = std::pair<uint32_t, uint32_t>;
  std::vector<Edge> edges, undirected;
  for (const auto &triangle : mesh.triangles) {
    for (int i = 0; i < 3; i++) {
      edges.emplace_back(triangle.vertices.data[i], triangle.vertices.data[(i + 1) % 3]);
      undirected.push_back(std::minmax(edges.back().first, edges.back().second));
    }
  }
  std::sort(undirected.begin(), undirected.end());

  using Position = std::tuple<float, float, float>;
  const auto position = [&](uint32_t vertex) {
    const auto [x, y, z] = mesh.vertices[vertex];
    return Position(x, y, z);
  };
  std::map<std::pair<Position, Position>, std::vector<Edge>> open;
  for (const auto &[from, to] : edges) {
    const auto [first, last] = std::equal_range(undirected.begin(), undirected.end(), Edge(std::minmax(from, to)));
    if (last - first == 1) open[{position(from), position(to)}].emplace_back(from, to);
  }

  std::vector<uint32_t> parents(mesh.vertices.size());
  std::iota(parents.begin(), parents.end(), 0);
  const auto root = [&](uint32_t at) {
    while (parents[at] != at) at = parents[at];
    return at;
  };
  for (const auto &[ends, along] : open) {
    const auto against = open.find({ends.second, ends.first});
    if (ends.first == ends.second || against == open.end() || against->second.size() != along.size()) continue;

    // The other ends are merged when the loop comes to the edges that run the other way.
    for (size_t i = 0; i < along.size(); i++) {
      const uint32_t a = root(along[i].first), b = root(against->second[i].second);
      parents[std::max(a, b)] = std::min(a, b);
    }
  }

  for (auto &triangle : mesh.triangles) {
    for (uint32_t &vertex : triangle.vertices.data) vertex = root(vertex);
  }
  return mesh;
}

}  // namespace formats
