// Takes meshes apart as file formats do, and merges them again as a technician would by hand.
#pragma once

#include <map>
#include <tuple>

#include "reducer.hpp"

namespace formats {

using reducer::Mesh;

// Each triangle in turn gets three new vertices, as in STL. Their uvs are new too.
inline Mesh loose(const Mesh &whole) {
  Mesh mesh{{}, {}, whole.triangles};
  for (auto &triangle : mesh.triangles) {
    for (int i = 0; i < 3; i++) {
      mesh.vertices.push_back(whole.vertices[triangle.vertices.data[i]]);
      if (!whole.uvs.empty()) mesh.uvs.push_back(whole.uvs[triangle.uvs.data[i]]);
      triangle.vertices.data[i] = triangle.uvs.data[i] = mesh.vertices.size() - 1;
    }
  }
  return mesh;
}

// Each vertex gets a copy for each of its different uvs, as in glTF.
inline Mesh split(const Mesh &whole) {
  Mesh mesh{{}, {}, whole.triangles};
  std::map<std::tuple<uint32_t, float, float>, uint32_t> copies;
  for (auto &triangle : mesh.triangles) {
    for (int i = 0; i < 3; i++) {
      const uint32_t vertex = triangle.vertices.data[i];
      const reducer::Uv uv = whole.uvs[triangle.uvs.data[i]];
      const auto [copy, is_new] = copies.emplace(std::tuple(vertex, uv.u, uv.v), copies.size());
      triangle.vertices.data[i] = triangle.uvs.data[i] = copy->second;
      if (!is_new) continue;
      mesh.vertices.push_back(whole.vertices[vertex]);
      mesh.uvs.push_back(uv);
    }
  }
  return mesh;
}

// Changes each corner to name the first copy of its vertex. Every vertex has to be in a triangle.
inline Mesh merged_by_hand(Mesh mesh) {
  std::map<std::tuple<float, float, float>, uint32_t> firsts;
  std::vector<uint32_t> first_copies;
  for (const auto [x, y, z] : mesh.vertices) {
    first_copies.push_back(firsts.emplace(std::tuple(x, y, z), first_copies.size()).first->second);
  }
  for (auto &triangle : mesh.triangles) {
    for (uint32_t &vertex : triangle.vertices.data) vertex = first_copies[vertex];
  }
  return mesh;
}

}  // namespace formats
