// Compares meshes and results exactly.
#pragma once

#include <cstring>

#include "reducer.hpp"

template <class Item> bool same_bytes(const std::vector<Item> &a, const std::vector<Item> &b) {
  return a.size() == b.size() && (a.empty() || std::memcmp(a.data(), b.data(), a.size() * sizeof(Item)) == 0);
}

inline bool same(const reducer::Mesh &a, const reducer::Mesh &b) {
  return same_bytes(a.vertices, b.vertices) && same_bytes(a.uvs, b.uvs) &&
         same_bytes(a.triangles, b.triangles);
}

// It changes with the model, so a test that compares it notices any change in the order of collapses.
inline uint64_t fingerprint(const reducer::Reduction &result) {
  uint64_t hash = 0;
  const auto add = [&](uint32_t number) { hash = (hash ^ number) * 0x100000001B3; };
  for (const uint32_t source : result.source_triangles) add(source);
  for (const auto &triangle : result.mesh.triangles) {
    for (const uint32_t vertex : triangle.vertices.data) add(result.source_vertices[vertex]);
    for (const uint32_t uv : triangle.uvs.data) add(uv);
  }
  return hash;
}
