// The reducer for C++17: vectors in and out, any callable for progress, and exceptions for errors.
// The generated reducer.h describes each field.
#pragma once

#include <cmath>
#include <exception>
#include <functional>
#include <new>
#include <stdexcept>
#include <string>
#include <vector>

// Otherwise the C types are hidden, and GCC warns about each class that holds one.
#ifndef STET_HIDES_NOTHING
#define STET_HIDES_NOTHING
#endif
#include "reducer.h"

namespace reducer {

using Point = reducer_Point;
using Uv = reducer_Uv;
using Triangle = reducer_Triangle;
using Progress = reducer_Progress;

struct Mesh {
  std::vector<Point> vertices;
  std::vector<Uv> uvs;  // Empty if the mesh has no texture.
  std::vector<Triangle> triangles;
};

enum class Stop {
  reached_target = reducer_Stop_reached_target,
  error_limit = reducer_Stop_error_limit,
  no_safe_collapse = reducer_Stop_no_safe_collapse,
  canceled = reducer_Stop_canceled,
  paint_limit = reducer_Stop_paint_limit,
};

struct Reduction {
  Mesh mesh;
  std::vector<uint32_t> source_vertices;
  std::vector<uint32_t> source_triangles;
  Stop stop;
  double deviation;
  double paint_shift;
};

// Returns true to go on, or false to cancel.
using OnProgress = std::function<bool(const Progress &)>;

namespace detail {

// Owns all that the library allocates in one call, including its result.
struct Heap {
  reducer_Heap heap{};

  Heap() = default;
  Heap(const Heap &) = delete;
  ~Heap() { reducer_free_heap(&heap); }
};

inline void throw_if_stopped(reducer_TryStatus status) {
  if (status == reducer_OUT_OF_MEMORY) throw std::bad_alloc();
  if (status != reducer_RETURNED) throw std::runtime_error(reducer_stopped());
}

// Carries an exception around the library's frames, by canceling.
struct Callback {
  const OnProgress &on_progress;
  std::exception_ptr thrown;

  static reducer_Answer call(void *context, const Progress *progress) noexcept {
    auto &self = *static_cast<Callback *>(context);
    try {
      if (!self.on_progress || self.on_progress(*progress)) return reducer_Answer_proceed;
    } catch (...) {
      self.thrown = std::current_exception();
    }
    return reducer_Answer_cancel;
  }
};

// With a capacity of 0, the library reads a list in place and never changes it.
template <class List, class Item> List lend(const std::vector<Item> &items) {
  return {const_cast<Item *>(items.data()), items.size(), 0};
}

template <class List> auto to_vector(const List &list) {
  return std::vector(list.data, list.data + list.size);
}

}  // namespace detail

// With `merge_copies`, open edges with exactly the same positions are joined, as STL and glTF scans need.
//
// Throws std::invalid_argument if the input has no meaning, std::bad_alloc if the library runs out
// of memory or passes `max_bytes` (unless that's 0), and whatever `on_progress` throws.
inline Reduction reduce(const Mesh &scan, uint64_t target_triangles, double max_error,
                        const OnProgress &on_progress = {}, size_t max_bytes = 0,
                        double max_paint_shift = INFINITY, bool merge_copies = false) {
  using namespace detail;
  const reducer_Mesh lent{lend<reducer_PointList>(scan.vertices), lend<reducer_UvList>(scan.uvs),
                          lend<reducer_TriangleList>(scan.triangles)};
  const reducer_Goal goal{target_triangles, max_error, {true, max_paint_shift}, merge_copies};
  Callback callback{on_progress, nullptr};
  Heap memory;
  memory.heap.limit = max_bytes;

  reducer_ReductionOrBadInput result;
  const auto status =
      reducer_try_reduce(&memory.heap, &lent, &goal, Callback::call, &callback, &result);
  if (callback.thrown) std::rethrow_exception(callback.thrown);
  throw_if_stopped(status);

  if (result.kind == reducer_ReductionOrBadInput_failed) {
    reducer_Text message;
    throw_if_stopped(reducer_try_describe(&memory.heap, &result.failed, &message));
    throw std::invalid_argument(std::string(message.data, message.size));
  }

  const reducer_Model &model = result.ok.model;
  return {{to_vector(model.mesh.vertices), to_vector(model.mesh.uvs), to_vector(model.mesh.triangles)},
          to_vector(model.source_vertices),
          to_vector(model.source_triangles),
          static_cast<Stop>(result.ok.stop),
          result.ok.deviation,
          result.ok.paint_shift};
}

}  // namespace reducer
