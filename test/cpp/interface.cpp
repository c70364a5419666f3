// Tests of the built library, as C++ sees it.
#include <thread>

#include "compare.hpp"
#include "expect.hpp"
#include "formats.hpp"
#include "reducer.hpp"
#include "shapes.hpp"

using namespace reducer;

// The message of the Error that a call throws, or nothing if it returns.
template <class Error, class Call> std::string thrown_by(Call call) {
  try {
    call();
  } catch (const Error &error) {
    return error.what();
  }
  return "";
}

static void each_stop_comes_through() {
  const Mesh scan = shapes::bust(60);
  EXPECT(reduce(scan, 1000, INFINITY).stop == Stop::reached_target);
  EXPECT(reduce(scan, 1000, 0.1).stop == Stop::error_limit);
  EXPECT(reduce(scan, 1000, INFINITY, {}, 0, 0.1).stop == Stop::paint_limit);
  EXPECT(reduce(scan, 0, INFINITY).stop == Stop::no_safe_collapse);
  EXPECT(reduce(scan, 0, INFINITY, [](const Progress &) { return false; }).stop == Stop::canceled);
  EXPECT(reduce(scan, UINT64_MAX, 0).mesh.triangles.size() == scan.triangles.size());
  EXPECT(reduce(Mesh{}, 0, 0).mesh.triangles.empty());
  EXPECT(same(scan, shapes::bust(60)));
}

static void errors_become_exceptions() {
  Mesh scan = shapes::plaque(40);
  EXPECT(thrown_by<std::invalid_argument>([&] { reduce(scan, 10, NAN); }) ==
         "the error limit has to be 0 or more");
  for (const double bad : {-1.0, double(NAN)}) {
    EXPECT(thrown_by<std::invalid_argument>([&] { reduce(scan, 10, 1, {}, 0, bad); }) ==
           "the paint limit has to be 0 or more");
  }
  EXPECT(thrown_by<std::bad_alloc>([&] { reduce(scan, 10, 1, {}, 100'000); }) != "");

  const auto throws = [](const Progress &) -> bool { throw std::logic_error("window closed"); };
  EXPECT(thrown_by<std::logic_error>([&] { reduce(scan, 10, 1, throws); }) == "window closed");

  scan.triangles[5].vertices.data[1] = UINT32_MAX;
  EXPECT(thrown_by<std::invalid_argument>([&] { reduce(scan, 10, 1); }) ==
         "triangle 5 names a vertex that doesn't exist");
}

static void copies_are_merged_on_request() {
  Mesh scan{{{0, 0, 0}, {0, 0, 0}, {1, 0, 0}, {1, 1, 0}, {-0.0f, 0, 0}, {1, 1, 0}, {0, 1, 0}},
            {},
            {{{{1, 2, 3}}, {}}, {{{4, 5, 6}}, {}}}};
  const Mesh given = scan;
  const auto merged = [&] { return reduce(scan, 2, 0, {}, 0, INFINITY, true); };
  EXPECT(merged().source_vertices == std::vector<uint32_t>({1, 2, 3, 6}));
  EXPECT(reduce(scan, 2, 0).mesh.vertices.size() == 6);
  EXPECT(same(scan, given));

  scan.vertices[5].x = NAN;
  EXPECT(thrown_by<std::invalid_argument>(merged) == "vertex 5 isn't finite");
  scan = given;
  scan.triangles[1].vertices.data[2] = 7;
  EXPECT(thrown_by<std::invalid_argument>(merged) == "triangle 1 names a vertex that doesn't exist");
}

static void a_call_that_ran_out_of_memory_succeeds_with_more() {
  const Mesh scan = formats::loose(shapes::bust(60));
  EXPECT(scan.triangles.size() == 7140);
  const auto within = [&](size_t max_bytes) { return reduce(scan, 1000, INFINITY, {}, max_bytes, INFINITY, true); };
  EXPECT(thrown_by<std::bad_alloc>([&] { within(100'000); }) != "");

  const Reduction limited = within(100'000'000), unlimited = within(0);
  EXPECT(limited.mesh.triangles.size() == 999);
  EXPECT(same(limited.mesh, unlimited.mesh) && fingerprint(limited) == fingerprint(unlimited));
}

static void threads_share_a_scan_and_agree() {
  const Mesh scan = shapes::bust(100);
  std::vector<Reduction> results(4);
  std::vector<std::thread> threads;
  for (auto &result : results) threads.emplace_back([&] { result = reduce(scan, 2000, 5); });
  for (auto &thread : threads) thread.join();
  for (const auto &result : results) EXPECT(same(result.mesh, reduce(scan, 2000, 5).mesh));
}

int main() {
  each_stop_comes_through();
  errors_become_exceptions();
  copies_are_merged_on_request();
  a_call_that_ran_out_of_memory_succeeds_with_more();
  threads_share_a_scan_and_agree();
  std::puts("The C++ tests passed.");
}
