// Tests of how far a model really strays, between the points that the library measures.
#include <thread>

#include "checked.hpp"
#include "meshes.hpp"
#include "walls.hpp"

using audit::Vector;

// Only some points are measured. README.md says that no other was found over this many times as far off.
constexpr double readme_factor = 2.2;

static void expect_estimate_as_in_readme(const Mesh &scan, double max_error) {
  const Reduction result = checked("estimate", scan, {.max_error = max_error});
  EXPECT(audit::is_all_within(scan, result.mesh, readme_factor * result.deviation));
  EXPECT(audit::is_all_within(result.mesh, scan, readme_factor * result.deviation));
}

static void the_estimate_is_no_worse_than_the_readme_says() {
  expect_estimate_as_in_readme(shapes::bust(500), 0.05);
  expect_estimate_as_in_readme(shapes::photographed_bust(200), 0.01);
}

// Reduces a scan as far as a limit allows, and returns how many triangles are left.
static size_t count_within_three_limits(const char *name, const Mesh &scan, double max_error) {
  const Reduction result = checked(name, scan, {.max_error = max_error});
  EXPECT(result.stop == Stop::error_limit);
  EXPECT(audit::is_all_within(result.mesh, scan, 3 * max_error, 48));
  return result.mesh.triangles.size();
}

static void a_disc_keeps_its_hole() {
  EXPECT(count_within_three_limits("coarse disc", walls::disc(12, 6), 0.1) < 144);
  EXPECT(count_within_three_limits("disc", walls::disc(256, 64), 0.5) <= 700);
}

static void a_leaf_grows_no_webs_between_its_lobes() {
  EXPECT(count_within_three_limits("lobed leaf", walls::lobed_leaf(), 0.05) <= 3000);
  EXPECT(count_within_three_limits("lobed leaf", walls::lobed_leaf(), 0.5) <= 3000);
}

// The middle of an edge is often over a lobe, or beside a narrow notch that the rest of it covers.
static void a_leaf_grows_no_webs_over_narrow_notches() {
  std::mt19937 random;
  const auto drawn = [&](double low, double high) { return low + (high - low) * (random() / 4294967296.0); };
  for (int round = 0; round < 40; round++) {
    const double depth = drawn(0.2, 0.9), width = drawn(0.03, 0.3), phase = drawn(0, 6), thickness = drawn(0.05, 0.5);
    const Mesh scan = meshes::shaped_ball(4, [&](Vector p) {
      const double aside = std::sin((1 + round % 5) * std::atan2(p.y, p.x) / 2 + phase);
      const double radius = 30 * (1 - depth * shapes::bump(aside, 0, width, 1));
      return Vector{radius * p.x, radius * p.y, thickness * p.z};
    });

    const Reduction result = reduce(scan, 0, drawn(0.02, 0.2));
    EXPECT(result.mesh.triangles.size() < scan.triangles.size() * 3 / 4);
    EXPECT(audit::is_all_within(result.mesh, scan, 2 * result.deviation, 24));
  }
}

int main() {
  std::thread tests[] = {
      std::thread(the_estimate_is_no_worse_than_the_readme_says),
      std::thread(a_disc_keeps_its_hole),
      std::thread(a_leaf_grows_no_webs_between_its_lobes),
      std::thread(a_leaf_grows_no_webs_over_narrow_notches),
  };
  for (auto &test : tests) test.join();
}
