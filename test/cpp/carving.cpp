// Tests of the built library on scans as large as a museum's.
#include <ctime>
#include <thread>

#include "audit.hpp"
#include "borders.hpp"
#include "checked.hpp"
#include "crossings.hpp"
#include "expect.hpp"
#include "shapes.hpp"
#include "walls.hpp"

using namespace reducer;

static void a_bust_keeps_its_nose_and_chisel_marks() {
  const Mesh scan = shapes::bust(708);
  const Reduction result = checked("bust", scan, 20'000, INFINITY);
  EXPECT(result.stop == Stop::reached_target);

  // The nose stands out 24 mm and the marks are over 2 mm deep, and neither is lost or filled in.
  EXPECT(result.deviation < 0.6);
  EXPECT(audit::is_within(result.mesh, scan, 0.6));
}

static void a_plaque_spends_its_triangles_on_the_carving() {
  const Mesh lighter = checked("plaque", shapes::plaque(300), 3000, 1).mesh;

  // Two thirds of the scan is outside the ring, and flat.
  const auto outside = std::count_if(lighter.vertices.begin(), lighter.vertices.end(),
                                     [](Point p) { return std::hypot(p.x, p.y) > 67; });
  EXPECT(size_t(outside) * 10 < lighter.vertices.size());
}

static void a_rough_plaque_stops_at_the_limit_and_faces_forward() {
  Mesh scan = shapes::plaque(300);
  scan.uvs.clear();
  for (uint32_t i = 0; i < scan.vertices.size(); i++) scan.vertices[i].z += 0.6 * shapes::noise(i, 7);

  const Reduction result = checked("rough plaque", scan, 0, 1.2);
  EXPECT(result.stop == Stop::error_limit);
  for (const auto &triangle : result.mesh.triangles) {
    EXPECT(audit::normal(audit::corners(result.mesh, triangle)).z > 0);
  }
}

static void a_base_of_slivers_is_reduced_like_any_flat_area() {
  EXPECT(checked("turntable base", shapes::turntable_base(30), 500, 0.1).stop == Stop::reached_target);
}

static void hundreds_of_jagged_seams_are_kept() {
  const Mesh scan = shapes::photographed_bust(500);
  const audit::Borders before = audit::borders(scan);
  EXPECT(before.island_count > 300 && before.sides.size() > 40'000);
  EXPECT(checked("photographed bust", scan, 100'000, 0.5).stop == Stop::reached_target);

  // With nothing else to stop it, the seams are thinned out as far as they may be, and no further.
  const Reduction least = checked("photographed bust", scan, 0, INFINITY);
  EXPECT(least.stop == Stop::no_safe_collapse && least.mesh.triangles.size() < 25'000);
  EXPECT(audit::borders(least.mesh).sides.size() < before.sides.size() * 2 / 3);
}

// Only some points are measured. README.md says how much farther off the others were found to be.
static void expect_estimate_within(double factor, const Mesh &scan, double max_error) {
  const Reduction result = checked("estimate", scan, 0, max_error);
  EXPECT(audit::is_all_within(scan, result.mesh, factor * result.deviation));
  EXPECT(audit::is_all_within(result.mesh, scan, factor * result.deviation));
}

static void the_estimate_is_no_worse_than_the_readme_says() {
  expect_estimate_within(2.5, shapes::bust(500), 0.05);
  expect_estimate_within(3.5, shapes::photographed_bust(200), 0.01);
}

static void a_canceled_bust_keeps_every_rule() {
  const auto until_a_tenth = [](const Progress &progress) { return progress.triangles > 18'000; };
  const Reduction result = checked("canceled bust", shapes::bust(300), 0, INFINITY, until_a_tenth);
  EXPECT(result.stop == Stop::canceled && result.mesh.triangles.size() > 15'000);
}

// Reduces a scan in which nothing crosses, so that nothing may in its model.
static Reduction uncrossed(const char *name, const Mesh &scan, uint64_t target, double max_error,
                           const OnProgress &on_progress = {}) {
  EXPECT(audit::crossing_count(scan) == 0);
  return checked(name, scan, target, max_error, on_progress);
}

static void thin_walls_get_light_without_crossing() {
  const Reduction ball = uncrossed("hollow ball", walls::hollow_ball(), 0, 0.5);
  EXPECT(ball.stop == Stop::error_limit && ball.mesh.triangles.size() <= 4300);
  EXPECT(uncrossed("wavy sheets", walls::wavy_sheets(), 1000, 1).mesh.triangles.size() <= 2300);
  EXPECT(uncrossed("scroll", walls::scroll(), 0, 0.5).mesh.triangles.size() <= 3500);
}

static void nor_do_they_cross_with_no_limit_or_when_canceled() {
  const Mesh scan = walls::hollow_ball();
  int report_count = 0;
  const auto count = [&](const Progress &) { return ++report_count > 0; };
  EXPECT(uncrossed("hollow ball", scan, 0, INFINITY, count).stop == Stop::no_safe_collapse);

  const auto until_light = [](const Progress &progress) { return progress.triangles >= 3000; };
  EXPECT(uncrossed("canceled ball", scan, 0, INFINITY, until_light).stop == Stop::canceled);
  const auto until_last = [&](const Progress &) { return --report_count > 0; };
  EXPECT(uncrossed("canceled ball", scan, 0, INFINITY, until_last).stop == Stop::canceled);
}

static void being_close_holds_nothing_back() {
  const Mesh scan = walls::together(walls::level_sheet(0), walls::level_sheet(0.05));
  const Reduction sheets = uncrossed("level sheets", scan, 0, 0);
  EXPECT(sheets.mesh.triangles.size() == 4 && sheets.deviation == 0);
  EXPECT(sheets.stop == Stop::no_safe_collapse);
  EXPECT(uncrossed("bust", shapes::bust(500), 10'000, 1).stop == Stop::reached_target);
}

static void expect_reduced_despite(size_t crossings, const char *name, const Mesh &scan, uint64_t target) {
  const size_t before = audit::crossing_count(scan);
  EXPECT(0.95 * crossings < before && before < 1.05 * crossings);
  EXPECT(checked(name, scan, target, INFINITY).stop == Stop::reached_target);
}

static void a_scan_that_crosses_itself_is_still_reduced() {
  expect_reduced_despite(700, "two balls", walls::together(walls::ball(50), walls::ball(50, 30, 60)), 2000);
  expect_reduced_despite(11'000, "noisy bust", walls::shaken(shapes::bust(500), 0.075), 10'000);
}

// The slab's triangles are soon large, and each then crosses hundreds of the bust's. Counting those
// again at each of the bust's collapses would take over five times as long.
static void a_slab_that_cuts_through_a_bust_adds_little_time() {
  const auto cpu_time = [](const Mesh &scan) {
    const std::clock_t start = std::clock();
    EXPECT(reduce(scan, 2000, INFINITY).stop == Stop::reached_target);
    return std::clock() - start;
  };

  const Mesh bust = walls::shaken(shapes::bust(400), 0);
  const Mesh slab = walls::sheet(100, 100, [](double across, double along) {
    return audit::Vector{400 * across - 200, 400 * along - 50, 3.3};
  });
  EXPECT(cpu_time(walls::together(bust, slab)) < 3 * cpu_time(bust));
}

int main() {
  std::thread tests[] = {
      std::thread(thin_walls_get_light_without_crossing),
      std::thread(nor_do_they_cross_with_no_limit_or_when_canceled),
      std::thread(being_close_holds_nothing_back),
      std::thread(a_scan_that_crosses_itself_is_still_reduced),
      std::thread(a_bust_keeps_its_nose_and_chisel_marks),
      std::thread(a_plaque_spends_its_triangles_on_the_carving),
      std::thread(a_rough_plaque_stops_at_the_limit_and_faces_forward),
      std::thread(a_base_of_slivers_is_reduced_like_any_flat_area),
      std::thread(hundreds_of_jagged_seams_are_kept),
      std::thread(the_estimate_is_no_worse_than_the_readme_says),
      std::thread(a_canceled_bust_keeps_every_rule),
  };
  for (auto &test : tests) test.join();

  a_slab_that_cuts_through_a_bust_adds_little_time();  // It's timed, so it runs alone.
}
