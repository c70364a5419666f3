// Tests of the paint shift and its limit, on scans as large as a museum's.
#include <thread>

#include "checked.hpp"
#include "compare.hpp"
#include "meshes.hpp"

static bool stops_for_paint(const Reduction &result, size_t most_triangles) {
  return result.stop == Stop::paint_limit && result.mesh.triangles.size() <= most_triangles;
}

static bool is_two_triangles(const Reduction &result) {
  return result.mesh.triangles.size() == 2 && result.deviation == 0 && result.stop == Stop::no_safe_collapse;
}

// Only some points count toward the limit, and this measures between them too. README.md gives the
// worst that these tests allow, which is 3.6 times a limit.
static bool is_paint_within(const Mesh &scan, const Reduction &result, double reach) {
  return audit::paint_shift(scan, result, reach, audit::all_over()) <= reach;
}

static void a_bulging_panel_keeps_the_triangles_that_its_paint_needs() {
  const Mesh scan = shapes::panel(shapes::bulging);
  const Reduction barely_limited = checked("bulging panel", scan, {.max_error = 0, .max_paint_shift = 11});
  for (const auto &result : {reduce(scan, 0, 0), barely_limited}) {
    EXPECT(is_two_triangles(result) && 9.99 < result.paint_shift && result.paint_shift < 10.1);
  }

  std::vector<Progress> reports;
  const auto record = [&](const Progress &progress) {
    EXPECT(reports.empty() ? progress.paint_shift == 0 : progress.paint_shift >= reports.back().paint_shift);
    reports.push_back(progress);
    return true;
  };
  const Reduction loose = checked("bulging panel", scan, {.max_error = 0, .max_paint_shift = 0.5});
  const Reduction tight =
      checked("bulging panel", scan, {.max_error = 0, .max_paint_shift = 0.1, .on_progress = record});
  EXPECT(stops_for_paint(loose, 150) && loose.deviation == 0);
  EXPECT(stops_for_paint(tight, 800) && tight.mesh.triangles.size() > loose.mesh.triangles.size());

  size_t reports_left = reports.size();
  const auto until_last = [&](const Progress &) { return --reports_left > 0; };
  const Reduction canceled =
      checked("canceled panel", scan, {.max_error = 0, .max_paint_shift = 0.1, .on_progress = until_last});
  EXPECT(canceled.stop == Stop::canceled && canceled.paint_shift == reports.back().paint_shift);
  EXPECT(canceled.mesh.triangles.size() == size_t(reports.back().triangles));
}

static void paint_that_never_moves_holds_nothing_back() {
  Mesh scan = shapes::panel([](double x, double) { return x / 200; });
  EXPECT(is_two_triangles(checked("even panel", scan, {.max_error = 0, .max_paint_shift = 0.001})));
  for (Uv &uv : scan.uvs) uv = {0.25, 0.25};
  EXPECT(is_two_triangles(checked("plain panel", scan, {.max_error = 0, .max_paint_shift = 0.001})));
  scan.uvs.clear();
  const Reduction bare = checked("bare panel", scan, {.max_error = 0, .max_paint_shift = 0.001});
  EXPECT(is_two_triangles(bare) && bare.paint_shift == 0);
}

static void each_island_keeps_its_own_paint() {
  const Goal goal{.max_error = 0, .max_paint_shift = 0.5};
  EXPECT(stops_for_paint(checked("seamed panel", shapes::seamed_panel(), goal), 200));

  const Mesh panel = shapes::panel(shapes::bulging);
  const Mesh stacked = meshes::together(panel, shapes::panel(shapes::bulging, 0.05f));
  EXPECT(stops_for_paint(checked("stacked panels", stacked, goal), 300));
}

static void a_mirrored_panel_loses_none_of_its_texture() {
  const Mesh scan = shapes::panel([](double x, double) { return std::abs(x / 200 - 0.3); });
  const Reduction free = reduce(scan, 0, 0);
  EXPECT(free.paint_shift == INFINITY && audit::paint_shift(scan, free, 100) == INFINITY);
  EXPECT(checked("mirrored panel", scan, {.max_error = 0, .max_paint_shift = 0.5}).mesh.triangles.size() <= 40);
}

static void a_plaque_says_which_limit_stopped_it() {
  const Mesh scan = shapes::plaque(300);
  const Reduction free = checked("plaque", scan, {.target = 3000, .max_error = 0.5});
  EXPECT(fingerprint(free) == 0x45f47013797b132b && 5 < free.paint_shift && free.paint_shift < 6);
  const Reduction held = checked("plaque", scan, {.target = 3000, .max_error = 0.5, .max_paint_shift = 0.5});
  const Reduction exact = checked("plaque", scan, {.target = 3000, .max_error = 0.01, .max_paint_shift = 0.5});
  EXPECT(held.stop == Stop::reached_target && exact.stop == Stop::error_limit);

  const Reduction fine = checked("plaque", scan, {.target = 3000, .max_error = 1, .max_paint_shift = 0.01});
  EXPECT(fine.stop == Stop::paint_limit && is_paint_within(scan, fine, 0.022));
  const Reduction light = checked("plaque", scan, {.max_paint_shift = 0.5});
  EXPECT(stops_for_paint(light, 1000) && is_paint_within(scan, light, 0.51));
}

static void a_bust_reaches_its_target_with_its_paint_in_place() {
  const Mesh scan = shapes::bust(500);
  const Reduction free = checked("bust", scan, {.target = 10'000, .max_error = 1});
  EXPECT(fingerprint(free) == 0xd8413552f6e37019 && 3.9 < free.paint_shift && free.paint_shift < 5);
  const Reduction held = checked("bust", scan, {.target = 10'000, .max_error = 1, .max_paint_shift = 0.5});
  EXPECT(held.stop == Stop::reached_target && is_paint_within(scan, held, 0.55));
}

static void a_tight_limit_stops_a_bust_early() {
  const Mesh scan = shapes::bust(500);
  EXPECT(audit::crossing_count(scan) == 0);  // So nothing may cross in any of its models.
  const Reduction result = checked("bust", scan, {.target = 10'000, .max_error = 1, .max_paint_shift = 0.1});
  EXPECT(stops_for_paint(result, 45'000) && is_paint_within(scan, result, 0.24));
}

static void jagged_seams_slip_without_losing_paint() {
  const Mesh scan = shapes::photographed_bust(500);
  const Reduction free = checked("photographed bust", scan, {.target = 50'000, .max_error = 1});
  EXPECT(fingerprint(free) == 0x50925d46bf602136 && free.paint_shift <= 2);
  const Reduction held = checked("photographed bust", scan, {.target = 50'000, .max_error = 1, .max_paint_shift = 0.3});
  EXPECT(held.stop == Stop::reached_target && is_paint_within(scan, held, 0.48));

  const Mesh coarse = shapes::photographed_bust(200);
  const Reduction fine = checked("photographed bust", coarse, {.max_error = 1, .max_paint_shift = 0.01});
  EXPECT(is_paint_within(coarse, fine, 0.036));
}

// Each uv is shown all over it. Trying every copy would take quadratic time.
static void a_texture_of_noise_is_searched_quickly() {
  const auto cpu_time = [](const Mesh &scan) {
    const Stopwatch stopwatch;
    EXPECT(std::isfinite(reduce(scan, 0, 1).paint_shift));
    return stopwatch.seconds();
  };

  Mesh scan = shapes::bust(200);
  const auto usual = cpu_time(scan);
  for (uint32_t i = 0; i < scan.uvs.size(); i++) {
    scan.uvs[i] = {float(0.5 + 1e-4 * shapes::noise(i, 1)), float(0.5 + 1e-4 * shapes::noise(i, 2))};
  }
  EXPECT(cpu_time(scan) < 10 * usual);
}

int main() {
  std::thread tests[] = {
      std::thread(a_bulging_panel_keeps_the_triangles_that_its_paint_needs),
      std::thread(paint_that_never_moves_holds_nothing_back),
      std::thread(each_island_keeps_its_own_paint),
      std::thread(a_mirrored_panel_loses_none_of_its_texture),
      std::thread(a_plaque_says_which_limit_stopped_it),
      std::thread(a_bust_reaches_its_target_with_its_paint_in_place),
      std::thread(a_tight_limit_stops_a_bust_early),
      std::thread(jagged_seams_slip_without_losing_paint),
  };
  for (auto &test : tests) test.join();

  a_texture_of_noise_is_searched_quickly();  // It's timed, which is steadier when it runs alone.
}
