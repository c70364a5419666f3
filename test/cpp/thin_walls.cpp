// Tests that no surface goes through itself or another, on scans as large as a museum's.
#include <thread>

#include "checked.hpp"
#include "meshes.hpp"
#include "walls.hpp"

using audit::Vector;

// Reduces a scan in which nothing crosses, so that nothing may in its model.
static Reduction uncrossed(const char *name, const Mesh &scan, const Goal &goal) {
  EXPECT(audit::crossing_count(scan) == 0);
  return checked(name, scan, goal);
}

static void thin_walls_get_light_without_crossing() {
  const Reduction ball = uncrossed("hollow ball", walls::hollow_ball(), {.max_error = 0.5});
  EXPECT(ball.stop == Stop::error_limit && ball.mesh.triangles.size() <= 4300);
  const Reduction sheets = uncrossed("wavy sheets", walls::wavy_sheets(), {.target = 1000, .max_error = 1});
  EXPECT(sheets.mesh.triangles.size() <= 2300);
  EXPECT(uncrossed("scroll", walls::scroll(), {.max_error = 0.5}).mesh.triangles.size() <= 3500);
}

static void thin_walls_never_cross_with_no_limit_or_when_canceled() {
  const Mesh scan = walls::hollow_ball();
  int report_count = 0;
  const auto count = [&](const Progress &) { return ++report_count > 0; };
  EXPECT(uncrossed("hollow ball", scan, {.on_progress = count}).stop == Stop::no_safe_collapse);

  const auto until_light = [](const Progress &progress) { return progress.triangles >= 3000; };
  EXPECT(uncrossed("canceled ball", scan, {.on_progress = until_light}).stop == Stop::canceled);
  const auto until_last = [&](const Progress &) { return --report_count > 0; };
  EXPECT(uncrossed("canceled ball", scan, {.on_progress = until_last}).stop == Stop::canceled);
}

static void being_close_holds_nothing_back() {
  const Mesh scan = meshes::together(walls::level_sheet(0), walls::level_sheet(0.05));
  const Reduction sheets = uncrossed("level sheets", scan, {.max_error = 0});
  EXPECT(sheets.mesh.triangles.size() == 4 && sheets.deviation == 0);
  EXPECT(sheets.stop == Stop::no_safe_collapse);
  EXPECT(uncrossed("bust", shapes::bust(500), {.target = 10'000, .max_error = 1}).stop == Stop::reached_target);
}

static void expect_reduced_despite(size_t crossings, const char *name, const Mesh &scan, uint64_t target) {
  const size_t before = audit::crossing_count(scan);
  EXPECT(0.95 * crossings < before && before < 1.05 * crossings);
  EXPECT(checked(name, scan, {.target = target}).stop == Stop::reached_target);
}

static void a_scan_that_crosses_itself_is_still_reduced() {
  expect_reduced_despite(700, "two balls", meshes::together(meshes::ball(50), meshes::ball(50, 30, 60)), 2000);
  expect_reduced_despite(11'000, "noisy bust", meshes::shaken(shapes::bust(500), 0.075), 10'000);
}

// The slab's triangles are soon large, and each then crosses hundreds of the bust's. Counting those
// again at each of the bust's collapses would take over five times as long.
static void a_slab_that_cuts_through_a_bust_adds_little_time() {
  const auto cpu_time = [](const Mesh &scan) {
    const Stopwatch stopwatch;
    EXPECT(reduce(scan, 2000, INFINITY).stop == Stop::reached_target);
    return stopwatch.seconds();
  };

  const Mesh bust = meshes::shaken(shapes::bust(400), 0);
  const Mesh slab = meshes::sheet(100, 100, [](double across, double along) {
    return audit::Vector{400 * across - 200, 400 * along - 50, 3.3};
  });
  EXPECT(cpu_time(meshes::together(bust, slab)) < 3 * cpu_time(bust));
}

static void a_flake_still_faces_outward() {
  Mesh flake = meshes::shaped_ball(0, [](Vector p) { return p; });
  flake.vertices = {{10, 0, 0}, {0, 10, 2}, {-10, 0, -1}, {0, -10, -2}, {-2, 0, 1}, {-1, 0, 0}};
  EXPECT(audit::volume(checked("flake", flake, {.target = 4, .max_error = 2}).mesh) > 0);

  const Mesh curled = meshes::shaped_ball(5, [](Vector p) { return Vector{10 * p.x, 10 * p.y, p.z + 2 * p.x * p.x}; });
  EXPECT(audit::volume(checked("curled leaf", curled, {.max_error = 5}).mesh) > 0);
}

static void a_hundred_flakes_beside_a_bust_still_face_outward() {
  Mesh scan = shapes::bust(200);
  scan.uvs.clear();
  const size_t bust_size = scan.triangles.size(), flake_size = 128;
  for (int j = 0; j < 10; j++) {
    for (int i = 0; i < 10; i++) {
      scan = meshes::together(scan, meshes::shaped_ball(2, [&](Vector p) {
        const double z = 0.1 * p.z + 0.04 * i * p.x * p.x + 0.03 * j * p.x * p.y;
        return Vector{1.5 * p.x + 20 * i - 100, p.y + 20 * j + 100, z + 130};
      }));
    }
  }

  const Reduction result = checked("bust with flakes", scan, {.target = 8000, .max_error = 1});
  EXPECT(result.stop == Stop::reached_target);
  for (size_t first = bust_size; first < scan.triangles.size(); first += flake_size) {
    EXPECT(audit::volume(audit::piece(result, first, flake_size)) > 0);
  }
}

// It has 32 triangles.
static Mesh chip(Vector middle) {
  return meshes::shaped_ball(1, [&](Vector p) { return middle + p * 0.1; });
}

// Each triangle of the model that isn't the wall's has so much of the wall above it.
static void expect_cover(int cover, const Reduction &result, size_t wall_size) {
  const Mesh wall = audit::piece(result, 0, wall_size), rest = audit::piece(result, wall_size, UINT32_MAX);
  for (const auto &triangle : rest.triangles) {
    // A point that's off the middle is under no edge of a symmetric wall.
    const auto [a, b, c] = audit::corners(rest, triangle);
    EXPECT(audit::cover(wall, a * 0.21 + b * 0.32 + c * 0.47) == cover);
  }
}

static void a_bubble_stays_under_its_skin() {
  const Mesh skin = meshes::ball(50), scan = meshes::together(skin, meshes::inside_out(chip({30, 10, 38.3})));
  const Reduction result = checked("ball with a bubble", scan, {.target = 1000, .max_error = 1});
  EXPECT(result.stop == Stop::reached_target);
  expect_cover(1, result, skin.triangles.size());
  expect_cover(1, checked("ball with a bubble", scan, {.target = 0}), skin.triangles.size());
}

static void chips_stay_above_an_open_dish() {
  const auto on_dish = [](double x, double y) { return Vector{x, y, (x * x + y * y) / 100}; };
  Mesh scan = meshes::sheet(100, 100, [&](double a, double b) { return on_dish(100 * a - 50, 100 * b - 50); });
  const size_t dish_size = scan.triangles.size();
  for (int y = -40; y <= 40; y += 10) {
    for (int x = -40; x <= 40; x += 10) scan = meshes::together(scan, chip(on_dish(x, y) + Vector{0, 0, 0.3}));
  }

  const Reduction result = checked("dish with chips", scan, {.max_error = 1});
  EXPECT(result.mesh.triangles.size() <= 1500);
  expect_cover(0, result, dish_size);

  const auto until_light = [](const Progress &progress) { return progress.triangles > 1500; };
  const Reduction canceled = checked("canceled dish", scan, {.on_progress = until_light});
  EXPECT(canceled.stop == Stop::canceled);
  expect_cover(0, canceled, dish_size);
}

// Just behind each of a piece's triangles is a point that's inside it, and not inside the other.
static void expect_solid(const Mesh &piece, const Mesh &other) {
  for (const auto &triangle : piece.triangles) {
    const auto [a, b, c] = audit::corners(piece, triangle);
    const Vector up = audit::normal({a, b, c});
    const Vector behind = a * 0.2137 + b * 0.3291 + c * 0.4572 - up * (1e-7 / up.length());
    EXPECT(audit::cover(piece, behind) == 1 && audit::cover(other, behind) == 0);
  }
}

// On terraces, many triangles can come to lie flat on others, or touch them along an edge. Either
// could let one side through the other with no pair that crosses.
static void terraces_stay_solid_and_apart() {
  std::mt19937 random;
  for (int round = 0; round < 1000; round++) {
    const uint32_t n = 2 + random() % 8;
    std::array<double, 100> heights;
    for (double &height : heights) height = random() % 3 / 8.0;
    const auto terrace = [&](uint32_t column, uint32_t row) { return heights[row * 10 + column]; };

    const Mesh wall = meshes::block(n, terrace, [&](auto i, auto j) { return terrace(i, j) + 0.125; });
    expect_solid(reduce(wall, 0, INFINITY).mesh, {});

    const Mesh plinth = meshes::block(n, [](auto, auto) { return -2; }, terrace);
    const Mesh statue = meshes::block(n, terrace, [](auto, auto) { return 2; });
    const Reduction result = reduce(meshes::together(plinth, statue), 0, INFINITY);
    const size_t size = plinth.triangles.size();
    EXPECT(result.mesh.triangles.size() < size * 2);
    expect_solid(audit::piece(result, 0, size), audit::piece(result, size, size));
    expect_solid(audit::piece(result, size, size), audit::piece(result, 0, size));
  }
}

int main() {
  std::thread tests[] = {
      std::thread(thin_walls_get_light_without_crossing),
      std::thread(thin_walls_never_cross_with_no_limit_or_when_canceled),
      std::thread(being_close_holds_nothing_back),
      std::thread(a_scan_that_crosses_itself_is_still_reduced),
      std::thread(a_flake_still_faces_outward),
      std::thread(a_hundred_flakes_beside_a_bust_still_face_outward),
      std::thread(a_bubble_stays_under_its_skin),
      std::thread(chips_stay_above_an_open_dish),
      std::thread(terraces_stay_solid_and_apart),
  };
  for (auto &test : tests) test.join();

  a_slab_that_cuts_through_a_bust_adds_little_time();  // It's timed, which is steadier when it runs alone.
}
