// Tests of thin pieces and small ones, on scans as large as a museum's.
#include <thread>

#include "checked.hpp"
#include "walls.hpp"

using audit::Vector;

// Reduces a scan as far as a limit allows, and returns how many triangles are left.
static size_t count_within_three_limits(const char *name, const Mesh &scan, double max_error) {
  const Reduction result = checked(name, scan, 0, max_error);
  EXPECT(result.stop == Stop::error_limit);
  EXPECT(audit::is_all_within(result.mesh, scan, 3 * max_error, 48));
  return result.mesh.triangles.size();
}

static void a_disc_keeps_its_hole() {
  EXPECT(count_within_three_limits("coarse disc", walls::disc(12, 6), 0.1) < 144);
  EXPECT(count_within_three_limits("disc", walls::disc(256, 64), 0.5) <= 700);
}

static void a_leaf_grows_no_webs_between_its_lobes() {
  EXPECT(count_within_three_limits("lobed leaf", walls::lobed_leaf(), 0.05) <= 3000);
  EXPECT(count_within_three_limits("lobed leaf", walls::lobed_leaf(), 0.5) <= 3000);
}

// The middle of an edge is often over a lobe, or beside a narrow notch that the rest of it covers.
static void nor_does_one_with_narrow_notches() {
  std::mt19937 random;
  const auto drawn = [&](double low, double high) { return low + (high - low) * (random() / 4294967296.0); };
  for (int round = 0; round < 40; round++) {
    const double depth = drawn(0.2, 0.9), width = drawn(0.03, 0.3), phase = drawn(0, 6), thickness = drawn(0.05, 0.5);
    const Mesh scan = walls::shaped_ball(4, [&](Vector p) {
      const double aside = std::sin((1 + round % 5) * std::atan2(p.y, p.x) / 2 + phase);
      const double radius = 30 * (1 - depth * shapes::bump(aside, 0, width, 1));
      return Vector{radius * p.x, radius * p.y, thickness * p.z};
    });

    const Reduction result = reduce(scan, 0, drawn(0.02, 0.2));
    EXPECT(result.mesh.triangles.size() < scan.triangles.size() * 3 / 4);
    EXPECT(audit::is_all_within(result.mesh, scan, 2 * result.deviation, 24));
  }
}

static void a_flake_still_faces_outward() {
  Mesh flake = walls::shaped_ball(0, [](Vector p) { return p; });
  flake.vertices = {{10, 0, 0}, {0, 10, 2}, {-10, 0, -1}, {0, -10, -2}, {-2, 0, 1}, {-1, 0, 0}};
  EXPECT(audit::volume(checked("flake", flake, 4, 2).mesh) > 0);

  const Mesh curled = walls::shaped_ball(5, [](Vector p) { return Vector{10 * p.x, 10 * p.y, p.z + 2 * p.x * p.x}; });
  EXPECT(audit::volume(checked("curled leaf", curled, 0, 5).mesh) > 0);
}

static void so_do_a_hundred_beside_a_bust() {
  Mesh scan = shapes::bust(200);
  scan.uvs.clear();
  const size_t bust_size = scan.triangles.size(), flake_size = 128;
  for (int j = 0; j < 10; j++) {
    for (int i = 0; i < 10; i++) {
      scan = walls::together(scan, walls::shaped_ball(2, [&](Vector p) {
        const double z = 0.1 * p.z + 0.04 * i * p.x * p.x + 0.03 * j * p.x * p.y;
        return Vector{1.5 * p.x + 20 * i - 100, p.y + 20 * j + 100, z + 130};
      }));
    }
  }

  const Reduction result = checked("bust with flakes", scan, 8000, 1);
  EXPECT(result.stop == Stop::reached_target);
  for (size_t first = bust_size; first < scan.triangles.size(); first += flake_size) {
    EXPECT(audit::volume(audit::piece(result, first, flake_size)) > 0);
  }
}

// It has 32 triangles.
static Mesh chip(Vector middle) {
  return walls::shaped_ball(1, [&](Vector p) { return middle + p * 0.1; });
}

// Each triangle of the model that isn't the wall's has so much of the wall above it.
static void expect_cover(int cover, const Reduction &result, size_t wall_size) {
  const Mesh wall = audit::piece(result, 0, wall_size), rest = audit::piece(result, wall_size, UINT32_MAX);
  for (const auto &triangle : rest.triangles) {
    // A point that's off the middle is under no edge of a symmetric wall.
    const auto [a, b, c] = audit::corners(rest, triangle);
    EXPECT(audit::cover(wall, a * 0.21 + b * 0.32 + c * 0.47) == cover);
  }
}

static void a_bubble_stays_under_its_skin() {
  const Mesh skin = walls::ball(50), scan = walls::together(skin, walls::inside_out(chip({30, 10, 38.3})));
  const Reduction result = checked("ball with a bubble", scan, 1000, 1);
  EXPECT(result.stop == Stop::reached_target);
  expect_cover(1, result, skin.triangles.size());
  expect_cover(1, checked("ball with a bubble", scan, 0, INFINITY), skin.triangles.size());
}

static void chips_stay_above_an_open_dish() {
  const auto on_dish = [](double x, double y) { return Vector{x, y, (x * x + y * y) / 100}; };
  Mesh scan = walls::sheet(100, 100, [&](double a, double b) { return on_dish(100 * a - 50, 100 * b - 50); });
  const size_t dish_size = scan.triangles.size();
  for (int y = -40; y <= 40; y += 10) {
    for (int x = -40; x <= 40; x += 10) scan = walls::together(scan, chip(on_dish(x, y) + Vector{0, 0, 0.3}));
  }

  const Reduction result = checked("dish with chips", scan, 0, 1);
  EXPECT(result.mesh.triangles.size() <= 1500);
  expect_cover(0, result, dish_size);

  const auto until_light = [](const Progress &progress) { return progress.triangles > 1500; };
  const Reduction canceled = checked("canceled dish", scan, 0, INFINITY, until_light);
  EXPECT(canceled.stop == Stop::canceled);
  expect_cover(0, canceled, dish_size);
}

// Just behind each of a piece's triangles is a point that's inside it, and not inside the other.
static void expect_solid(const Mesh &piece, const Mesh &other) {
  for (const auto &triangle : piece.triangles) {
    const auto [a, b, c] = audit::corners(piece, triangle);
    const Vector up = audit::normal({a, b, c});
    const Vector behind = a * 0.2137 + b * 0.3291 + c * 0.4572 - up * (1e-7 / up.length());
    EXPECT(audit::cover(piece, behind) == 1 && audit::cover(other, behind) == 0);
  }
}

// On terraces, many triangles can come to lie flat on others, or touch them along an edge. Either
// could let one side through the other with no pair that crosses.
static void terraces_stay_solid_and_apart() {
  std::mt19937 random;
  for (int round = 0; round < 1000; round++) {
    const uint32_t n = 2 + random() % 8;
    std::array<double, 100> heights;
    for (double &height : heights) height = random() % 3 / 8.0;
    const auto terrace = [&](uint32_t column, uint32_t row) { return heights[row * 10 + column]; };

    const Mesh wall = walls::block(n, terrace, [&](auto i, auto j) { return terrace(i, j) + 0.125; });
    expect_solid(reduce(wall, 0, INFINITY).mesh, {});

    const Mesh plinth = walls::block(n, [](auto, auto) { return -2; }, terrace);
    const Mesh statue = walls::block(n, terrace, [](auto, auto) { return 2; });
    const Reduction result = reduce(walls::together(plinth, statue), 0, INFINITY);
    const size_t size = plinth.triangles.size();
    EXPECT(result.mesh.triangles.size() < size * 2);
    expect_solid(audit::piece(result, 0, size), audit::piece(result, size, size));
    expect_solid(audit::piece(result, size, size), audit::piece(result, 0, size));
  }
}

int main() {
  std::thread tests[] = {
      std::thread(a_disc_keeps_its_hole),
      std::thread(a_leaf_grows_no_webs_between_its_lobes),
      std::thread(nor_does_one_with_narrow_notches),
      std::thread(a_flake_still_faces_outward),
      std::thread(so_do_a_hundred_beside_a_bust),
      std::thread(a_bubble_stays_under_its_skin),
      std::thread(chips_stay_above_an_open_dish),
      std::thread(terraces_stay_solid_and_apart),
  };
  for (auto &test : tests) test.join();
}
