// Tests that a scanner's failed readings, which make long spikes, add little time.
#include <thread>

#include "checked.hpp"
#include "meshes.hpp"

using audit::Vector;

// Reduces a scan to a target, and returns the time that took. It gives up after `most_seconds`.
static double time_to_reduce(const char *name, const Mesh &scan, uint64_t target, double most_seconds = INFINITY) {
  const Stopwatch stopwatch;
  const auto in_time = [&](const Progress &) { return stopwatch.seconds() <= most_seconds; };
  const Reduction result = unchecked(scan, {.target = target, .max_error = 1, .on_progress = in_time});
  const double seconds = stopwatch.seconds();
  std::printf("%s: %zu triangles to %zu in %.1f s\n", name, scan.triangles.size(), result.mesh.triangles.size(),
              seconds);
  EXPECT(result.stop == Stop::reached_target && seconds <= most_seconds);
  return seconds;
}

static Mesh depth_scan(uint32_t cells) {
  return meshes::sheet(cells, cells, [](double a, double b) {
    return Vector{200 * a - 100, 200 * b - 100, 500 + 10 * std::sin(20 * a) * std::sin(15 * b)};
  });
}

static void a_million_triangles_with_dropouts_take_at_most_four_times_as_long() {
  const uint64_t target = 100'000;  // About a tenth. The spikes alone keep over 80,000.
  Mesh scan = depth_scan(707);
  const double clean = time_to_reduce("clean grid", scan, target);
  for (uint32_t row = 5; row <= 707; row += 10) {
    for (uint32_t column = 5; column <= 707; column += 10) scan.vertices[row * 708 + column] = {0, 0, 0};
  }
  time_to_reduce("grid with dropouts", scan, target, 4 * clean);
}

// Moves one vertex in a hundred to one place. They may also be welded, as some tools would.
static Mesh with_dropouts(Mesh scan, Vector place, bool are_welded, std::mt19937 &random) {
  std::vector<bool> is_lost(scan.vertices.size());
  for (size_t vertex = 0; vertex < is_lost.size(); vertex++) is_lost[vertex] = random() % 100 == 0;

  scan.vertices.push_back(meshes::rounded(place));
  for (auto &triangle : scan.triangles) {
    for (uint32_t &vertex : triangle.vertices.data) {
      if (!is_lost[vertex]) continue;
      scan.vertices[vertex] = meshes::rounded(place);
      if (are_welded) vertex = is_lost.size();
    }
  }
  return scan;
}

// The bust has a texture, and the spikes pass through it to reach its far side.
static void dropouts_at_any_place_take_at_most_four_times_as_long(uint32_t seed) {
  const uint64_t target = 32'000;  // About a tenth of either scan.
  std::mt19937 random(seed);
  const auto drawn = [&] { return random() / 2147483648.0 - 1; };
  for (const Mesh &scan : {depth_scan(400), shapes::bust(400)}) {
    const double clean = time_to_reduce("clean scan", scan, target);
    const Vector place{400 * drawn(), 400 * drawn(), -200 + 100 * drawn()};
    time_to_reduce("drawn dropouts", with_dropouts(scan, place, seed % 2 == 0, random), target, 4 * clean);
  }
}

int main() {
  std::thread tests[] = {
      std::thread(a_million_triangles_with_dropouts_take_at_most_four_times_as_long),
      std::thread(dropouts_at_any_place_take_at_most_four_times_as_long, 1),
      std::thread(dropouts_at_any_place_take_at_most_four_times_as_long, 2),
  };
  for (auto &test : tests) test.join();
}
