// Tests of merging copies, on scans as large as a museum's.
#include <sys/resource.h>
#include <sys/wait.h>
#include <unistd.h>

#include <thread>

#include "checked.hpp"
#include "compare.hpp"
#include "formats.hpp"
#include "meshes.hpp"
#include "walls.hpp"

// The edges that have just one triangle, going by the indexes of their vertices.
static std::vector<audit::Side> open_edges(const Mesh &mesh) {
  std::vector<audit::Side> found;
  for (const auto &[from, side] : audit::borders(mesh).sides) {
    if (side.is_rim) found.push_back(side);
  }
  return found;
}

static void a_loose_panel_becomes_two_triangles() {
  const Mesh scan = formats::loose(shapes::panel([](double x, double) { return x / 200; }));
  const Reduction result = checked("loose panel", scan, {.max_error = 0, .merge_copies = true});
  EXPECT(result.mesh.triangles.size() == 2 && result.mesh.vertices.size() == 4);
  EXPECT(result.deviation == 0 && result.stop == Stop::no_safe_collapse);

  const Mesh unmerged = reduce(scan, 0, 0).mesh;
  EXPECT(unmerged.triangles.size() == 20'000 && unmerged.vertices.size() == 60'000);
}

static void a_split_seam_is_thinned_out_and_stays_closed() {
  const Mesh scan = formats::split(shapes::seamed_panel());
  EXPECT(scan.vertices.size() == 10'302);
  EXPECT(unchecked(scan, {.max_error = 0, .max_paint_shift = 0.5}).mesh.triangles.size() == 260);

  const Reduction result = checked("split panel", scan, {.max_error = 0, .max_paint_shift = 0.5, .merge_copies = true});
  const Mesh &mesh = result.mesh;
  EXPECT(result.stop == Stop::paint_limit && mesh.triangles.size() <= 150);
  for (const audit::Side &side : open_edges(mesh)) {
    const audit::Vector middle = (audit::position(mesh, side.from) + audit::position(mesh, side.to)) * 0.5;
    EXPECT(middle.x == 0 || middle.x == 200 || middle.y == 0 || middle.y == 200);
  }
  for (const Triangle &triangle : mesh.triangles) {
    const bool is_beyond_seam = audit::middle(audit::corners(mesh, triangle)).x > 100;
    for (const uint32_t uv : triangle.uvs.data) EXPECT((mesh.uvs[uv].u >= 2) == is_beyond_seam);
  }
}

static void a_loose_bust_gives_what_merging_by_hand_does() {
  const Mesh scan = formats::loose(shapes::bust(500));
  EXPECT(scan.vertices.size() == 1'498'500);

  const Reduction result = checked("loose bust", scan, {.target = 10'000, .max_error = 1, .merge_copies = true});
  const Reduction by_hand = reduce(formats::merged_by_hand(scan), 10'000, 1);
  EXPECT(result.stop == Stop::reached_target && same(result.mesh, by_hand.mesh));
  EXPECT(result.source_vertices == by_hand.source_vertices);
  EXPECT(result.source_triangles == by_hand.source_triangles);
  EXPECT(result.deviation == by_hand.deviation && result.paint_shift == by_hand.paint_shift);
  EXPECT(fingerprint(result) == 0x1c029405a44b6095);
}

static void a_canceled_bust_is_still_merged() {
  const auto cancel = [](const Progress &) { return false; };
  const Mesh scan = formats::loose(shapes::bust(500));
  const Reduction result =
      unchecked(scan, {.target = 10'000, .max_error = 1, .merge_copies = true, .on_progress = cancel});
  EXPECT(result.stop == Stop::canceled && result.deviation == 0);
  EXPECT(result.mesh.triangles.size() == 499'500 && result.mesh.vertices.size() == 250'001);
  EXPECT(open_edges(result.mesh).size() == 500);
}

static void hundreds_of_split_islands_are_joined() {
  const Mesh whole = shapes::photographed_bust(500), scan = formats::split(whole);
  EXPECT(scan.vertices.size() == 270'285 && open_edges(whole).size() == 1248);

  const Reduction result =
      checked("split photographed bust", scan, {.target = 30'000, .max_error = 1, .merge_copies = true});
  EXPECT(result.stop == Stop::reached_target && open_edges(result.mesh).size() <= 1248);

  const Reduction unmerged = reduce(scan, 30'000, 1);
  EXPECT(unmerged.mesh.triangles.size() == 46'569 && fingerprint(unmerged) == 0x4efb7f0182bdf2dc);
}

static void a_loose_hollow_ball_is_closed_and_never_crosses() {
  const Mesh scan = formats::loose(walls::hollow_ball());
  const Reduction result = checked("loose hollow ball", scan, {.max_error = 0.5, .merge_copies = true});
  EXPECT(result.stop == Stop::error_limit && result.mesh.triangles.size() <= 2500);
  EXPECT(open_edges(result.mesh).empty() && audit::crossing_count(result.mesh) == 0);
}

static void cubes_that_touch_stay_separate_and_closed() {
  for (const audit::Vector corner : {audit::Vector{100, 100, 100}, {100, 100, 0}, {0, 0, 100}}) {
    const Mesh whole = meshes::together(meshes::cube({0, 0, 0}), meshes::cube(corner));
    for (const Mesh &scan : {whole, formats::loose(whole)}) {
      const Mesh model = unchecked(scan, {.max_error = 0.1, .merge_copies = true}).mesh;
      EXPECT(model.triangles.size() == 24 && model.vertices.size() == 16);
      EXPECT(audit::borders(model).island_count == 2 && open_edges(model).empty());
    }
  }
}

struct Cost {
  double seconds, memory;
};

// Makes and reduces a bust of a million triangles in a process of its own, so that its memory can be
// measured.
class LargeBust {
 public:
  explicit LargeBust(bool is_loose) {
    EXPECT(pipe(ends) == 0);
    child = fork();
    EXPECT(child >= 0);
    if (child > 0) return;

    const Stopwatch stopwatch;
    const Mesh scan = is_loose ? formats::loose(shapes::bust(708)) : shapes::bust(708);
    const Reduction result = unchecked(scan, {.target = 20'000, .max_error = 1, .merge_copies = is_loose});
    const double seconds = stopwatch.seconds();
    EXPECT(result.stop == Stop::reached_target && write(ends[1], &seconds, sizeof seconds) == sizeof seconds);
    std::exit(0);
  }

  Cost wait() const {
    int status;
    rusage usage;
    double seconds;
    EXPECT(wait4(child, &status, 0, &usage) == child && status == 0);
    EXPECT(read(ends[0], &seconds, sizeof seconds) == sizeof seconds);
    return {seconds, double(usage.ru_maxrss)};
  }

 private:
  pid_t child;
  int ends[2];  // Of a pipe, through which the child sends its time.
};

// The two run side by side, so that a busy machine slows them alike.
static void a_million_loose_triangles_cost_at_most_twice_as_much() {
  const LargeBust first(false), second(true);
  const Cost whole = first.wait(), loose = second.wait();
  std::printf("A million loose triangles took %.2f times the time, and %.2f times the memory\n",
              loose.seconds / whole.seconds, loose.memory / whole.memory);
  EXPECT(loose.seconds <= 2 * whole.seconds && loose.memory <= 2 * whole.memory);
}

int main() {
  a_million_loose_triangles_cost_at_most_twice_as_much();  // It forks, so it comes before any thread.

  std::thread tests[] = {
      std::thread(a_loose_panel_becomes_two_triangles),
      std::thread(a_split_seam_is_thinned_out_and_stays_closed),
      std::thread(a_loose_bust_gives_what_merging_by_hand_does),
      std::thread(a_canceled_bust_is_still_merged),
      std::thread(hundreds_of_split_islands_are_joined),
      std::thread(a_loose_hollow_ball_is_closed_and_never_crosses),
      std::thread(cubes_that_touch_stay_separate_and_closed),
  };
  for (auto &test : tests) test.join();
}
