// Tests that carving, rims and seams are kept, on scans as large as a museum's.
#include <thread>

#include "checked.hpp"

static void a_bust_keeps_its_nose_and_chisel_marks() {
  const Mesh scan = shapes::bust(708);
  const Reduction result = checked("bust", scan, {.target = 20'000});
  EXPECT(result.stop == Stop::reached_target);

  // The nose stands out 24 mm and the marks are over 2 mm deep, and neither is lost or filled in.
  EXPECT(result.deviation < 0.6);
  EXPECT(audit::is_within(result.mesh, scan, 0.6));
}

static void a_plaque_spends_its_triangles_on_the_carving() {
  const Mesh lighter = checked("plaque", shapes::plaque(300), {.target = 3000, .max_error = 1}).mesh;

  // Two thirds of the scan is outside the ring, and flat.
  const auto outside = std::count_if(lighter.vertices.begin(), lighter.vertices.end(),
                                     [](Point p) { return std::hypot(p.x, p.y) > 67; });
  EXPECT(size_t(outside) * 10 < lighter.vertices.size());
}

static void a_rough_plaque_stops_at_the_limit_and_faces_forward() {
  Mesh scan = shapes::plaque(300);
  scan.uvs.clear();
  for (uint32_t i = 0; i < scan.vertices.size(); i++) scan.vertices[i].z += 0.6 * shapes::noise(i, 7);

  const Reduction result = checked("rough plaque", scan, {.max_error = 1.2});
  EXPECT(result.stop == Stop::error_limit);
  for (const auto &triangle : result.mesh.triangles) {
    EXPECT(audit::normal(audit::corners(result.mesh, triangle)).z > 0);
  }
}

static void a_base_of_slivers_is_reduced_like_any_flat_area() {
  const Mesh scan = shapes::turntable_base(30);
  EXPECT(checked("turntable base", scan, {.target = 500, .max_error = 0.1}).stop == Stop::reached_target);
}

static void hundreds_of_jagged_seams_are_kept() {
  const Mesh scan = shapes::photographed_bust(500);
  const audit::Borders before = audit::borders(scan);
  EXPECT(before.island_count > 300 && before.sides.size() > 40'000);
  EXPECT(checked("photographed bust", scan, {.target = 100'000, .max_error = 0.5}).stop == Stop::reached_target);

  // With nothing else to stop it, the seams are thinned out as far as they may be, and no further.
  const Reduction least = checked("photographed bust", scan, {.target = 0});
  EXPECT(least.stop == Stop::no_safe_collapse && least.mesh.triangles.size() < 25'000);
  EXPECT(audit::borders(least.mesh).sides.size() < before.sides.size() * 2 / 3);
}

static void a_canceled_bust_keeps_every_rule() {
  const auto until_a_tenth = [](const Progress &progress) { return progress.triangles > 18'000; };
  const Reduction result = checked("canceled bust", shapes::bust(300), {.on_progress = until_a_tenth});
  EXPECT(result.stop == Stop::canceled && result.mesh.triangles.size() > 15'000);
}

int main() {
  std::thread tests[] = {
      std::thread(a_bust_keeps_its_nose_and_chisel_marks),
      std::thread(a_plaque_spends_its_triangles_on_the_carving),
      std::thread(a_rough_plaque_stops_at_the_limit_and_faces_forward),
      std::thread(a_base_of_slivers_is_reduced_like_any_flat_area),
      std::thread(hundreds_of_jagged_seams_are_kept),
      std::thread(a_canceled_bust_keeps_every_rule),
  };
  for (auto &test : tests) test.join();
}
