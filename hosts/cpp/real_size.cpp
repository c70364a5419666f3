// Tests of the built library on scans as large as a museum's.
#include <chrono>

#include "audit.hpp"
#include "expect.hpp"
#include "shapes.hpp"

using namespace reducer;

// Reduces a scan, and checks what's true of any result.
static Reduction checked(const char *name, const Mesh &scan, uint64_t target, double max_error) {
  const auto start = std::chrono::steady_clock::now();
  const Reduction result = reduce(scan, target, max_error);
  const std::chrono::duration<double> time = std::chrono::steady_clock::now() - start;
  std::printf("%s: %zu triangles to %zu, straying %.3f mm, in %.1f s\n", name, scan.triangles.size(),
              result.mesh.triangles.size(), result.deviation, time.count());

  EXPECT((result.stop == Stop::reached_target) == (result.mesh.triangles.size() <= target));
  EXPECT(result.deviation <= max_error);
  EXPECT(audit::euler_number(result.mesh) == audit::euler_number(scan));
  for (size_t i = 0; i < result.mesh.triangles.size(); i++) {
    const auto before = audit::corners(scan, scan.triangles.at(result.source_triangles.at(i)));
    const auto after = audit::corners(result.mesh, result.mesh.triangles[i]);
    EXPECT(audit::normal(before).dot(audit::normal(after)) > 0);
  }

  // The estimate covers the whole scan, and isn't far too high.
  EXPECT(audit::is_within(scan, result.mesh, result.deviation));
  EXPECT(!audit::is_within(scan, result.mesh, result.deviation / 2));
  return result;
}

static void a_bust_keeps_its_nose_and_chisel_marks() {
  const Mesh scan = shapes::bust(708);
  const Reduction result = checked("bust", scan, 20'000, INFINITY);
  EXPECT(result.stop == Stop::reached_target);

  // The nose stands out 24 mm and the marks are over 2 mm deep, and neither is lost or filled in.
  EXPECT(result.deviation < 0.6);
  EXPECT(audit::is_within(result.mesh, scan, 0.6));
}

static void a_plaque_spends_its_triangles_on_the_carving() {
  const Mesh lighter = checked("plaque", shapes::plaque(300), 3000, 1).mesh;

  // Two thirds of the scan is outside the ring, and flat.
  const auto outside = std::count_if(lighter.vertices.begin(), lighter.vertices.end(),
                                     [](Point p) { return std::hypot(p.x, p.y) > 67; });
  EXPECT(size_t(outside) * 10 < lighter.vertices.size());
}

static void a_rough_plaque_stops_at_the_limit_and_faces_forward() {
  Mesh scan = shapes::plaque(300);
  scan.uvs.clear();
  for (uint32_t i = 0; i < scan.vertices.size(); i++) scan.vertices[i].z += 0.6 * shapes::noise(i, 7);

  const Reduction result = checked("rough plaque", scan, 0, 1.2);
  EXPECT(result.stop == Stop::error_limit);
  for (const auto &triangle : result.mesh.triangles) {
    EXPECT(audit::normal(audit::corners(result.mesh, triangle)).z > 0);
  }
}

int main() {
  a_bust_keeps_its_nose_and_chisel_marks();
  a_plaque_spends_its_triangles_on_the_carving();
  a_rough_plaque_stops_at_the_limit_and_faces_forward();
}
