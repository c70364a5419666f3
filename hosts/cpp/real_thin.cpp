// Tests of thin pieces and small ones, on scans as large as a museum's.
#include <thread>

#include "checked.hpp"
#include "walls.hpp"

// Reduces a scan as far as a limit allows, and returns how many triangles are left.
static size_t count_within_three_limits(const char *name, const Mesh &scan, double max_error) {
  const Reduction result = checked(name, scan, 0, max_error);
  EXPECT(result.stop == Stop::error_limit);
  EXPECT(audit::is_all_within(result.mesh, scan, 3 * max_error, 48));
  return result.mesh.triangles.size();
}

static void a_disc_keeps_its_hole() {
  EXPECT(count_within_three_limits("coarse disc", walls::disc(12, 6), 0.1) < 144);
  EXPECT(count_within_three_limits("disc", walls::disc(256, 64), 0.5) <= 700);
}

static void a_leaf_grows_no_webs_between_its_lobes() {
  EXPECT(count_within_three_limits("lobed leaf", walls::lobed_leaf(), 0.05) <= 3000);
  EXPECT(count_within_three_limits("lobed leaf", walls::lobed_leaf(), 0.5) <= 3000);
}

int main() {
  std::thread tests[] = {
      std::thread(a_disc_keeps_its_hole),
      std::thread(a_leaf_grows_no_webs_between_its_lobes),
  };
  for (auto &test : tests) test.join();
}
