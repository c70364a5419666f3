// A small scanning tool. It generates a shape, reduces it, and saves the models before and after.
#include <charconv>
#include <csignal>
#include <filesystem>
#include <fstream>
#include <iomanip>
#include <iostream>

#include "reducer.hpp"
#include "shapes.hpp"

namespace fs = std::filesystem;
using reducer::Mesh;
using reducer::Stop;

static const char usage[] =
    "usage: scan_tool bust|plaque TRIANGLES TARGET MAX_ERROR FOLDER [MAX_PAINT_SHIFT]\n"
    "Generates a shape of about TRIANGLES triangles, and reduces it to TARGET without straying more\n"
    "than MAX_ERROR millimeters, or moving its paint more than MAX_PAINT_SHIFT.\n"
    "Saves before.obj and after.obj in FOLDER. Ctrl-C stops early.\n";

template <class Number> static Number parse(const std::string &text) {
  Number number{};
  const auto [end, error] = std::from_chars(text.data(), text.data() + text.size(), number);
  if (error != std::errc() || end != text.data() + text.size()) {
    throw std::invalid_argument("'" + text + "' isn't a number that fits there");
  }
  return number;
}

static Mesh generate(const std::string &shape, uint32_t triangles) {
  if (triangles < 32) throw std::invalid_argument("a shape needs at least 32 triangles");
  const auto n = uint32_t(std::sqrt(triangles / 2.0));
  if (shape == "bust") return shapes::bust(n);
  if (shape == "plaque") return shapes::plaque(n);
  throw std::invalid_argument("there's no shape called '" + shape + "'");
}

template <class Write> static void save(const fs::path &path, Write write) {
  std::ofstream file(path, std::ios::binary);
  write(file);
  file.close();
  if (!file) throw std::runtime_error("can't write " + path.string());
}

static void write_obj(std::ostream &out, const Mesh &mesh) {
  out << std::setprecision(9) << "mtllib checks.mtl\nusemtl checks\n";
  for (const auto &p : mesh.vertices) out << "v " << p.x << ' ' << p.y << ' ' << p.z << '\n';
  for (const auto &uv : mesh.uvs) out << "vt " << uv.u << ' ' << uv.v << '\n';
  for (const auto &triangle : mesh.triangles) {
    out << 'f';
    for (int i = 0; i < 3; i++) {
      out << ' ' << triangle.vertices.data[i] + 1 << '/' << triangle.uvs.data[i] + 1;
    }
    out << '\n';
  }
}

// A checkered gray TGA image, on which a smeared seam would be easy to see.
static void write_checks(std::ostream &out) {
  const char header[18] = {0, 0, 3, 0, 0, 0, 0, 0, 0, 0, 0, 0, 0, 2, 0, 2, 8, 0};  // 512 by 512.
  out.write(header, sizeof header);
  for (int y = 0; y < 512; y++) {
    for (int x = 0; x < 512; x++) out.put(char((x / 16 + y / 16) % 2 ? 235 : 170));
  }
}

static const char *explain(Stop stop) {
  switch (stop) {
    case Stop::reached_target: return "Reached the target.";
    case Stop::error_limit: return "Stopped early: going on would pass the error limit.";
    case Stop::paint_limit: return "Stopped early: going on would pass the paint limit.";
    case Stop::no_safe_collapse: return "Stopped early: going on would damage a rim, a seam or the surface.";
    case Stop::canceled: return "Stopped early: canceled.";
  }
  throw std::logic_error("the library gave an unknown reason for stopping");
}

static volatile std::sig_atomic_t is_interrupted = 0;

static reducer::Reduction reduce_with_progress(const Mesh &scan, uint64_t target, double max_error,
                                               double max_paint_shift) {
  const auto previous_handler = std::signal(SIGINT, [](int) { is_interrupted = 1; });
  uint64_t tenths_shown = 0;
  const auto on_progress = [&](const reducer::Progress &progress) {
    // There's only a report when the scan is over the target.
    const uint64_t tenths = 10 * (scan.triangles.size() - progress.triangles) / (scan.triangles.size() - target);
    if (tenths > tenths_shown) {
      tenths_shown = tenths;
      std::cerr << tenths * 10 << "%: " << progress.triangles << " triangles left\n";
    }
    return !is_interrupted;
  };
  auto reduction = reducer::reduce(scan, target, max_error, on_progress, 0, max_paint_shift);
  std::signal(SIGINT, previous_handler);
  return reduction;
}

int main(int argc, char **argv) try {
  if (argc != 6 && argc != 7) {
    std::cerr << usage;
    return 2;
  }

  const auto target = parse<uint64_t>(argv[3]);
  const auto max_error = parse<double>(argv[4]);
  const double max_paint_shift = argc == 7 ? parse<double>(argv[6]) : INFINITY;
  const Mesh scan = generate(argv[1], parse<uint32_t>(argv[2]));
  const auto reduction = reduce_with_progress(scan, target, max_error, max_paint_shift);

  const fs::path folder = argv[5];
  fs::create_directories(folder);
  save(folder / "before.obj", [&](auto &out) { write_obj(out, scan); });
  save(folder / "after.obj", [&](auto &out) { write_obj(out, reduction.mesh); });
  save(folder / "checks.mtl", [](auto &out) { out << "newmtl checks\nKd 1 1 1\nmap_Kd checks.tga\n"; });
  save(folder / "checks.tga", write_checks);

  std::cout << scan.triangles.size() << " triangles became " << reduction.mesh.triangles.size()
            << ", which stray about " << std::setprecision(3) << reduction.deviation << " mm.\n"
            << "The paint shift is " << reduction.paint_shift << " mm.\n"
            << explain(reduction.stop) << '\n';
} catch (const std::exception &error) {
  std::cerr << "scan_tool: " << error.what() << '\n';
  return 1;
}
