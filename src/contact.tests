import random
import /tests/crossings

fn drawn_face(corner: fn() -> Vec3<F64>) -> Face { [corner(), corner(), corner()] }

fn on_grid(edit rng: random.Rng, size: Int) -> Vec3<F64> {
  vec3(F64(rng.below(size)), F64(rng.below(size)), F64(rng.below(size)))
}

test "crossing agrees with the plain count, whichever triangle or corner comes first" (seed: u32) {
  // On a coarse grid, many pairs share a corner, touch, lie in one plane or have no area.
  var rng = random.new(seed)
  for _ in 0..200 {
    size = 2 + rng.below(6)
    first = drawn_face(() => on_grid(edit rng, size))
    second = drawn_face(() => on_grid(edit rng, size))
    expected = if crossings.cross(first, second) { Contact.deep } else { Contact.clear }
    expect between(first, second) == expected
    expect between([second[1], second[0], second[2]], first) == expected
  }
}

// A generated shape has many coordinates that are nearly 0, such as the sine of half a turn.
fn almost_on_grid(edit rng: random.Rng) -> Vec3<F64> {
  (on_grid(edit rng, 3) + on_grid(edit rng, 3) * 1e-15).to_f32().to_f64()
}

test "crossing doesn't depend on order, even where the arithmetic can hardly tell" (seed: u32) {
  var rng = random.new(seed)
  for _ in 0..200 {
    first = drawn_face(() => almost_on_grid(edit rng))
    second = drawn_face(() => almost_on_grid(edit rng))
    expect between([second[1], second[2], second[0]], first) == between(first, second)
  }
}

// A point that's at some height over a slope, as a scan would store it.
fn on_slope(x: F64, y: F64, height: F64) -> Vec3<F64> {
  vec3(100.0 + x, 70.0 + y, 50.0 + 0.3 * x + 0.7 * y + height).to_f32().to_f64()
}

fn anywhere_on_slope(edit rng: random.Rng, height: F64) -> Vec3<F64> {
  on_slope(rng.float(), rng.float(), height)
}

const slope: Face = [on_slope(-2.1, -2.2, 0.0), on_slope(9.3, -2.4, 0.0), on_slope(-2.5, 9.6, 0.0)]

test "triangles on one slope don't cross, however their corners were rounded" (seed: u32) {
  var rng = random.new(seed)
  for _ in 0..50 {
    face = drawn_face(() => anywhere_on_slope(edit rng, 0.0))
    expect between(face, slope) == :clear
    expect between(face, drawn_face(() => anywhere_on_slope(edit rng, 0.0))) == :clear
  }
}

test "triangles on one slope cross once one is tilted by ten roundings" {
  tilted = [on_slope(0.0, 0.0, 1e-4), on_slope(1.0, 0.0, -1e-4), on_slope(0.0, 1.0, 0.0)]
  expect between(tilted, slope) == :deep
}

test "a corner that only rounding has pushed through a slope makes a shallow crossing" {
  var rng = random.new(1), found = Set<Contact>()
  for _ in 0..50 {
    (left, right) = (anywhere_on_slope(edit rng, 1.0), anywhere_on_slope(edit rng, 1.0))
    found.add(between([left, right, anywhere_on_slope(edit rng, 0.0)], slope))
    expect between([left, right, anywhere_on_slope(edit rng, -1e-4)], slope) == :deep
  }

  expect found == Set.of([Contact.clear, :shallow])
}

test "a needle that's thinner than rounding isn't in the plane that it pierces" {
  needle = [on_slope(0.0, 0.0, 1.0), on_slope(1e-5, 0.0, 1.0), on_slope(0.0, 0.0, -1.0)]
  expect between(needle, slope) != :clear and between(slope, needle) != :clear
}
