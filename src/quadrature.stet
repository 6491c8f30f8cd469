// Integration and interpolation on the Gauss-Legendre points of the interval from 0 to 1.
import math { pi }

pub const point_count = 12

pub data Point { at: F64, weight: F64 }

// In rising order. A weighted sum over them integrates a polynomial of degree 23 exactly.
pub const points: List<Point> = List.filled_by(point_count, index => find_point(index))

// Finds a root of the Legendre polynomial by Newton's method.
fn find_point(index: Int) -> Point {
  var root = -(pi * (F64(index) + 0.75) / (F64(point_count) + 0.5)).cos()
  for _ in 0..8 {
    (value, slope) = legendre(root)
    root -= value / slope
  }

  slope = legendre(root).1
  Point { at: (root + 1.0) / 2.0, weight: 1.0 / ((1.0 - root * root) * slope * slope) }
}

// Returns the value and the slope at x of the Legendre polynomial of degree `point_count`.
fn legendre(x: F64) -> (F64, F64) {
  var previous = 1.0, value = x
  for degree in 2..=point_count {
    n = F64(degree)
    (previous, value) = (value, ((2.0 * n - 1.0) * x * value - (n - 1.0) * previous) / n)
  }

  (value, F64(point_count) * (x * value - previous) / (x * x - 1.0))
}

// Returns how much a function's value at `points[index]` counts when it's interpolated at `at`.
pub fn interpolation_weight(index: Int, at: F64) -> F64 {
  var above = 1.0, below = 1.0
  for other, point in points {
    if other == index { continue }
    above *= at - point.at
    below *= points[index].at - point.at
  }

  above / below
}

test "powers up to the 23rd are integrated exactly" {
  power = each(0..24)
  var total = 0.0
  for point in points { total += point.weight * point.at.powi(power) }
  expect total.is_near(1.0 / F64(power + 1), 1e-14)
}

test "powers up to the 11th are interpolated exactly" {
  power = each(0..12)
  at = each(0.0, 0.3, 1.0)
  var total = 0.0
  for index, point in points {
    total += interpolation_weight(index, at) * point.at.powi(power)
  }

  expect total.is_near(at.powi(power), 1e-13)
}
