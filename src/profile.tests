import math { pi }

fn outline_of(text: Str) -> Outline { json.decode<Profile>(text).outline() }

test "the named profiles have their shapes" {
  x = F64(each(0..40)) / 40.0 + 0.0123
  expect Profile.sine.outline().height_at(x).is_near((pi * x).sin().powi(2), 7e-5)
  expect Profile.triangle.outline().height_at(x).is_near(1.0 - (2.0 * x - 1.0).abs(), 1e-12)
  expect Profile.sawtooth.outline().height_at(x).is_near(x, 1e-12)
  expect Profile.square.outline().height_at(x) == if 0.25 < x < 0.75 { 1.0 } else { 0.0 }
}

test "the last point joins the first one of the next period" {
  outline = outline_of(`{"points": [[0.2, 0], [0.7, 1]]}`)
  expect outline.height_at(0.95).is_near(0.5, 1e-12)
  expect outline.height_at(0.1).is_near(0.2, 1e-12)
}

test "points have to run forward and span the whole depth" {
  text = each(
    `{"points": []}`,
    `{"points": [[0.5, 0], [0.4, 1]]}`,
    `{"points": [[0, 0], [0.5, 0.9]]}`,
    `{"points": [[0, 0.1], [0.5, 1]]}`,
    `{"points": [[0, 0], [1.5, 1]]}`,
  )
  expect outline_of(text) fails json.Error { .. }
}

test "the steepest slope leaves out vertical walls" {
  expect Profile.sine.outline().steepest_slope().is_near(pi, 1e-3)
  expect Profile.triangle.outline().steepest_slope() == 2.0
  expect Profile.sawtooth.outline().steepest_slope() == 1.0
  expect Profile.square.outline().steepest_slope() == 0.0
}

test "the narrowest feature may be a ridge or a groove, and may cross the period's end" {
  (text, width) = each(
    (`"sine"`, "1.000000"),
    (`"sawtooth"`, "1.000000"),
    (`"square"`, "0.500000"),
    (`{"points": [[0.4, 0], [0.41, 1], [0.43, 0]]}`, "0.030000"),
    (`{"points": [[0.01, 0], [0.01, 1], [0.99, 1], [0.99, 0]]}`, "0.020000"),
    (`{"points": [[0, 0.5], [0.1, 1], [0.2, 0], [0.9, 0]]}`, "0.300000"),
    (`{"points": [[0.5, 0], [0.5, 1], [0.5, 0]]}`, "0.000000"),
  )
  expect outline_of(text).narrowest_feature().text() == width
}

test "any outline stays between 0 and 1" (others: List<(Fraction, Fraction)>, xs: [Fraction; 3]) {
  var points = others
  points.push((xs[0], 0))
  points.push((xs[1], 1))
  points.sort_by(point => point.0.units)
  outline = Profile.points(points).outline()
  expect 0.0 <= outline.height_at(F64(xs[2].units % whole) / F64(whole)) <= 1.0
  expect outline.steepest_slope().is_finite()
  expect outline.narrowest_feature() <= 1
}
