import math
import ./optics { air, aluminum, film, silver, zinc_sulfide }
import ./rayleigh

fn green(
  period: F64,
  depth: F64,
  groove: Groove,
  take layers: List<Layer>,
  orders: Int,
) -> Problem {
  Problem {
    period,
    depth,
    groove,
    layers,
    wavelength: 532.0,
    is_magnetic_along_grooves: true,
    orders,
  }
}

fn reflected(problem: Problem, order: Int) -> F64 {
  problem.beams().first_where(ray => ray.is_reflected and ray.order == order)?.brightness
    else panic("no such beam")
}

fn expect_same(rays: [Ray], others: [Ray], tolerance: F64) {
  expect rays.map(ray => (ray.is_reflected, ray.order))
    == others.map(ray => (ray.is_reflected, ray.order))
  for at, ray in rays {
    expect ray.brightness.is_near(others[at].brightness, tolerance)
  }
}

test "deep metal sines have the beams that someone else's Chandezon solver gave" {
  expect reflected(green(1000.0, 180.0, :sine, [film, aluminum(30.0), air], 10), 0)
    .is_near(0.2105, 2e-4)
  expect reflected(green(820.0, 140.0, :sine, [film, silver(40.0), film], 10), 1)
    .is_near(0.1935, 2e-4)
}

test "a gentle sine, and any groove with no depth, has the beams of Rayleigh's method" {
  (groove, depth) = each((Groove.sine, 60.0), (:triangle(0.7), 0.0), (:square(0.4), 0.0))
  layers: List<Layer> = [film, silver(15.0), zinc_sulfide(50.0), air]
  is_magnetic_along_grooves = each(false, true)
  expect_same(
    Problem { ..green(800.0, depth, groove, layers, 8), is_magnetic_along_grooves }.beams(),
    rayleigh.Problem {
      period: 800.0,
      depth,
      skew: 0.0,
      layers,
      wavelength: 532.0,
      is_magnetic_along_grooves,
      orders: 8,
    }.beams(),
    1e-6,
  )
}

test "grooves with corners conserve energy" {
  problem = Problem {
    ..green(
      800.0,
      150.0,
      each(Groove.triangle(0.7), :square(0.4)),
      [film, zinc_sulfide(50.0), air],
      10,
    ),
    is_magnetic_along_grooves: each(false, true),
  }

  expect math.sum_of(problem.beams(), ray => ray.brightness).is_near(1.0, 1e-4)
}

test "more orders don't move the beams of a metal groove with corners" {
  set_time_limit(120s)
  problem =
    green(810.0, 144.0, each(Groove.triangle(0.8), :square(0.5)), [film, aluminum(40.0), air], 15)
  expect_same(problem.beams(), Problem { ..problem, orders: 20 }.beams(), 2e-4)
}
