import ./pulse { Pulse }

fn transform(pulse: Pulse, frequency: F64, interval: Int) -> Complex {
  var spectrum = Spectrum(frequency, 1)
  for step in 0..pulse.duration() {
    if step % interval == 0 { spectrum.record([pulse.amplitude(step)], step, 0.0) }
  }

  spectrum.amplitudes[0] * F64(interval)
}

test "the pulse holds each color, and sparse samples measure it as well as all of them" {
  (lowest, highest) = each((0.03, 0.03), (0.025, 0.04), (0.01, 0.6))
  pulse = Pulse([highest, lowest])
  frequency = each(lowest, highest)
  exact = transform(pulse, frequency, 1)
  sparse = transform(pulse, frequency, pulse.sampling_interval())
  expect (sparse - exact).squared_magnitude() < 1e-12 * exact.squared_magnitude()
  expect exact.squared_magnitude() > 1e-3 * transform(pulse, pulse.frequency, 1).squared_magnitude()
  expect transform(pulse, 0.0, 1).squared_magnitude() < 1e-12
}

test "ringing in one color doesn't leak into another" {
  var spectrum = Spectrum(0.2, 1)
  for (start, end) in [(0, 500), (500, 2000)] {
    spectrum.start_round()
    for step in start..end {
      spectrum.record([(0.3 * F64(step)).sin()], step, F64(step - start) / F64(end - start))
    }
  }

  // This is the transform of a sine that goes on forever. Cutting it off could be wrong by 5.
  exact = Complex { re: F64(0.3).sin() / (2.0 * (F64(0.2).cos() - F64(0.3).cos())), im: 0.0 }
  expect (spectrum.amplitudes[0] - exact).squared_magnitude().sqrt() < 0.01
}
