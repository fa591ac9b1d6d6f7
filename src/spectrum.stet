// Running Fourier transforms, which pick one color out of many signals as they're sampled.
//
// A foil can ring for a long time, and a transform that stops dead leaks that ringing into every
// color. So signals are recorded in rounds, and each round gives an estimate in which they fade out
// smoothly. The next round goes on from the unfaded sums, so nothing is lost.
import math { pi }
import ./complex { Complex }

// `frequency` is in radians per step.
pub type Spectrum {
  pub readonly frequency: F64,
  unfaded: List<Complex>,
  pub readonly amplitudes: List<Complex>,
}

pub fn Spectrum.new(frequency: F64, signals: Size) -> Spectrum {
  silence = List.filled(signals, complex.zero)
  Spectrum { frequency, unfaded: silence, amplitudes: silence }
}

pub fn Spectrum.start_round(edit self) { @amplitudes.copy_from(@unfaded) }

// `progress` runs from 0 to 1 as the round fades out.
pub simd fn Spectrum.record(edit self, signals: [F64], step: Int, progress: F64) {
  require signals.size == @unfaded.size, signals.size == @amplitudes.size

  phase = complex.turn((@frequency * F64(step)).floor_mod(2.0 * pi))
  faded = phase * (0.5 + 0.5 * (pi * progress).cos())
  for at, signal in signals {
    @unfaded[at] += phase * signal
    @amplitudes[at] += faded * signal
  }
}
