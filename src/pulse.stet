// One short flash that holds every color that's asked for. Times are in steps, and frequencies are
// in radians per step.
import math { tau }

// A Gaussian is down to 1.5e-8 this many standard deviations out, where it can be cut off.
const deviations = 6.0

// `bandwidth` is the standard deviation of its spectrum.
pub type Pulse { pub readonly frequency: F64, bandwidth: F64 }

pub fn Pulse.new(frequencies: [F64]) -> Pulse {
  (some(lowest), some(highest)) = (frequencies.min(), frequencies.max()) else panic("no colors")
  frequency = (lowest + highest) / 2.0

  // Even a single color gets some width, since a narrow pulse is a long one.
  Pulse { frequency, bandwidth: max((highest - lowest) / 2.0, 0.2 * frequency) }
}

fn Pulse.peak_time(self) -> Int { whole((deviations / @bandwidth).ceil()) }

pub fn Pulse.duration(self) -> Int { 2 * @peak_time() }

// The wave is odd about its peak, so it leaves no static field behind.
pub fn Pulse.amplitude(self, step: Int) -> F64 {
  time = F64(step - @peak_time())
  (@frequency * time).sin() * (-0.5 * (@bandwidth * time).powi(2)).exp()
}

// Returns how many steps may pass between samples, before one color could be taken for another.
pub fn Pulse.sampling_interval(self) -> Int {
  highest_in_pulse = @frequency + deviations * @bandwidth
  highest_measured = @frequency + @bandwidth
  whole((tau / (highest_in_pulse + highest_measured)).floor())
}

fn whole(steps: F64) -> Int { steps.to_int() else panic("a pulse is finite") }
