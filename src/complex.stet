// The little complex arithmetic that a wave's amplitude and phase need.

pub data Complex { re: F64, im: F64 }

pub Complex is vector

pub const zero = Complex { re: 0.0, im: 0.0 }

// Returns e to the power of i times the angle.
pub fn turn(angle: F64) -> Complex { Complex { re: angle.cos(), im: angle.sin() } }

pub fn Complex.times(self, other: Complex) -> Complex {
  Complex { re: @re * other.re - @im * other.im, im: @re * other.im + @im * other.re }
}

pub fn Complex.squared_magnitude(self) -> F64 { @re * @re + @im * @im }
