// Complex numbers for the references, which share no code with the solver.

pub data Number { re: F64, im: F64 = 0.0 }

pub Number is vector

pub fn real(re: F64) -> Number { Number { re } }

pub fn Number.times(self, other: Number) -> Number {
  Number { re: @re * other.re - @im * other.im, im: @re * other.im + @im * other.re }
}

pub fn Number.over(self, other: Number) -> Number {
  self * other.conjugate() / other.size().powi(2)
}

pub fn Number.conjugate(self) -> Number { Number { re: @re, im: -@im } }

pub fn Number.size(self) -> F64 { @re.hypot(@im) }

// Returns the square root whose imaginary part isn't negative, and the positive one if both are
// real.
pub fn Number.root(self) -> Number {
  if @size() == 0.0 { return self }
  larger = ((@size() + @re.abs()) / 2.0).sqrt()
  smaller = @im / (2.0 * larger)
  root = if @re < 0.0 {
    Number { re: smaller, im: larger }
  } else {
    Number { re: larger, im: smaller }
  }

  if root.im < 0.0 { -root } else { root }
}

// Returns e to the power of i times the phase.
pub fn wave(phase: Number) -> Number {
  Number { re: phase.re.cos(), im: phase.re.sin() } * (-phase.im).exp()
}
