// What the references are given, and what they answer.
import ./number { Number, real }

// Lengths are in nanometers, and the energies are in electronvolts.
pub data Layer { index: F64, plasma: F64 = 0.0, damping: F64 = 0.0, thickness: F64 = 0.0 }

pub fn Layer.permittivity(self, wavelength: F64) -> Number {
  energy = 1239.841984 / wavelength
  real(@index * @index)
    - real(@plasma * @plasma) / Number { re: energy * energy, im: @damping * energy }
}

pub data Ray { is_reflected: Bool, order: Int, brightness: F64 }

pub const film = Layer { index: 1.5 }
pub const air = Layer { index: 1.0 }

pub fn aluminum(thickness: F64) -> Layer {
  Layer { index: 1.0, plasma: 15.6, damping: 0.69, thickness }
}

pub fn silver(thickness: F64) -> Layer {
  Layer { index: 2.16, plasma: 9.43, damping: 0.05, thickness }
}

pub fn zinc_sulfide(thickness: F64) -> Layer { Layer { index: 2.38, thickness } }
