// What a layer is made of. Every material follows the Drude model, a clear background filled with
// free electrons. At photon energy E, its permittivity is
//
//   index² - plasma² / (E² + i damping E)
import json { Json }
import ./units { Index }

pub type Electronvolts = Decimal(3)
pub type Energy = Electronvolts where 0 <= it <= 100

pub data Drude { index: Index = 1, plasma_ev: Energy, damping_ev: Energy }

pub type Material = aluminum | silver | zinc_sulfide | clear(Index) | metal(Drude)

pub Material is Json

pub fn clear(index: Index) -> Drude { Drude { index, plasma_ev: 0, damping_ev: 0 } }

// The named materials are approximate fits for visible light, from 400 to 700 nm.
pub fn fits_cover(wavelength: units.Length) -> Bool { 400 <= wavelength <= 700 }

pub fn Material.drude(self) -> Drude {
  match self {
    :aluminum => Drude { plasma_ev: 15.6, damping_ev: 0.69 }
    :silver => Drude { index: 2.16, plasma_ev: 9.43, damping_ev: 0.05 }
    :zinc_sulfide => clear(2.38)
    :clear(index) => clear(index)
    :metal(drude) => drude
  }
}

// Returns a named material's name, as a file spells it.
pub fn Material.fit_name(self) -> Text? {
  match self {
    :aluminum => "aluminum"
    :silver => "silver"
    :zinc_sulfide => "zinc_sulfide"
    :clear(_) | :metal(_) => none
  }
}

pub fn Drude.is_metal(self) -> Bool { @plasma_ev > 0 }

// The reduced Planck constant times the speed of light, in eV nm.
const hbar_c = 197.326_980_4

fn frequency(energy: Energy) -> F64 { F64(energy.units) / 1000.0 / hbar_c }

pub fn Drude.plasma_frequency(self) -> F64 { frequency(@plasma_ev) }

pub fn Drude.damping_frequency(self) -> F64 { frequency(@damping_ev) }

pub fn Drude.background_permittivity(self) -> F64 { units.ratio(@index).powi(2) }

// Returns the magnitude of the complex refractive index. It says how many times faster than in a
// vacuum the field varies, whether it oscillates or dies away.
pub fn Drude.index_magnitude(self, wavelength: units.Length) -> F64 {
  light = units.frequency(wavelength)
  response = @plasma_frequency().powi(2) / (light.powi(2) + @damping_frequency().powi(2))
  (@background_permittivity() - response).hypot(response * @damping_frequency() / light).sqrt()
}

test "a clear material has the same index in every color" (index: Index, wavelength: units.Length) {
  expect clear(index).index_magnitude(wavelength).is_near(units.ratio(index), 1e-12)
}

test "the metals are close to their usual indexes in green light" {
  expect Material.aluminum.drude().index_magnitude(550).is_near(F64(0.96).hypot(6.69), 0.1)
  expect Material.silver.drude().index_magnitude(550).is_near(F64(0.06).hypot(3.59), 0.1)
}
