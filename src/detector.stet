// Turns the fields into the brightness of each beam, and the light that the metal absorbs.
//
// The formulas use the grid's own dispersion, and not the continuous one, so they conserve energy
// exactly. An imbalance then means that light was still trapped, or came back from the absorber.
import math { pi, tau }
import ./complex { Complex }
import ./energy { Beam, Budget, Route, Share }
import ./fields { Electrons, Fields }
import ./mesh { Mesh, Polarization }
import ./plan { Plan }
import ./spectrum { Spectrum }
import ./units { Index, Length }

// The fields grew until they were no longer a measurement of anything.
pub data Diverged {}

// The signals are four rows of the field, and then each current in the metal.
pub type Detector {
  pub readonly plan: read Plan,
  mesh: read Mesh,
  polarization: Polarization,
  electrons: List<Electrons>,
  signals: List<F64>,
  spectra: List<Spectrum>,  // one for each wavelength
}

// The rows in the order they're recorded. An inner row is the one nearer to the foil.
type Row = cover_inner | cover_outer | base_inner | base_outer

pub fn Detector.new(
  plan: Plan,
  mesh: Mesh,
  polarization: Polarization,
  take electrons: List<Electrons>,
) -> Detector {
  signals = Row.all.size * plan.layout.columns + electrons.size
  spectra = plan.frequencies().map(frequency => Spectrum(frequency, signals))
  Detector { plan, mesh, polarization, electrons, signals: [], spectra }
}

pub fn Detector.start_round(edit self) {
  for edit spectrum in @spectra { spectrum.start_round() }
}

pub fn Detector.record(edit self, fields: Fields, step: Int, progress: F64) {
  @signals.clear()
  for row in Row.all {
    @signals.extend(fields.row(match row {
      :cover_inner => @mesh.cover_row
      :cover_outer => @mesh.cover_row + 1
      :base_inner => @mesh.base_row + 1
      :base_outer => @mesh.base_row
    }))
  }

  fields.read_currents(edit @signals)
  for edit spectrum in @spectra { spectrum.record(@signals, step, progress) }
}

// Returns a budget for each wavelength.
pub fn Detector.budgets(self) -> List<Budget> {
  claim if succeeds { @plan.foil().has_budgets(result) }

  var budgets = List<Budget>()
  for at, wavelength in @plan.foil().wavelengths_nm {
    budgets.push(@budget(wavelength, @spectra[at]))
  }

  budgets
}

fn Detector.budget(self, wavelength: Length, spectrum: Spectrum) -> Budget {
  claim if succeeds { @plan.foil().has_routes(wavelength, result.routes()) }

  foil = @plan.foil()
  incoming = @power(spectrum, 0, foil.cover_index, :cover_outer, :cover_inner)
  beams = foil.routes(wavelength).map(route => {
    Route { side, order } = route
    (from, to): (Row, Row) = match side {
      :reflected => (:cover_inner, :cover_outer)
      :transmitted => (:base_inner, :base_outer)
    }

    Beam {
      side,
      order,
      brightness: share(@power(spectrum, order, foil.index_on(side), from, to) / incoming),
    }
  })

  Budget { beams, absorbed: share(@heat(spectrum) / incoming) }
}

fn share(fraction: F64) -> Share {
  millionths = (fraction * F64(energy.all_light)).round().to_int() else fail Diverged {}
  Share.of(millionths) else fail Diverged {}
}

// Returns the power of the one plane wave of this order that travels from one row toward the next.
fn Detector.power(self, spectrum: Spectrum, order: Int, index: Index, from: Row, to: Row) -> F64 {
  courant = @mesh.grid.courant
  permittivity = units.ratio(index).powi(2)
  rate = 2.0 * (spectrum.frequency / 2.0).sin()

  // This is the phase that the wave gains in a row. It's real, because the grid carries every order
  // that open space does.
  sideways = (pi * F64(order) / F64(@plan.layout.columns)).sin()
  phase = 2.0 * (permittivity * (rate / courant / 2.0).powi(2) - sideways.powi(2)).sqrt().asin()

  // The wave that goes the other way cancels out of this difference.
  difference =
    @amplitude(spectrum, order, to) - @amplitude(spectrum, order, from) * complex.turn(-phase)
  edge_permittivity = if @polarization == :across { permittivity } else { 1.0 }
  flow = difference.squared_magnitude() / (4.0 * phase.sin())
  flow * F64(@plan.layout.columns) * courant.powi(2) / (rate * edge_permittivity)
}

// Returns one order's part of the field along a row.
fn Detector.amplitude(self, spectrum: Spectrum, order: Int, row: Row) -> Complex {
  columns = @plan.layout.columns
  var total = complex.zero
  for column, value in spectrum.amplitudes.chunk(Int(row), columns) {
    total += value * complex.turn(-tau * F64(order * column % columns) / F64(columns))
  }

  total / F64(columns)
}

// Returns the power that the electrons lose to damping.
fn Detector.heat(self, spectrum: Spectrum) -> F64 {
  currents = spectrum.amplitudes[Row.all.size * @plan.layout.columns..]
  total = math.sum_of_pairs(@electrons, currents, (electrons, current) => {
    electrons.damping / electrons.density * current.squared_magnitude()
  })

  total * (spectrum.frequency / 2.0).cos()
}

test "fields that have blown up are never reported as a brightness" {
  expect share(0.25) == 250_000
  expect share(each(F64.nan(), F64.infinity(), 1e4, -0.5)) fails Diverged {}
}
