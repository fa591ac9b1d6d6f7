// Measures README.md's tables of errors on drawn foils, and fails if either is too hopeful.
import random
import ./compare { Coating, Foil, Shape, aluminum, silver, zinc_sulfide }

const foils_per_shape = 12

// The error that nine in ten are within, and the largest, in points.
data Spread { usual: F64, worst: F64 }

// `along` and `across` are for a color's worst beam. `bright` is for the sensitivity of a first
// order that averages at least 10%, and `dim` for that of any other.
data Row {
  coating: Coating,
  shapes: List<Shape>,
  along: Spread,
  across: Spread,
  bright: Spread,
  dim: Spread,
}

const rows: List<Row> = [
  Row {
    coating: zinc_sulfide,
    shapes: Shape.all,
    along: Spread { usual: 0.1, worst: 1.7 },
    across: Spread { usual: 0.2, worst: 9.3 },
    bright: Spread { usual: 0.1, worst: 0.1 },
    dim: Spread { usual: 0.4, worst: 0.9 },
  },
  Row {
    coating: aluminum,
    shapes: Shape.all,
    along: Spread { usual: 0.1, worst: 0.4 },
    across: Spread { usual: 0.3, worst: 0.8 },
    bright: Spread { usual: 0.3, worst: 1.2 },
    dim: Spread { usual: 0.7, worst: 1.2 },
  },
  Row {
    coating: silver,
    shapes: [:sine, :triangle, :lopsided],
    along: Spread { usual: 0.1, worst: 0.3 },
    across: Spread { usual: 1.0, worst: 2.6 },
    bright: Spread { usual: 0.7, worst: 1.1 },
    dim: Spread { usual: 1.2, worst: 1.2 },
  },
  Row {
    coating: silver,
    shapes: [:square, :sawtooth],
    along: Spread { usual: 0.1, worst: 0.3 },
    across: Spread { usual: 2.3, worst: 8.4 },
    bright: Spread { usual: 0.9, worst: 1.0 },
    dim: Spread { usual: 12.0, worst: 17.4 },
  },
]

// Within 0.2% of one, a run may never balance, and the report says so.
fn has_grazing_beam(foil: Foil) -> Bool {
  [457.0, 532.0, 633.0].any(wavelength => [1.5, foil.cover_index].any(index => {
    orders = index * F64(foil.period) / wavelength
    (orders - orders.round()).abs() <= 0.002 * orders
  }))
}

fn draw(edit rng: random.Rng, row: Row) -> List<Foil> {
  var foils = List<Foil>()
  for shape in row.shapes {
    for at in 0..foils_per_shape {
      foils.push(Foil {
        shape,
        period: 500 + rng.below(701),
        depth: 60 + rng.below(191),
        coatings: [row.coating],
        cover_index: if at % 2 == 0 { 1.0 } else { 1.5 },
      })
    }
  }

  foils.filter(foil => not has_grazing_beam(foil))
}

// Prints how the errors are spread, and returns whether that's within the limits.
fn is_within(name: Str, errors: [F64], limits: Spread) -> Bool {
  sorted = errors.sorted_by(error => error)
  (usual, worst) = (sorted[(sorted.size * 9).ceil_div(10) - 1], sorted[sorted.size - 1])
  Console.print(
    "  {name}: nine in ten are within {usual.to_fixed(2)}, and all within {worst.to_fixed(2)}"
  )
  usual <= limits.usual and worst <= limits.worst
}

// Whether half the cell leaves at most a third of the error, in a silver sine's resonance.
fn converges() -> Bool {
  foil = Foil { shape: :sine, period: 620, depth: 140, coatings: [silver], cover_index: 1.5 }
  (coarse, fine) = (foil.errors()[0], Foil { ..foil, grid: 2 }.errors()[0])
  Console.print("On a 4 nm grid, {coarse.text()}\nOn a 2 nm grid, {fine.text()}")
  fine.across <= coarse.across / 3.0
}

fn main() -> u8 {
  var rng = random.new(2027), checks: List<Bool> = [converges()]
  for row in rows {
    foils = draw(edit rng, row)
    found = foils.flat_map(foil => foil.errors())
    Console.print("{foils.size} foils with {row.coating.material.name}: {row.shapes}")
    checks.push(is_within("along", found.map(errors => errors.along), row.along))
    checks.push(is_within("across", found.map(errors => errors.across), row.across))

    judged = foils.filter_map(foil => foil.sensitivity(1))
    bright = judged.filter(one => one.brightness >= 10.0).map(one => one.error())
    dim = judged.filter(one => one.brightness < 10.0).map(one => one.error())
    checks.push(is_within("{bright.size} bright beams' sensitivity", bright, row.bright))
    checks.push(is_within("{dim.size} dim beams' sensitivity", dim, row.dim))
  }

  if checks.has(false) { 1 } else { 0 }
}
