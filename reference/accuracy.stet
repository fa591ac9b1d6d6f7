// Compares the beams and the sensitivities that the built program prints, on its real grid, with
// the reference's.
import ./compare { Foil, Shape, aluminum, silver, zinc_sulfide }

// These limits are in points of the incoming light. Each is a little over the error as it is today,
// so that a change which makes one worse is noticed.
const most_along = 0.25

// Each foil has a limit for the field across its grooves.
const foils: List<(Foil, F64)> = [
  // Square cells put these three off by 3.5, 6.8 and 7.2.
  (Foil { shape: :sine, period: 1000, depth: 180, coatings: [aluminum] }, 0.75),
  (Foil { shape: :sine, period: 820, depth: 140, coatings: [silver], cover_index: 1.5 }, 0.7),
  (Foil { shape: :square, period: 810, depth: 144, coatings: [silver] }, 1.0),
  // This one has a resonance in blue.
  (Foil { shape: :sine, period: 620, depth: 140, coatings: [silver], cover_index: 1.5 }, 1.8),
  // This one's crest is between two columns.
  (Foil { shape: :triangle, period: 635, depth: 221, coatings: [silver], cover_index: 1.5 }, 1.0),
  (Foil { shape: :triangle, period: 570, depth: 330, coatings: [aluminum] }, 1.25),
  (Foil { shape: :lopsided, period: 700, depth: 150, coatings: [aluminum, zinc_sulfide] }, 0.6),
  (Foil { shape: :square, period: 590, depth: 110, coatings: [aluminum], cover_index: 1.5 }, 0.5),
  (Foil { shape: :sawtooth, period: 750, depth: 160, coatings: [aluminum] }, 0.3),
  (Foil { shape: :square, period: 570, depth: 130, coatings: [zinc_sulfide] }, 0.15),
  (Foil { shape: :sawtooth, period: 570, depth: 200, coatings: [zinc_sulfide] }, 0.25),
]

// A depth under aluminum may go unjudged, but a sensitivity that's shown has to be within a point.
// These run from a few cells deep, and put the faces at different heights in their cells.
const grooves: List<(Shape, Int, List<Int>)> = [
  (:sine, 1000, [10, 12, 14, 22, 80, 82, 100]),
  (:triangle, 600, [13, 27, 81]),
  (:square, 700, [18, 51, 83]),
]

fn wrong_sensitivities() -> Int {
  var failures = 0
  for (shape, period, depths) in grooves {
    for depth in depths {
      found = Foil { shape, period, depth, coatings: [aluminum] }.sensitivity(1) else continue
      is_close = found.error() <= 1.0
      if not is_close { failures += 1 }
      Console.print(
        "{if is_close { "ok" } else { "FAILED" }}: {shape.name} {period}, at {depth} nm {found.text()}"
      )
    }
  }

  failures
}

fn main() -> u8 {
  var failures = wrong_sensitivities()
  for (foil, most_across) in foils {
    for errors in foil.errors() {
      is_close = errors.along <= most_along and errors.across <= most_across
      if not is_close { failures += 1 }
      Console.print(
        "{if is_close { "ok" } else { "FAILED" }}: {foil.shape.name} {foil.period}, {errors.text()}"
      )
    }
  }

  u8(Int(failures > 0))
}
