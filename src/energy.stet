// Where the incoming light went, and whether all of it is accounted for.

// Millionths of the incoming light. A run that goes wrong can report more than all of it.
pub type Share = Int where 0 <= it <= 1_000_000_000

pub const all_light = 1_000_000

// One percent.
const tolerance = 10_000

pub type Side = reflected | transmitted

// Which way a beam goes.
pub data Route { side: Side, order: Int }

pub data Beam { side: Side, order: Int, brightness: Share }

// The outcome for one color in one polarization. `absorbed` is measured in the metal, and isn't
// just what the beams leave over, or the balance would check nothing.
pub data Budget { beams: List<Beam>, absorbed: Share }

pub fn Budget.routes(self) -> List<Route> {
  @beams.map(beam => Route { side: beam.side, order: beam.order })
}

// A beam that isn't listed has no light.
pub fn Budget.brightness(self, side: Side, order: Int) -> Share {
  claim if @beams.any(beam => beam.side == side and beam.order == order) {
    @beams.has(Beam { side, order, brightness: result })
  } else {
    result == 0
  }

  @beams.first_where(beam => beam.side == side and beam.order == order)?.brightness else 0
}

pub fn Budget.leaving(self, side: Side) -> Int {
  @beams.sum(beam => if beam.side == side { beam.brightness } else { 0 })
}

pub fn Budget.total(self) -> Int { @beams.sum(beam => beam.brightness) + @absorbed }

// Returns the light that came from nowhere, which is negative if some went missing.
pub fn Budget.excess(self) -> Int { @total() - all_light }

pub fn Budget.is_balanced(self) -> Bool {
  claim result == (990_000 <= @beams.sum(beam => beam.brightness) + @absorbed <= 1_010_000)

  // A foil never passes for a lamp.
  claim if result {
    every beam in @beams { beam.brightness <= 1_010_000 }
  }

  -tolerance <= @excess() <= tolerance
}

fn budget(reflected: Share, transmitted: Share, absorbed: Share) -> Budget {
  beams: List<Beam> = [
    Beam { side: :reflected, order: 0, brightness: reflected },
    Beam { side: :transmitted, order: 0, brightness: transmitted },
  ]
  Budget { beams, absorbed }
}

test "light balances to within one percent, either way" {
  expect budget(800_000, 90_000, 100_000).is_balanced()
  expect budget(800_000, 110_000, 100_000).is_balanced()
  expect not budget(800_000, 89_999, 100_000).is_balanced()
  expect not budget(800_000, 100_000, 110_001).is_balanced()
  expect not Budget { beams: [], absorbed: 0 }.is_balanced()
}

test "each side has its own total" {
  expect budget(7, 20, 100).leaving(:reflected) == 7
  expect budget(7, 20, 100).leaving(:transmitted) == 20
}
