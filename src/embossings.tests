// Made-up figures, for the tests that judge a depth without simulating it.
import ./energy { Beam, Budget, Share }
import ./wear { Color, Embossing }

// Reflects this much into one order, and transmits a tenth. It absorbs the rest, apart from what
// goes missing.
pub fn budget(order: Int, brightness: Share, missing: Int = 0) -> Budget {
  beams: List<Beam> = [
    Beam { side: :reflected, order, brightness },
    Beam { side: :transmitted, order, brightness: 100_000 },
  ]
  Budget { beams, absorbed: 900_000 - brightness - missing }
}

// Has a color for each brightness of one reflected order, alike in both polarizations.
pub fn reflecting(order: Int, brightnesses: [Share]) -> Embossing {
  colors = brightnesses.map(brightness => {
    Color { wavelength: 500, along: budget(order, brightness), across: budget(order, brightness) }
  })

  Embossing { depth: 100, colors, has_settled: true }
}
