// Picks the embossing depth whose look changes least as the stamp wears.
import ./criteria { Criteria }
import ./energy { Budget, Side }
import ./pinch { Pinch }
import ./units { Length, Nanometers }

// A beam is too dim to judge, or to see, if it has under 0.1% of the light in every color.
const dimmest = 1000

pub data Color { wavelength: Length, along: Budget, across: Budget }

// The two runs at one depth. `has_settled` is false if either was stopped by the time limit.
pub data Embossing { depth: Nanometers, colors: List<Color>, has_settled: Bool }

// One depth as a new stamp embosses it, and as a worn one does.
pub data Trial { fresh: Embossing, worn: Embossing } where fresh.colors.size == worn.colors.size

// What became of one of the foil's depths.
pub type Outcome = ran(Trial) | skipped(Pinch)

// A sensitivity is the beam's drift at `wear_percent`.
pub type Verdict = sensitivity(Int) | unbalanced | too_dim | too_shallow

// Ordinary light is an equal mix of the two polarizations.
pub fn Color.unpolarized(self, share: fn(Budget) -> Int) -> Int {
  (share(@along) + share(@across)) / 2
}

// Returns a beam's share of unpolarized light, which is 0 for one that this color doesn't have.
pub fn Color.brightness(self, side: Side, order: Int) -> Int {
  // It's the mean of the two polarizations, rounded down to a millionth.
  claim 0 <= @along.brightness(side, order) + @across.brightness(side, order) - 2 * result <= 1

  @unpolarized(budget => budget.brightness(side, order))
}

// Each polarization has to balance alone, or a gain in one could hide a loss in the other.
pub fn Embossing.is_balanced(self) -> Bool {
  claim result == every color in @colors { adds_up(color.along) and adds_up(color.across) }

  @colors.all(color => color.along.is_balanced() and color.across.is_balanced())
}

// Returns a reflected beam's brightness, averaged over the colors.
pub fn Embossing.mean_brightness(self, order: Int) -> Int {
  // It's rounded down to a millionth.
  spec total = @colors.sum(color => color.brightness(:reflected, order))
  claim result * @colors.size <= total < (result + 1) * @colors.size

  @colors.sum(color => color.brightness(:reflected, order)) / @colors.size
}

pub fn Trial.has_settled(self) -> Bool { @fresh.has_settled and @worn.has_settled }

// How far one color's reflected beam moves with wear, up or down.
spec fn change(fresh: Embossing, worn: Embossing, color: Int, order: Int) -> Int {
  (before, after) = (
    fresh.colors[color].brightness(:reflected, order),
    worn.colors[color].brightness(:reflected, order),
  )
  max(before, after) - min(before, after)
}

// Returns how much a reflected beam changes with wear, in millionths of its brightness when new.
pub fn drift(fresh: Embossing, worn: Embossing, order: Int) -> Int {
  require fresh.colors.size == worn.colors.size
  proved require fresh.colors.any(color => color.brightness(:reflected, order) > 0)

  // It's the sum of the changes over the sum of the new beams, rounded down.
  spec changes = range_list(0, fresh.colors.size).sum(color => change(fresh, worn, color, order))
  spec new_beams = fresh.colors.sum(color => color.brightness(:reflected, order))
  claim result * new_beams <= changes * 1_000_000 < (result + 1) * new_beams

  // No color's change is hidden by what happens to the others.
  claim every color in 0..fresh.colors.size {
    change(fresh, worn, color, order) * 1_000_000 < (result + 1) * new_beams
  }

  // A gain in one color doesn't make up for a loss in another, since that shifts the hue.
  var moved = 0, total = 0
  for at, color in fresh.colors {
    invariant moved == range_list(0, at).sum(done => change(fresh, worn, done, order))
    invariant total == fresh.colors[..at].sum(done => done.brightness(:reflected, order))

    brightness = color.brightness(:reflected, order)
    moved += (worn.colors[at].brightness(:reflected, order) - brightness).abs()
    total += brightness
  }

  moved * 1_000_000 / total
}

pub fn Trial.verdict(self, criteria: Criteria) -> Verdict {
  spec order = criteria.order
  claim (result == :unbalanced) == not (@fresh.is_balanced() and @worn.is_balanced())
  claim if result != :unbalanced {
    (result == :too_dim) == @fresh.colors.all(color => color.brightness(:reflected, order) < 1000)
  }

  claim if result is not :unbalanced | :too_dim {
    (result == :too_shallow) == (@fresh.depth < criteria.least_depth)
  }

  claim if result is :sensitivity(millionths) { millionths == drift(@fresh, @worn, order) }

  if not @fresh.is_balanced() or not @worn.is_balanced() { return :unbalanced }
  if @fresh.colors.all(color => color.brightness(:reflected, criteria.order) < dimmest) {
    return :too_dim
  }

  if @fresh.depth < criteria.least_depth { return :too_shallow }
  :sensitivity(drift(@fresh, @worn, criteria.order))
}

spec fn adds_up(budget: Budget) -> Bool {
  990_000 <= budget.beams.sum(beam => beam.brightness) + budget.absorbed <= 1_010_000
}

// Returns the new stamp's depth.
pub fn Outcome.depth(self) -> Nanometers {
  match self {
    :ran(trial) => trial.fresh.depth
    :skipped(pinch) => pinch.depth
  }
}

// Returns none for a depth that can't be chosen.
fn Outcome.sensitivity(self, criteria: Criteria) -> Int? {
  claim match self {
    :ran(trial) => match trial.verdict(criteria) {
      :sensitivity(millionths) => result == millionths
      :unbalanced | :too_dim | :too_shallow => result is none
    }
    :skipped(_) => result is none
  }

  if self is :ran(trial) and trial.verdict(criteria) is :sensitivity(millionths) {
    millionths
  } else {
    none
  }
}

// Returns the position of the best depth, or none if none can be chosen.
pub fn choose(outcomes: [Outcome], criteria: Criteria) -> Size? {
  claim every outcome in outcomes { outcome.sensitivity(criteria) returns _ }
  claim (result is none) == every outcome in outcomes { outcome.sensitivity(criteria) is none }

  // None is less sensitive, and a tie goes to the shallower depth, and then to the earliest.
  claim if result is some(chosen) {
    chosen < outcomes.size
      and outcomes[chosen].sensitivity(criteria) is some(least)
      and every at, outcome in outcomes {
        if outcome.sensitivity(criteria) is some(other) {
          (least, outcomes[chosen].depth(), chosen) <= (other, outcome.depth(), at)
        }
      }
  }

  // Nobody is told to emboss a depth whose light doesn't add up, whose beam can't be seen, or that
  // the grid can't judge.
  claim if result is some(chosen) {
    outcomes[chosen] is :ran(best)
      and every color in best.fresh.colors { adds_up(color.along) and adds_up(color.across) }
      and every color in best.worn.colors { adds_up(color.along) and adds_up(color.across) }
      and best.fresh.colors.any(color => color.brightness(:reflected, criteria.order) >= 1000)
      and best.fresh.depth >= criteria.least_depth
  }

  var chosen: Size? = none, least = 0
  for at, outcome in outcomes {
    invariant if chosen is some(best) {
      best < at and outcomes[best].sensitivity(criteria) == least
    }

    // No depth so far beats the chosen one, or ties with it from an earlier place.
    invariant every earlier in 0..at {
      if outcomes[earlier].sensitivity(criteria) is some(other) {
        chosen is some(best)
          and (least, outcomes[best].depth(), best) <= (other, outcomes[earlier].depth(), earlier)
      }
    }

    if outcome.sensitivity(criteria) is some(sensitivity)
        and (chosen is not some(leader)
          or (sensitivity, outcome.depth()) < (least, outcomes[leader].depth())) {
      (chosen, least) = (at, sensitivity)
    }
  }

  chosen
}

// Reordering the outcomes doesn't change the depth that's chosen.
pub proof fn choice_ignores_order(outcomes: [Outcome], reordered: [Outcome], criteria: Criteria) {
  require is_permutation(outcomes, reordered)

  claim choose(outcomes, criteria).map(at => outcomes[at].depth())
    == choose(reordered, criteria).map(at => reordered[at].depth())
}
