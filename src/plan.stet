// A layout that has passed every check, with its time step. The solver takes only a Plan, so it
// can't be given a foil that would have been refused.
import ./checks { spans_slope, spans_slopes }
import ./criteria { Criteria }
import ./foil { Foil, Loss, worn_by }
import ./layout { Layout }
import ./material { Energy }
import ./pinch { is_pinched }
import ./refusal { Refusal }
import ./stability { Attoseconds, Conditions, TimeStep }
import ./units { Length, Nanometers }

pub type Plan { pub readonly layout: Layout, pub readonly time_step: TimeStep }
  // The step is stable, and no coating has denser electrons than that allows for.
  claim stability.is_stable(@time_step, conditions(@layout))
  claim every coating in @layout.foil.coatings { @layout.spans(coating.thickness_nm, 2) }
  // Even a worn stamp's shallowest groove is two cells deep.
  claim @layout.spans(@layout.foil.shallowest_groove(), 2)
  // Every ridge is two cells wide at its foot, and every groove at its mouth.
  claim @layout.outline.narrowest_feature().units * @layout.columns >= 2 * 1_000_000
  claim spans_slopes(@layout, @layout.foil.depths_nm.deepest())

// Whether a groove of this depth may be simulated.
pub spec fn Plan.resolves(self, depth: Nanometers) -> Bool {
  @resolves_layers(depth) and not is_pinched(@layout, depth)
}

// Whether the grid can see a groove of this depth, and each coating on each of its slopes.
pub spec fn Plan.resolves_layers(self, depth: Nanometers) -> Bool {
  @layout.spans(depth, 2) and spans_slopes(@layout, depth)
}

// Layers are only checked at the shallowest depth and the deepest, which covers every depth between
// them, new or worn.
pub proof fn resolves_range(plan: Plan, depth: Length) {
  require plan.foil().depths_nm.shallowest() <= depth <= plan.foil().depths_nm.deepest()

  claim plan.resolves_layers(depth) and plan.resolves_layers(plan.foil().worn_depth(depth))

  // A shallower groove has gentler slopes, and wear keeps depths in their order.
  resolves_between(plan, depth)
  resolves_between(plan, plan.foil().worn_depth(depth))
}

// The same two checks cover every stage of life.
pub proof fn resolves_stage(plan: Plan, depth: Length, loss: Loss) {
  require plan.foil().depths_nm.shallowest() <= depth <= plan.foil().depths_nm.deepest()
  require plan.foil().life is some(limits) and loss <= limits.last_stage()

  claim plan.resolves_layers(worn_by(depth, loss))

  resolves_between(plan, worn_by(depth, loss))
}

proof fn resolves_between(plan: Plan, depth: Nanometers) {
  require plan.foil().shallowest_groove() <= depth <= plan.foil().depths_nm.deepest()

  claim plan.resolves_layers(depth)

  foil = plan.foil()
  prove every coating in foil.coatings {
    every segment in plan.layout.outline.segments(1) {
      spans_slope(coating.thickness_nm, segment, depth, foil.period_nm, plan.layout.columns)
    }
  } by {
    shallower_is_gentler(segment.rise, depth.units, foil.depths_nm.deepest().units)
  }
}

proof fn shallower_is_gentler(rise: Int, shallow: Int, deep: Int) {
  require 0 <= shallow <= deep

  claim (rise * shallow) * (rise * shallow) <= (rise * deep) * (rise * deep)
}

pub fn Plan.new(take foil: Foil) -> Plan {
  // A step that's asked for is used or refused, and never quietly changed.
  claim if succeeds and (old foil).time_step_as is some(asked) { result.time_step == asked }
  claim if succeeds {
    result.layout.foil == old foil and result.layout == Layout(old foil)
  }

  layout = Layout(foil)
  checks.refuse_unfit(layout)
  time_step = choose_step(layout.foil.time_step_as, conditions(layout))
  Plan { layout, time_step }
}

pub fn Plan.foil(self) -> read Foil { @layout.foil }

pub fn Plan.criteria(self) -> Criteria {
  claim result.order == @layout.foil.beam_order

  Criteria(@layout)
}

// Returns each wavelength's frequency, in radians per step.
pub fn Plan.frequencies(self) -> List<F64> {
  travel = stability.light_travel(@time_step)
  @layout.foil.wavelengths_nm.map(wavelength => units.frequency(wavelength) * travel)
}

fn conditions(layout: Layout) -> Conditions {
  claim result.period == layout.foil.period_nm and result.columns == layout.columns
  claim every coating in layout.foil.coatings {
    coating.material.drude().plasma_ev <= result.highest_plasma
  }

  Conditions {
    period: layout.foil.period_nm,
    columns: layout.columns,
    highest_plasma: highest_plasma(layout.foil),
  }
}

fn highest_plasma(foil: Foil) -> Energy {
  claim every coating in foil.coatings { coating.material.drude().plasma_ev <= result }

  foil.coatings.map(coating => coating.material.drude().plasma_ev).max() else 0
}

fn choose_step(asked: TimeStep?, conditions: Conditions) -> TimeStep {
  longest = stability.longest_step(conditions)
  step = asked else Attoseconds.units(longest.units * 99 / 100)
  if not stability.accepts(step, conditions) { fail Refusal.unstable_step(step, longest) }
  step
}
