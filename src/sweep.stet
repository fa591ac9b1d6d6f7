// Simulates every depth that no wall pinches, with a new stamp and a worn one, on all the cores.
import parallel
import ./foil { Foil }
import ./mesh { Polarization }
import ./plan { Pinch, Plan, resolves_range }
import ./solver
import ./units { Length, Nanometers }
import ./wear { Color, Embossing, Trial }

// What became of one depth in the range.
pub type Outcome = ran(Trial) | skipped(Pinch)

pub fn trials(outcomes: [Outcome]) -> List<Trial> {
  outcomes.filter_map(outcome => if outcome is :ran(trial) { trial } else { none })
}

pub fn pinches(outcomes: [Outcome]) -> List<Pinch> {
  outcomes.filter_map(outcome => if outcome is :skipped(pinch) { pinch } else { none })
}

// Whether this is at the given depth, and has each of the foil's colors with just its beams.
pub spec fn is_embossing_of(embossing: Embossing, foil: Foil, depth: Nanometers) -> Bool {
  embossing.depth == depth
    and embossing.colors.size == foil.wavelengths_nm.size
    and every at, color in embossing.colors {
      color.wavelength == foil.wavelengths_nm[at]
        and foil.has_routes(color.wavelength, color.along.routes())
        and foil.has_routes(color.wavelength, color.across.routes())
    }
}

pub spec fn is_trial_of(trial: Trial, foil: Foil, depth: Length) -> Bool {
  is_embossing_of(trial.fresh, foil, depth)
    and is_embossing_of(trial.worn, foil, foil.worn_depth(depth))
}

// Returns an outcome for each depth, from the shallowest.
pub fn run(plan: Plan) -> List<Outcome> {
  spec depths = plan.foil.depths_nm.list()
  claim if succeeds {
    result.size == depths.size and every at, outcome in result {
      match outcome {
        :ran(trial) => plan.pinch(depths[at]) is none and is_trial_of(trial, plan.foil, depths[at])
        :skipped(pinch) => plan.pinch(depths[at]) == pinch and pinch.depth == depths[at]
      }
    }
  }

  claim if succeeds {
    every at, outcome in result {
      if outcome is :ran(trial) { trial == try_depth(plan, depths[at]) }
    }
  }

  parallel.map(plan.foil.depths_nm.list(), depth => run_or_skip(plan, depth))
}

fn run_or_skip(plan: Plan, depth: Length) -> Outcome {
  proved require plan.foil.depths_nm.from <= depth <= plan.foil.depths_nm.deepest()

  if plan.pinch(depth) is some(pinch) { :skipped(pinch) } else { :ran(try_depth(plan, depth)) }
}

fn try_depth(plan: Plan, depth: Length) -> Trial {
  proved require plan.foil.depths_nm.from <= depth <= plan.foil.depths_nm.deepest()

  claim if succeeds { is_trial_of(result, plan.foil, depth) }
  claim if succeeds {
    result.fresh == emboss(plan, depth) and result.worn == emboss(plan, plan.foil.worn_depth(depth))
  }

  proof resolves_range(plan, depth)
  both: List<Nanometers> = [depth, plan.foil.worn_depth(depth)]
  embossings = parallel.map(both, each_depth => emboss(plan, each_depth))
  Trial { fresh: embossings[0], worn: embossings[1] }
}

fn emboss(plan: Plan, depth: Nanometers) -> Embossing {
  proved require plan.resolves(depth)

  claim if succeeds { is_embossing_of(result, plan.foil, depth) }

  // The beams are the solver's for this depth, each under its own color and polarization.
  claim if succeeds and solver.run(plan, depth, :along) returns solved {
    every at, color in result.colors { color.along == solved.budgets[at] }
  }

  claim if succeeds and solver.run(plan, depth, :across) returns solved {
    every at, color in result.colors { color.across == solved.budgets[at] }
  }

  runs = parallel.map(Polarization.all, polarization => solver.run(plan, depth, polarization))
  (along, across) = (runs[Int(Polarization.along)], runs[Int(Polarization.across)])
  var colors = List<Color>()
  for at, wavelength in plan.foil.wavelengths_nm {
    colors.push(Color { wavelength, along: along.budgets[at], across: across.budgets[at] })
  }

  Embossing { depth, colors, has_settled: along.has_settled and across.has_settled }
}
