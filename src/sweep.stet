// Simulates every depth that no wall pinches, with a new stamp and a worn one, on all the cores. If
// the foil asks for life, it then follows each depth through its stages of wear.
import parallel
import ./criteria { can_judge }
import ./foil { Foil, LifeLimits, Loss, worn_by }
import ./life { Finding, Life, Reading, Stage }
import ./mesh { Polarization }
import ./pinch { Pinch, is_pinched, pinch_in_either_stamp, pinch_in_groove }
import ./plan { Plan, resolves_range, resolves_stage }
import ./solver
import ./units { Length, Nanometers }
import ./wear { Color, Embossing, Outcome, Trial }

pub fn trials(outcomes: [Outcome]) -> List<Trial> {
  claim result.size == outcomes.count(outcome => outcome is :ran(_))
  claim every trial in result { outcomes.has(:ran(trial)) }
  claim every outcome in outcomes {
    if outcome is :ran(trial) { result.has(trial) }
  }

  outcomes.filter_map(outcome => if outcome is :ran(trial) { trial } else { none })
}

pub fn pinches(outcomes: [Outcome]) -> List<Pinch> {
  claim result.size == outcomes.count(outcome => outcome is :skipped(_))
  claim every pinch in result { outcomes.has(:skipped(pinch)) }
  claim every outcome in outcomes {
    if outcome is :skipped(pinch) { result.has(pinch) }
  }

  outcomes.filter_map(outcome => if outcome is :skipped(pinch) { pinch } else { none })
}

// Whether this is at the given depth, and has each of the foil's colors with just its beams.
pub spec fn is_embossing_of(embossing: Embossing, foil: Foil, depth: Nanometers) -> Bool {
  embossing.depth == depth
    and embossing.colors.size == foil.wavelengths_nm.size
    and every at, color in embossing.colors {
      color.wavelength == foil.wavelengths_nm[at]
        and foil.has_routes(color.wavelength, color.along.routes())
        and foil.has_routes(color.wavelength, color.across.routes())
    }
}

pub spec fn is_trial_of(trial: Trial, foil: Foil, depth: Length) -> Bool {
  is_embossing_of(trial.fresh, foil, depth)
    and is_embossing_of(trial.worn, foil, foil.worn_depth(depth))
}

// Whether this is the depth's own trial, or else its own pinch.
pub spec fn is_outcome_of(outcome: Outcome, plan: Plan, depth: Length) -> Bool {
  is_skipped =
    is_pinched(plan.layout, depth) or is_pinched(plan.layout, plan.foil().worn_depth(depth))
  match outcome {
    :ran(trial) => not is_skipped and is_trial_of(trial, plan.foil(), depth)
    :skipped(pinch) => is_skipped and pinch.depth == depth
  }
}

// Whether simulating a groove is allowed, and gives this embossing.
spec fn is_simulated(embossing: Embossing, plan: Plan) -> Bool {
  plan.resolves(embossing.depth) and emboss(plan, embossing.depth) returns run and run == embossing
}

// Whether this is at a depth in the plan's range, and both its embossings are the plan's own.
spec fn is_own_trial(trial: Trial, plan: Plan) -> Bool {
  plan.foil().depths_nm.shallowest() <= trial.fresh.depth <= plan.foil().depths_nm.deepest()
    and is_simulated(trial.fresh, plan)
    and is_simulated(trial.worn, plan)
}

pub spec fn has_own_trials(outcomes: [Outcome], plan: Plan) -> Bool {
  every outcome in outcomes {
    if outcome is :ran(trial) { is_own_trial(trial, plan) }
  }
}

// Returns an outcome for each depth, in the foil's order.
pub fn run(plan: Plan) -> List<Outcome> {
  spec depths = plan.foil().depths_nm.list()
  claim if succeeds {
    result.size == depths.size
      and every at, outcome in result { is_outcome_of(outcome, plan, depths[at]) }
  }

  claim if succeeds {
    every at, outcome in result { outcome == run_or_skip(plan, depths[at]) }
  }

  claim if succeeds { has_own_trials(result, plan) }

  parallel.map(plan.foil().depths_nm.list(), depth => run_or_skip(plan, depth))
}

fn run_or_skip(plan: Plan, depth: Length) -> Outcome {
  proved require plan.foil().depths_nm.shallowest() <= depth <= plan.foil().depths_nm.deepest()

  claim if succeeds { is_outcome_of(result, plan, depth) }
  claim if succeeds {
    match result {
      :ran(trial) => trial == try_depth(plan, depth)
      :skipped(pinch) => pinch_in_either_stamp(plan.layout, depth) == pinch
    }
  }

  claim if succeeds and result is :ran(trial) { is_own_trial(trial, plan) }

  if pinch_in_either_stamp(plan.layout, depth) is some(pinch) {
    :skipped(pinch)
  } else {
    :ran(try_depth(plan, depth))
  }
}

fn try_depth(plan: Plan, depth: Length) -> Trial {
  proved require plan.foil().depths_nm.shallowest() <= depth <= plan.foil().depths_nm.deepest()
  proved require not is_pinched(plan.layout, depth)
    and not is_pinched(plan.layout, plan.foil().worn_depth(depth))

  claim if succeeds { is_trial_of(result, plan.foil(), depth) }
  claim if succeeds {
    result.fresh == emboss(plan, depth)
      and result.worn == emboss(plan, plan.foil().worn_depth(depth))
  }

  claim if succeeds { is_own_trial(result, plan) }

  proof resolves_range(plan, depth)
  both: List<Nanometers> = [depth, plan.foil().worn_depth(depth)]
  embossings = parallel.map(both, each_depth => emboss(plan, each_depth))
  Trial { fresh: embossings[0], worn: embossings[1] }
}

// Returns a life for each depth that has a sensitivity, in the outcomes' order. There are none
// unless the foil asks for them.
pub fn lives(plan: Plan, outcomes: [Outcome]) -> List<Life> {
  proved require has_own_trials(outcomes, plan)

  spec followed =
    trials(outcomes).filter(trial => trial.verdict(plan.criteria()) is :sensitivity(_))
  claim if plan.foil().life is none { succeeds and result.is_empty() }
  claim if succeeds and plan.foil().life is some(asked) {
    result.size == followed.size
      and every at, found in result { found == follow(plan, asked, followed[at]) }
  }

  // Under a metal, nobody is told how long a depth of under 20 cells lasts.
  claim if succeeds {
    every found in result { can_judge(plan.layout, found.depth) }
  }

  limits = plan.foil().life else return []
  usable = trials(outcomes).filter(trial => trial.verdict(plan.criteria()) is :sensitivity(_))
  prove every trial in usable { outcomes.has(:ran(trial)) }
  prove every trial in usable { is_own_trial(trial, plan) }
  parallel.map(usable, trial => follow(plan, limits, trial))
}

// It says that the verdict returns, since a proof can use its claims only then.
spec fn has_sensitivity(trial: Trial, plan: Plan) -> Bool {
  trial.verdict(plan.criteria()) returns _ and trial.verdict(plan.criteria()) is :sensitivity(_)
}

// Whether the groove that this much wear leaves can be simulated, balances and meets both limits.
spec fn bears(plan: Plan, limits: LifeLimits, fresh: Embossing, loss: Loss) -> Bool {
  (groove, order) = (worn_by(fresh.depth, loss), plan.foil().beam_order)
  plan.resolves(groove)
    and emboss(plan, groove) returns worn
    and worn.colors.size == fresh.colors.size
    and worn.is_balanced()
    and Trial { fresh, worn }.verdict(plan.criteria()) is :sensitivity(drift)
    and drift <= limits.tolerance_percent.units * 100
    and worn.mean_brightness(order) >= limits.least_brightness_percent.units * 100
}

// The stages are run one at a time, since none is needed after the first that fails.
fn follow(plan: Plan, limits: LifeLimits, trial: Trial) -> Life {
  proved require is_own_trial(trial, plan) and plan.foil().life == limits
  proved require has_sensitivity(trial, plan)

  spec losses = limits.stages()
  claim if succeeds {
    result.depth == trial.fresh.depth
      and result.stages.size <= losses.size
      and every at, stage in result.stages { stage == try_stage(plan, trial, losses[at]) }
  }

  claim if succeeds { result.ended_by == result.last_stage().failure(limits) }
  claim if succeeds {
    every stage in result.passed() { stage.failure(limits) is none }
  }

  // Nobody is told that a stamp lasts through a stage that it doesn't bear.
  claim if succeeds and result.length() > 0 {
    every at, loss in losses {
      if loss <= result.length() { at < result.passed().size and result.stages[at].wear == loss }
    }
  }

  claim if succeeds {
    every stage in result.passed() { bears(plan, limits, trial.fresh, stage.wear) }
  }

  // Nobody is told to retire a stamp early.
  claim if succeeds and result.ended_by is none { result.length() == limits.last_stage() }
  claim if succeeds and result.ended_by is not none {
    failed = result.last_stage().wear
    not bears(plan, limits, trial.fresh, failed)
      and result.length() == max(failed - limits.step_percent, 0)
  }

  var stages = List<Stage>()
  for at, loss in limits.stages() {
    invariant stages.size == at
    invariant every done in 0..at {
      stages[done] == try_stage(plan, trial, losses[done])
        and stages[done].wear == losses[done]
        and stages[done].failure(limits) is none
        and bears(plan, limits, trial.fresh, stages[done].wear)
    }

    stage = try_stage(plan, trial, loss)
    stages.push(stage)
    if stage.failure(limits) is some(reason) {
      return Life { depth: trial.fresh.depth, stages, ended_by: reason }
    }
  }

  Life { depth: trial.fresh.depth, stages, ended_by: none }
}

fn try_stage(plan: Plan, trial: Trial, loss: Loss) -> Stage {
  proved require is_own_trial(trial, plan) and has_sensitivity(trial, plan)
  proved require plan.foil().life is some(limits) and loss <= limits.last_stage()

  claim if succeeds { result.wear == loss }
  claim if succeeds and plan.foil().life is some(limits) {
    (result.failure(limits) is none) == bears(plan, limits, trial.fresh, loss)
  }

  // The figures are those of a trial with this much wear.
  spec worn_groove = worn_by(trial.fresh.depth, loss)
  claim if succeeds {
    (result.finding is :pinched(_)) == is_pinched(plan.layout, worn_groove)
  }

  claim if succeeds and result.finding is :measured(reading) {
    plan.resolves(worn_groove)
      and emboss(plan, worn_groove) returns embossing
      and Trial { fresh: trial.fresh, worn: embossing }.verdict(plan.criteria())
        == :sensitivity(reading.drift)
      and reading.brightness == embossing.mean_brightness(plan.foil().beam_order)
  }

  proof resolves_stage(plan, trial.fresh.depth, loss)
  groove = worn_by(trial.fresh.depth, loss)
  if pinch_in_groove(plan.layout, groove) is some(size) {
    return Stage { wear: loss, finding: :pinched(size), has_settled: true }
  }

  // The trial has already run two of the grooves.
  worn = if groove == trial.fresh.depth {
    trial.fresh
  } else if groove == trial.worn.depth {
    trial.worn
  } else {
    emboss(plan, groove)
  }

  order = plan.foil().beam_order
  finding: Finding = if worn.is_balanced() {
    drift = wear.drift(trial.fresh, worn, order)
    :measured(Reading { drift, brightness: worn.mean_brightness(order) })
  } else {
    :unbalanced
  }

  Stage { wear: loss, finding, has_settled: worn.has_settled }
}

fn emboss(plan: Plan, depth: Nanometers) -> Embossing {
  proved require plan.resolves(depth)

  claim if succeeds { is_embossing_of(result, plan.foil(), depth) }

  // The beams are the solver's for this depth, each under its own color and polarization.
  claim if succeeds and solver.run(plan, depth, :along) returns solved {
    every at, color in result.colors { color.along == solved.budgets[at] }
  }

  claim if succeeds and solver.run(plan, depth, :across) returns solved {
    every at, color in result.colors { color.across == solved.budgets[at] }
  }

  runs = parallel.map(Polarization.all, polarization => solver.run(plan, depth, polarization))
  (along, across) = (runs[Int(Polarization.along)], runs[Int(Polarization.across)])
  var colors = List<Color>()
  for at, wavelength in plan.foil().wavelengths_nm {
    colors.push(Color { wavelength, along: along.budgets[at], across: across.budgets[at] })
  }

  Embossing { depth, colors, has_settled: along.has_settled and across.has_settled }
}
