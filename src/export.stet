// The results as JSON, for another program to read. Shares are fractions of the incoming light.
import json { Json }
import ./criteria { Criteria }
import ./energy { Budget, Route, Side }
import ./foil { Foil, Loss }
import ./life
import ./pinch { Pinch, Stamp }
import ./plan { Plan }
import ./results { Results }
import ./stability { TimeStep }
import ./sweep
import ./units { Length, Nanometers }
import ./warnings
import ./wear { Trial }

data Document {
  cell_nm: F64,
  time_step_as: TimeStep,
  beam_order: Int,
  chosen_depth_nm: Nanometers?,
  depths: List<Depth>,
  skipped: List<Skipped>,
  warnings: List<Text>,
  // It's left out unless the foil asks for it. A single optional would be written as null.
  life: Lives??,
}

data Depth { status: Status, sensitivity: F64?, new: Embossing, worn: Embossing }

type Status = usable | unbalanced | too_dim | too_shallow

data Skipped { depth_nm: Length, stamp: Stamp, pinch_nm: Nanometers }

data Embossing { depth_nm: Nanometers, is_balanced: Bool, has_settled: Bool, colors: List<Color> }

data Color {
  wavelength_nm: Length,
  beams: List<Beam>,
  reflected: Light,
  transmitted: Light,
  absorbed: Light,
}

data Beam { side: Side, order: Int, angle_degrees: F64, brightness: Light }

data Light { unpolarized: F64, along: F64, across: F64 }

data Lives { chosen_depth_nm: Nanometers?, depths: List<Life> }

data Life {
  depth_nm: Nanometers,
  life_percent: Loss,
  ended_by: Reason?,
  has_settled: Bool,
  stages: List<Stage>,
}

type Reason = pinch | unbalanced | drift | brightness

data Stage { wear_percent: Loss, drift: F64, brightness: F64 }

Document is Json { writes_null = true }
Depth is Json { writes_null = true }
Lives is Json { writes_null = true }
Life is Json { writes_null = true }

pub fn text(results: Results) -> Text {
  claim json.means(result, document(results))

  json.encode(document(results)) + "\n"
}

fn document(results: Results) -> Document {
  spec given = results.plan.foil()
  spec ran = sweep.trials(results.outcomes)
  claim result.depths.size == ran.size
    and every at, shown in result.depths { shows_trial(shown, ran[at], results.plan.criteria()) }

  claim result.skipped.map(shown => Pinch {
    depth: shown.depth_nm,
    stamp: shown.stamp,
    size: shown.pinch_nm,
  }) == sweep.pinches(results.outcomes)

  claim result.warnings == warnings.list(given, results.chosen_trial()?.fresh)
  claim if results.chosen_trial() is some(best) and warnings.is_dim_under_metal(given, best.fresh) {
    result.warnings.has(warnings.dim_beam(best.fresh.mean_brightness(given.beam_order)))
  }

  claim result.beam_order == given.beam_order
  claim result.chosen_depth_nm == results.chosen_depth()
  claim if given.life is none {
    result.life is none
  } else {
    result.life is some(some(shown)) and shows_lives(shown, results.lives)
  }

  Results { plan, outcomes, lives, .. } = results
  Document {
    cell_nm: plan.layout.cell(),
    time_step_as: plan.time_step,
    beam_order: plan.foil().beam_order,
    chosen_depth_nm: results.chosen_depth(),
    depths: sweep.trials(outcomes).map(trial => depth(plan, trial)),
    skipped: sweep.pinches(outcomes)
      .map(pinch => Skipped { depth_nm: pinch.depth, stamp: pinch.stamp, pinch_nm: pinch.size }),
    warnings: results.warnings(),
    life: if plan.foil().life is none { none } else { some(some(all_lives(lives))) },
  }
}

spec fn shows_trial(shown: Depth, trial: Trial, criteria: Criteria) -> Bool {
  shows_embossing(shown.new, trial.fresh)
    and shows_embossing(shown.worn, trial.worn)
    and match trial.verdict(criteria) {
      :sensitivity(millionths) => shown.status == :usable
        and shown.sensitivity is some(value)
        and identical(value, fraction(millionths))
      :unbalanced => shown.status == :unbalanced and shown.sensitivity is none
      :too_dim => shown.status == :too_dim and shown.sensitivity is none
      :too_shallow => shown.status == :too_shallow and shown.sensitivity is none
    }
}

spec fn shows_embossing(shown: Embossing, source: wear.Embossing) -> Bool {
  shown.depth_nm == source.depth
    and shown.is_balanced == source.is_balanced()
    and shown.colors.size == source.colors.size
    and every at, each_color in shown.colors { shows_color(each_color, source.colors[at]) }
}

// Whether it has the same beams as the source, each with its own brightness.
spec fn shows_color(shown: Color, source: wear.Color) -> Bool {
  shown.wavelength_nm == source.wavelength
    and shown.beams.map(beam => Route { side: beam.side, order: beam.order })
      == source.along.routes()
    and every beam in shown.beams {
      identical(beam.brightness.unpolarized, fraction(source.brightness(beam.side, beam.order)))
        and identical(
          beam.brightness.along,
          fraction(source.along.brightness(beam.side, beam.order)),
        )
        and identical(
          beam.brightness.across,
          fraction(source.across.brightness(beam.side, beam.order)),
        )
    }
}

fn fraction(millionths: Int) -> F64 { F64(millionths) / 1e6 }

fn depth(plan: Plan, trial: Trial) -> Depth {
  claim shows_trial(result, trial, plan.criteria())

  (status, sensitivity): (Status, F64?) = match trial.verdict(plan.criteria()) {
    :sensitivity(millionths) => (:usable, fraction(millionths))
    :unbalanced => (:unbalanced, none)
    :too_dim => (:too_dim, none)
    :too_shallow => (:too_shallow, none)
  }

  Depth {
    status,
    sensitivity,
    new: embossing(plan.foil(), trial.fresh),
    worn: embossing(plan.foil(), trial.worn),
  }
}

fn embossing(foil: Foil, source: wear.Embossing) -> Embossing {
  claim shows_embossing(result, source)

  Embossing {
    depth_nm: source.depth,
    is_balanced: source.is_balanced(),
    has_settled: source.has_settled,
    colors: source.colors.map(each_color => color(foil, each_color)),
  }
}

fn color(foil: Foil, source: wear.Color) -> Color {
  claim shows_color(result, source)

  beams = source.along.beams.map(beam => Beam {
    side: beam.side,
    order: beam.order,
    angle_degrees: foil.angle_degrees(beam, source.wavelength),
    brightness: light(source, budget => budget.brightness(beam.side, beam.order)),
  })

  Color {
    wavelength_nm: source.wavelength,
    beams,
    reflected: light(source, budget => budget.leaving(:reflected)),
    transmitted: light(source, budget => budget.leaving(:transmitted)),
    absorbed: light(source, budget => budget.absorbed),
  }
}

fn light(source: wear.Color, share: fn(Budget) -> Int) -> Light {
  Light {
    unpolarized: fraction(source.unpolarized(share)),
    along: fraction(share(source.along)),
    across: fraction(share(source.across)),
  }
}

// Whether it has each depth with its own life, and names the longest.
spec fn shows_lives(shown: Lives, source: [life.Life]) -> Bool {
  shown.depths.size == source.size
    and every at, each_life in shown.depths {
      each_life.depth_nm == source[at].depth and each_life.life_percent == source[at].length()
    }
    and match life.longest(source) {
      some(named) => shown.chosen_depth_nm == source[named].depth
      none => shown.chosen_depth_nm is none
    }
}

fn all_lives(source: [life.Life]) -> Lives {
  claim shows_lives(result, source)

  Lives {
    chosen_depth_nm: life.longest(source).map(at => source[at].depth),
    depths: source.map(one_life),
  }
}

fn one_life(source: life.Life) -> Life {
  Life {
    depth_nm: source.depth,
    life_percent: source.length(),
    ended_by: source.ended_by.map(reason),
    has_settled: source.has_settled(),
    stages: source.stages.filter_map(stage),
  }
}

fn reason(source: life.Reason) -> Reason {
  match source {
    :pinch(_) => :pinch
    :unbalanced => :unbalanced
    :drift(_) => :drift
    :brightness(_) => :brightness
  }
}

// Returns none for a stage that was pinched or didn't balance.
fn stage(source: life.Stage) -> Stage? {
  reading = try source.reading()
  Stage {
    wear_percent: source.wear,
    drift: fraction(reading.drift),
    brightness: fraction(reading.brightness),
  }
}
