// The results as tables, for a person to read.
import unicode { Align }
import ./criteria { Criteria, cell_to_judge }
import ./energy { Budget, Side }
import ./foil { Foil, LifeLimits, Percent }
import ./life { Life, Reason }
import ./orders
import ./phrases { neck_or_gap, needs_grid }
import ./pinch { Pinch }
import ./plan { Plan }
import ./results { Results }
import ./sweep
import ./units { Nanometers, percent, short }
import ./warnings
import ./wear { Color, Embossing, Trial }

const stopped_note = "stopped by max_wait_fs"

pub fn text(results: Results) -> Text {
  spec given = results.plan.foil()
  claim every trial in sweep.trials(results.outcomes) {
    result.contains(depth_section(given, trial.fresh))
  }

  claim result.contains(wear_table(results))
  claim if given.life is some(limits) { result.contains(life_section(limits, results.lives)) }
  claim if given.life is none {
    result.ends_with(conclusion(results.chosen_depth()))
  } else {
    result.ends_with(conclusion(results.chosen_depth()) + life_conclusion(results.lives))
  }

  // No doubtful figure is shown without its warning.
  claim every at, coating in given.coatings {
    if warnings.is_metal_at_wall(given, coating.material) {
      result.contains(warning_line(warnings.metal_at_wall(at + 1)))
    }
  }

  claim every at, coating in given.coatings {
    if warnings.is_outside_fit(given, coating.material) {
      coating.material.fit_name() is some(name)
        and result.contains(warning_line(warnings.outside_fit(at + 1, name)))
    }
  }

  claim if results.chosen_trial() is some(best) and warnings.is_dim_under_metal(given, best.fresh) {
    result.contains(warning_line(warnings.dim_beam(best.fresh.mean_brightness(given.beam_order))))
  }

  Results { plan, outcomes, lives, .. } = results
  foil = plan.foil()
  trials = sweep.trials(outcomes)
  var report =
    "Cells of {plan.layout.cell().to_fixed(3)} nm, and time steps of {plan.time_step} as.\n"
  report += "Along and across are the electric field's direction, relative to the grooves.\n"
  for at, trial in trials {
    // The prover can find this alone, but only by a long search.
    invariant every done in 0..at { report.contains(depth_section(foil, trials[done].fresh)) }

    report += depth_section(foil, trial.fresh)
  }

  report += "\nReflected order {foil.beam_order}, averaged over the colors, "
  report += "as the stamp loses {short_percent(foil.wear_percent)} of its depth\n"
  report += wear_table(results)
  if foil.life is some(limits) { report += life_section(limits, lives) }
  if trials.any(trial => trial.verdict(plan.criteria()) == :unbalanced)
      or lives.any(each_life => each_life.ended_by == :unbalanced) {
    report += grazing_hints(plan)
  }

  report += warning_lines(results.warnings())
  report += conclusion(results.chosen_depth())
  if foil.life is not none { report += life_conclusion(lives) }
  report
}

fn warning_lines(texts: [Text]) -> Text {
  claim every warning in texts { result.contains(warning_line(warning)) }

  var lines = ""
  for warning in texts { lines += warning_line(warning) }
  lines
}

fn warning_line(warning: Str) -> Text { "Warning: {warning}\n" }

fn conclusion(chosen: Nanometers?) -> Text {
  claim if chosen is some(depth) { result.ends_with(": {short(depth)} nm\n") }

  match chosen {
    some(depth) => "\nLeast sensitive to wear: {short(depth)} nm\n"
    none => "\nNo depth can be chosen.\n"
  }
}

fn life_conclusion(lives: [Life]) -> Text {
  claim if life.longest(lives) is some(named) {
    result.ends_with(
      ": {short(lives[named].depth)} nm, to {short_percent(lives[named].length())} wear\n"
    )
  } else {
    result.starts_with("No depth")
  }

  at = life.longest(lives) else return "No depth lasts one step.\n"
  "Longest life: {short(lives[at].depth)} nm, to {short_percent(lives[at].length())} wear\n"
}

fn short_percent(share: Percent) -> Text { "{share.text().without_trailing_zeros()}%" }

fn depth_section(foil: Foil, embossing: Embossing) -> Text {
  claim result.starts_with("\nDepth {short(embossing.depth)} nm\n")

  "\nDepth {short(embossing.depth)} nm\n" + unicode.format_table(beam_rows(foil, embossing), [
    :right,
    :left,
    :right,
    :right,
    :right,
    :right,
    :right,
  ])
}

fn beam_rows(foil: Foil, embossing: Embossing) -> List<List<Text>> {
  claim result.size > 0
    and result[1..] == embossing.colors.flat_map(color => color_rows(foil, color))

  titles: List<Text> = ["color", "light", "order", "angle", "brightness", "along", "across"]
  [titles] + embossing.colors.flat_map(color => color_rows(foil, color))
}

fn color_rows(foil: Foil, color: Color) -> List<List<Text>> {
  // There's a row for each beam, with its own brightness. The only others are the last two.
  spec routes = color.along.routes()
  claim result.size == routes.size + 2
    and every row in result { row.size == 7 and row[0] == "{short(color.wavelength)} nm" }
  claim result[routes.size][1] == "absorbed" and result[routes.size + 1][1] == "total"
  claim every at, route in routes {
    row = result[at]
    row[1] == route.side.name
      and row[2] == "{route.order}"
      and row[4] == percent(color.brightness(route.side, route.order))
      and row[5] == percent(color.along.brightness(route.side, route.order))
      and row[6] == percent(color.across.brightness(route.side, route.order))
  }

  name = "{short(color.wavelength)} nm"
  var rows = color.along.beams.map(beam => {
    angle = foil.angle_degrees(beam, color.wavelength)
    labels: List<Text> = [name, beam.side.name, "{beam.order}", "{angle.to_fixed(1)}°"]
    labels + shares(color, budget => budget.brightness(beam.side, beam.order))
  })

  rows.push([name, "absorbed", "", ""] + shares(color, budget => budget.absorbed))
  rows.push([name, "total", "", ""] + shares(color, budget => budget.total()))
  rows
}

// Shows a share for unpolarized light, and then for each polarization.
fn shares(color: Color, share: fn(Budget) -> Int) -> List<Text> {
  [percent(color.unpolarized(share)), percent(share(color.along)), percent(share(color.across))]
}

fn wear_table(results: Results) -> Text {
  unicode.format_table(wear_rows(results), [:right, :right, :right, :right, :left])
}

fn wear_rows(results: Results) -> List<List<Text>> {
  claim result.size == results.outcomes.size + 1 and every at, outcome in results.outcomes {
    match outcome {
      :ran(trial) =>
        result[at + 1] == wear_row(trial, results.plan.criteria(), results.chosen == at)
      :skipped(pinch) => result[at + 1] == skipped_row(pinch)
    }
  }

  criteria = results.plan.criteria()
  var rows: List<List<Text>> = [["depth", "new", "worn", "sensitivity"]]
  for at, outcome in results.outcomes {
    rows.push(match outcome {
      :ran(trial) => wear_row(trial, criteria, results.chosen == at)
      :skipped(pinch) => skipped_row(pinch)
    })
  }

  rows
}

fn skipped_row(pinch: Pinch) -> List<Text> {
  claim result.size == 5 and result[0] == "{short(pinch.depth)} nm"
  claim result[4].starts_with("not run") and every column in 1..4 { result[column] == "-" }

  reason = "{neck_or_gap(pinch.size)} when {pinch.stamp.name}"
  ["{short(pinch.depth)} nm", "-", "-", "-", "not run: {reason}"]
}

fn wear_row(trial: Trial, criteria: Criteria, is_chosen: Bool) -> List<Text> {
  claim result.size == 5 and result[0] == "{short(trial.fresh.depth)} nm"
  claim if trial.verdict(criteria) is :sensitivity(millionths) {
    result[3] == percent(millionths) and result[4].starts_with("chosen") == is_chosen
  } else {
    result[3] == "-"
  }

  var notes = List<Text>()
  sensitivity = match trial.verdict(criteria) {
    :sensitivity(millionths) => percent(millionths)
    :unbalanced => {
      notes.push(imbalance(trial))
      "-"
    }
    :too_dim => {
      notes.push("too dim to choose")
      "-"
    }
    :too_shallow => {
      notes.push("too shallow to judge: {needs_grid(cell_to_judge(trial.fresh.depth))}")
      "-"
    }
  }

  if is_chosen { notes.push("chosen") }
  if not trial.has_settled() { notes.push(stopped_note) }
  [
    "{short(trial.fresh.depth)} nm",
    percent(trial.fresh.mean_brightness(criteria.order)),
    percent(trial.worn.mean_brightness(criteria.order)),
    sensitivity,
    notes.join("; "),
  ]
}

// Names the first color that rules a depth out. The worn stamp's totals are shown nowhere else.
fn imbalance(trial: Trial) -> Text {
  (stamp, embossing) = if trial.fresh.is_balanced() {
    ("worn", trial.worn)
  } else {
    ("new", trial.fresh)
  }

  for color in embossing.colors {
    for budget in [color.along, color.across] {
      if budget.is_balanced() { continue }
      return "doesn't balance: {short(color.wavelength)} nm adds up to {percent(budget.total())} when {stamp}"
    }
  }

  panic("an unbalanced trial has an unbalanced color")
}

fn life_section(limits: LifeLimits, lives: [Life]) -> Text {
  claim result.ends_with(life_table(lives))

  "\nLife in steps of {short_percent(limits.step_percent)} "
    + "up to {short_percent(limits.limit_percent)}, "
    + "with at most {short_percent(limits.tolerance_percent)} drift "
    + "and at least {short_percent(limits.least_brightness_percent)} brightness\n"
    + life_table(lives)
}

fn life_table(lives: [Life]) -> Text {
  unicode.format_table(life_rows(lives), [:right, :right, :right, :left])
}

fn life_rows(lives: [Life]) -> List<List<Text>> {
  claim result.size == lives.size + 1 and every at, each_life in lives {
    result[at + 1] == life_row(each_life, life.longest(lives) == at)
  }

  longest = life.longest(lives)
  var rows: List<List<Text>> = [["depth", "life", "drift"]]
  for at, each_life in lives { rows.push(life_row(each_life, longest == at)) }
  rows
}

fn life_row(shown: Life, is_longest: Bool) -> List<Text> {
  claim result.size == 4 and result[0] == "{short(shown.depth)} nm"
  claim result[1] == short_percent(shown.length()) and result[2] == percent(shown.worst_drift())

  var note = match shown.ended_by {
    some(reason) => "ends at {short_percent(shown.last_stage().wear)}: {reason_note(reason)}"
    none => "lasts to the limit"
  }

  if is_longest { note += "; longest" }
  if not shown.has_settled() { note += "; {stopped_note}" }
  ["{short(shown.depth)} nm", short_percent(shown.length()), percent(shown.worst_drift()), note]
}

fn reason_note(reason: Reason) -> Text {
  match reason {
    :pinch(size) => neck_or_gap(size)
    :unbalanced => "doesn't balance"
    :drift(millionths) => "drifts {percent(millionths)}"
    :brightness(millionths) => "only {percent(millionths)} bright"
  }
}

fn grazing_hints(plan: Plan) -> Text {
  foil = plan.foil()
  var hints = ""
  for wavelength in foil.wavelengths_nm {
    for side in Side.all {
      index = foil.index_on(side)
      beam = "At {short(wavelength)} nm, {side.name} order"
      if orders.grazing(foil.period_nm, wavelength, index) is some(order) {
        hints += "{beam} {order} grazes the foil, which can upset the balance. "
        hints += "Try a wavelength 1% away.\n"
      } else if orders.stray(foil.period_nm, wavelength, index, plan.layout.columns)
          is some(order) {
        hints += "{beam} {order} nearly grazes the foil, and this grid may lose light to it. "
        hints += "Try a finer grid, or a longer wavelength.\n"
      }
    }
  }

  hints
}
