// The results as tables, for a person to read.
import unicode { Align }
import ./energy { Budget, Side }
import ./foil { Foil }
import ./orders
import ./plan { Plan }
import ./units { Length, short }
import ./wear { Color, Embossing, Trial }

pub fn text(plan: Plan, trials: [Trial], chosen: Size?) -> Text {
  foil = plan.foil
  var report = "Cells of {plan.cell().to_fixed(3)} nm, and time steps of {plan.time_step} as.\n"
  report += "Along and across are the electric field's direction, relative to the grooves.\n"
  for trial in trials {
    report += "\nDepth {short(trial.fresh.depth)} nm\n" + beam_table(foil, trial.fresh)
  }

  report += "\nReflected order {foil.beam_order}, averaged over the colors, "
  report += "as the stamp loses {foil.wear_percent.text().without_trailing_zeros()}% of its depth\n"
  report += wear_table(trials, foil.beam_order, chosen)
  if trials.any(trial => trial.verdict(foil.beam_order) == :unbalanced) {
    report += grazing_hints(foil)
  }

  report + match chosen {
    some(at) => "\nLeast sensitive to wear: {short(trials[at].fresh.depth)} nm\n"
    none => "\nNo depth can be chosen.\n"
  }
}

fn percent(millionths: Int) -> Text { "{(F64(millionths) / 10_000.0).to_fixed(2)}%" }

fn beam_table(foil: Foil, embossing: Embossing) -> Text {
  var rows: List<List<Text>> = [
    ["color", "light", "order", "angle", "brightness", "along", "across"],
  ]
  for color in embossing.colors {
    name = "{short(color.wavelength)} nm"
    for beam in color.along.beams {
      angle = foil.angle_degrees(beam, color.wavelength)
      labels: List<Text> = [name, beam.side.name, "{beam.order}", "{angle.to_fixed(1)}°"]
      rows.push(labels + shares(color, budget => budget.brightness(beam.side, beam.order)))
    }

    rows.push([name, "absorbed", "", ""] + shares(color, budget => budget.absorbed))
    rows.push([name, "total", "", ""] + shares(color, budget => budget.total()))
  }

  unicode.format_table(rows, [:right, :left, :right, :right, :right, :right, :right])
}

// Shows a share for unpolarized light, and then for each polarization.
fn shares(color: Color, share: fn(Budget) -> Int) -> List<Text> {
  [percent(color.unpolarized(share)), percent(share(color.along)), percent(share(color.across))]
}

fn wear_table(trials: [Trial], order: Int, chosen: Size?) -> Text {
  var rows: List<List<Text>> = [["depth", "new", "worn", "sensitivity"]]
  for at, trial in trials {
    var notes = List<Text>()
    sensitivity = match trial.verdict(order) {
      :sensitivity(millionths) => percent(millionths)
      :unbalanced => {
        notes.push(imbalance(trial))
        "-"
      }
      :too_dim => {
        notes.push("too dim to choose")
        "-"
      }
    }

    if chosen == at { notes.push("chosen") }
    if not trial.has_settled() { notes.push("stopped by max_wait_fs") }
    rows.push([
      "{short(trial.fresh.depth)} nm",
      percent(mean_brightness(trial.fresh, order)),
      percent(mean_brightness(trial.worn, order)),
      sensitivity,
      notes.join("; "),
    ])
  }

  unicode.format_table(rows, [:right, :right, :right, :right, :left])
}

fn mean_brightness(embossing: Embossing, order: Int) -> Int {
  embossing.colors.sum(color => color.brightness(:reflected, order)) / embossing.colors.size
}

// Names the first color that rules a depth out. The worn stamp's totals are shown nowhere else.
fn imbalance(trial: Trial) -> Text {
  (stamp, embossing) = if trial.fresh.is_balanced() {
    ("worn", trial.worn)
  } else {
    ("new", trial.fresh)
  }

  for color in embossing.colors {
    for budget in [color.along, color.across] {
      if budget.is_balanced() { continue }
      return "doesn't balance: {short(color.wavelength)} nm adds up to {percent(budget.total())} when {stamp}"
    }
  }

  panic("an unbalanced trial has an unbalanced color")
}

fn grazing_hints(foil: Foil) -> Text {
  var hints = ""
  for wavelength in foil.wavelengths_nm {
    for side in Side.all {
      order = orders.grazing(foil.period_nm, wavelength, foil.index_on(side)) else continue
      hints += "At {short(wavelength)} nm, {side.name} order {order} grazes the foil, which can upset "
      hints += "the balance. Try a wavelength 1% away.\n"
    }
  }

  hints
}
