// One run: a pulse strikes the foil head-on, and the fields are stepped until the light has left.
import ./absorber { Absorber }
import ./detector { Detector }
import ./energy { Budget }
import ./mesh { Mesh, Polarization }
import ./plan { Plan }
import ./pulse { Pulse }
import ./units { Nanometers }

// A run has settled when a round moves no beam by more than 0.02% of the incoming light, and no
// more than 0.1% is unaccounted for.
const settled_change = 200
const settled_excess = 1000

// There's a budget for each wavelength. A run that hasn't settled was stopped by `max_wait_fs`.
pub data Run { budgets: List<Budget>, has_settled: Bool }

pub fn run(plan: Plan, depth: Nanometers, polarization: Polarization) -> Run {
  proved require plan.resolves(depth)

  claim if succeeds { plan.foil().has_budgets(result.budgets) }

  pulse = Pulse(plan.frequencies())
  mesh = Mesh(plan, depth, absorber_for(plan, pulse))
  var fields = mesh.fields(polarization)
  var detector = Detector(plan, mesh, polarization, fields.electrons())

  interval = pulse.sampling_interval()
  deadline = pulse.duration() + (plan.foil().max_wait_fs * 1_000_000).ceil_div(plan.time_step.units)
  shortest_round = max(pulse.duration() / 2, 2 * echo_time(plan, mesh))
  var now = 0, previous: List<Budget>? = none
  loop {
    // The first round starts with the pulse, which mustn't be faded.
    fade_start = max(now, pulse.duration())
    end = round_end(fade_start, shortest_round, deadline)
    detector.start_round()
    for step in now..end {
      fields.step()
      if step < pulse.duration() {
        amplitude = pulse.amplitude(step)
        fields.drive_row(mesh.source_row, _ => amplitude)
      }

      if step % interval == 0 {
        detector.record(fields, step, F64(max(step - fade_start, 0)) / F64(end - fade_start))
      }
    }

    now = end
    budgets = detector.budgets()
    has_settled = previous is some(before) and is_settled(before, budgets)
    if has_settled or now == deadline { return Run { budgets, has_settled } }
    previous = budgets
  }
}

fn absorber_for(plan: Plan, pulse: Pulse) -> Absorber {
  longest = plan.foil().wavelengths_nm.max() else panic("no wavelengths")
  Absorber(units.nanometers(longest) / plan.layout.cell(), pulse.frequency)
}

// Returns the most steps that light can take straight through the foil and back. A shorter round
// could end between two echoes, and take the lull for the end.
fn echo_time(plan: Plan, mesh: Mesh) -> Int {
  index = plan.foil().media().map(medium => medium.index).max() else panic("no media")
  path = 2.0 * F64(mesh.source_row - mesh.base_row) * units.ratio(index)
  (path / mesh.grid.courant).ceil().to_int() else panic("a foil is finite")
}

// Rounds grow, since a longer fade tells closer colors apart. For the same reason, a short
// remainder joins the last round.
fn round_end(start: Int, shortest: Int, deadline: Int) -> Int {
  length = max(shortest, start / 2)
  if start + 2 * length > deadline { deadline } else { start + length }
}

fn is_settled(before: [Budget], after: [Budget]) -> Bool {
  for color, budget in after {
    if budget.excess().abs() > settled_excess { return false }
    for at, beam in budget.beams {
      if (beam.brightness - before[color].beams[at].brightness).abs() > settled_change {
        return false
      }
    }
  }

  true
}
