// Simulates every depth in the range, with a new stamp and a worn one, on all the cores.
import parallel
import ./mesh { Polarization }
import ./plan { Plan, resolves_range }
import ./solver
import ./units { Length, Nanometers }
import ./wear { Color, Embossing, Trial }

// Returns a trial for each depth, from the shallowest.
pub fn run(plan: Plan) -> List<Trial> {
  parallel.map(plan.foil.depths_nm.list(), depth => try_depth(plan, depth))
}

fn try_depth(plan: Plan, depth: Length) -> Trial {
  proved require plan.foil.depths_nm.from <= depth <= plan.foil.depths_nm.deepest()

  proof resolves_range(plan, depth)
  both: List<Nanometers> = [depth, plan.foil.worn_depth(depth)]
  embossings = parallel.map(both, each_depth => emboss(plan, each_depth))
  Trial { fresh: embossings[0], worn: embossings[1] }
}

fn emboss(plan: Plan, depth: Nanometers) -> Embossing {
  proved require plan.resolves(depth)

  runs = parallel.map(Polarization.all, polarization => solver.run(plan, depth, polarization))
  (along, across) = (runs[Int(Polarization.along)], runs[Int(Polarization.across)])
  var colors = List<Color>()
  for at, wavelength in plan.foil.wavelengths_nm {
    colors.push(Color { wavelength, along: along.budgets[at], across: across.budgets[at] })
  }

  Embossing { depth, colors, has_settled: along.has_settled and across.has_settled }
}
