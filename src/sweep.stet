// Simulates every depth in the range, with a new stamp and a worn one, on all the cores.
import parallel
import ./mesh { Polarization }
import ./plan { Plan }
import ./solver
import ./units { Nanometers }
import ./wear { Color, Embossing, Trial }

// Returns a trial for each depth, from the shallowest.
pub fn run(plan: Plan) -> List<Trial> {
  depths = plan.foil.depths_nm.list()
  parallel.map(depths, depth => {
    both: List<Nanometers> = [depth, plan.foil.worn_depth(depth)]
    embossings = parallel.map(both, each_depth => emboss(plan, each_depth))
    Trial { fresh: embossings[0], worn: embossings[1] }
  })
}

fn emboss(plan: Plan, depth: Nanometers) -> Embossing {
  runs = parallel.map(Polarization.all, polarization => solver.run(plan, depth, polarization))
  (along, across) = (runs[Int(Polarization.along)], runs[Int(Polarization.across)])
  var colors = List<Color>()
  for at, wavelength in plan.foil.wavelengths_nm {
    colors.push(Color { wavelength, along: along.budgets[at], across: across.budgets[at] })
  }

  Embossing { depth, colors, has_settled: along.has_settled and across.has_settled }
}
