// grooves [--json] FOIL
//
// Predicts the beams that leave an embossed foil, and picks the depth least sensitive to stamp
// wear.
import cli
import io
import system
import ./detector
import ./export
import ./foil
import ./plan { Plan }
import ./report
import ./sweep
import ./wear

// Predicts the brightness and direction of each color that an embossed foil reflects, and picks the
// depth that's least sensitive to stamp wear.
data Options {
  foil: cli.FileOrDash,  // a JSON file that describes the foil, or - for standard input
  json: Bool,            // print JSON, which also has every beam of the worn stamp
}

Options is cli.Cli { foil as "FOIL" }

const nothing_chosen = 1
const refused = 2
const output_lost = 3

fn complain(exit_code: u8, message: Str) -> u8 {
  io.report(exit_code, "grooves: {system.unquoted_line(message)}")
}

fn main() -> u8 {
  options = cli.read<Options>("grooves") catch e { return cli.report(e) }
  source = io.reader_or_stdin(options.foil.path()).read_all() catch e {
    return complain(refused, "{e}")
  }

  given = foil.read(source) catch e { return complain(refused, "{options.foil.text()}: {e}") }
  plan = Plan(given) catch refusal { return complain(refused, refusal.message()) }
  trials = sweep.run(plan) catch detector.Diverged(_) {
    return complain(nothing_chosen, "the fields grew without bound, so no depth can be chosen")
  }

  chosen = wear.choose(trials, plan.foil.beam_order)
  output = if options.json {
    export.text(plan, trials, chosen)
  } else {
    report.text(plan, trials, chosen)
  }

  io.with_stdout(print => print(output)) catch e {
    return complain(output_lost, "the output is incomplete: {e}")
  }

  if chosen is none { nothing_chosen } else { 0 }
}
