// grooves [--json] FOIL
//
// Predicts the beams that leave an embossed foil, and picks the depth least sensitive to stamp
// wear.
import cli
import io
import system
import ./detector
import ./export
import ./foil
import ./life
import ./plan { Plan }
import ./report
import ./results { Results }

// Predicts the brightness and direction of each color that an embossed foil reflects, and picks the
// depth that's least sensitive to stamp wear.
data Options {
  foil: cli.FileOrDash,  // a JSON file that describes the foil, or - for standard input
  json: Bool,            // print JSON, which also has every beam of the worn stamp
}

Options is cli.Cli { foil as "FOIL" }

const nothing_chosen = 1
const refused = 2
const output_lost = 3

fn complain(exit_code: u8, message: Str) -> u8 {
  io.report(exit_code, "grooves: {system.unquoted_line(message)}")
}

fn main() -> u8 {
  // The only results that are printed are for the foil that was read.
  claim never uses Stdout except [print_results, cli.read, cli.report]
  claim before print_results(planned, _) {
    any foil.read(_) returned wanted { planned.foil() == wanted }
  }

  claim every print_results(_, _) returned exit_code { result == exit_code }

  options = cli.read<Options>("grooves") catch e { return cli.report(e) }
  source = io.reader_or_stdin(options.foil.path()).read_all() catch e {
    return complain(refused, "{e}")
  }

  given = foil.read(source) catch e { return complain(refused, "{options.foil.text()}: {e}") }
  plan = Plan(given) catch refusal { return complain(refused, refusal.message()) }
  print_results(plan, options.json)
}

// Returns the exit code.
fn print_results(plan: Plan, is_json: Bool) -> u8 {
  // What's printed is this plan's results, and the exit code says whether they name a depth.
  claim if result != output_lost and Results(plan) returns found {
    expected = if is_json { export.text(found) } else { report.text(found) }
    has_life = plan.foil().life is none or life.longest(found.lives) is not none
    io.printed() == expected.bytes
      and result == if found.chosen is not none and has_life { 0 } else { 1 }
  }

  // Nobody is told that all went well unless the chosen depth's light added up.
  claim if result == 0 {
    Results(plan) returns found
      and found.chosen_trial() is some(best)
      and best.fresh.is_balanced()
      and best.worn.is_balanced()
  }

  results = Results(plan) catch detector.Diverged(_) {
    return complain(nothing_chosen, "the fields grew without bound, so no depth can be chosen")
  }

  output = if is_json { export.text(results) } else { report.text(results) }
  io.with_stdout(print => print(output)) catch e {
    return complain(output_lost, "the output is incomplete: {e}")
  }

  if results.has_answer() { 0 } else { nothing_chosen }
}
