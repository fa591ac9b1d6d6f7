// grooves [--json] FOIL
//
// Predicts the beams that leave an embossed foil, and picks the depth least sensitive to stamp
// wear.
import cli
import io
import system
import ./criteria { can_judge }
import ./detector
import ./export
import ./foil
import ./life
import ./pinch { is_pinched }
import ./plan { Plan }
import ./report
import ./sweep
import ./wear

// Predicts the brightness and direction of each color that an embossed foil reflects, and picks the
// depth that's least sensitive to stamp wear.
data Options {
  foil: cli.FileOrDash,  // a JSON file that describes the foil, or - for standard input
  json: Bool,            // print JSON, which also has every beam of the worn stamp
}

Options is cli.Cli { foil as "FOIL" }

const nothing_chosen = 1
const refused = 2
const output_lost = 3

fn complain(exit_code: u8, message: Str) -> u8 {
  io.report(exit_code, "grooves: {system.unquoted_line(message)}")
}

fn complain_of_divergence() -> u8 {
  complain(nothing_chosen, "the fields grew without bound, so no depth can be chosen")
}

fn main() -> u8 {
  // The only results that are printed are for the foil that was read.
  claim never uses Stdout except [print_results, cli.read, cli.report]
  claim before print_results(planned, _) {
    any foil.read(_) returned wanted { planned.foil() == wanted }
  }

  claim every print_results(_, _) returned exit_code { result == exit_code }

  options = cli.read<Options>("grooves") catch e { return cli.report(e) }
  source = io.reader_or_stdin(options.foil.path()).read_all() catch e {
    return complain(refused, "{e}")
  }

  given = foil.read(source) catch e { return complain(refused, "{options.foil.text()}: {e}") }
  plan = Plan(given) catch refusal { return complain(refused, refusal.message()) }
  print_results(plan, options.json)
}

// Returns the exit code.
fn print_results(plan: Plan, is_json: Bool) -> u8 {
  // What's printed is this plan's outcomes, with the choice that its own beam makes among them.
  claim if result != output_lost
      and sweep.run(plan) returns outcomes
      and sweep.lives(plan, outcomes) returns lives {
    chosen = wear.choose(sweep.trials(outcomes), plan.criteria())
    expected = if is_json {
      export.text(plan, outcomes, chosen, lives)
    } else {
      report.text(plan, outcomes, chosen, lives)
    }

    has_answer =
      chosen is not none and (plan.foil().life is none or life.longest(lives) is not none)
    io.printed() == expected.bytes and result == if has_answer { 0 } else { 1 }
  }

  // Nobody is told that all went well if the light didn't add up at any depth.
  claim if result == 0 {
    sweep.run(plan) returns outcomes
      and sweep.trials(outcomes)
        .any(trial => trial.fresh.is_balanced() and trial.worn.is_balanced())
  }

  // Nobody is told to emboss a depth that a wall pinches, new or worn.
  claim if sweep.run(plan) returns outcomes {
    trials = sweep.trials(outcomes)
    if wear.choose(trials, plan.criteria()) is some(at) {
      not is_pinched(plan.layout, trials[at].fresh.depth)
        and not is_pinched(plan.layout, trials[at].worn.depth)
    }
  }

  // Under a metal, nobody is told to emboss a depth of under 20 cells.
  claim if sweep.run(plan) returns outcomes {
    trials = sweep.trials(outcomes)
    if wear.choose(trials, plan.criteria()) is some(at) {
      can_judge(plan.layout, trials[at].fresh.depth)
    }
  }

  outcomes = sweep.run(plan) catch detector.Diverged(_) { return complain_of_divergence() }
  chosen = wear.choose(sweep.trials(outcomes), plan.criteria())

  // The prover can find this alone, but only by a long search.
  prove if chosen is some(at) {
    best = sweep.trials(outcomes)[at]
    best.fresh.is_balanced() and best.worn.is_balanced() and outcomes.has(:ran(best))
  }

  lives = sweep.lives(plan, outcomes) catch detector.Diverged(_) { return complain_of_divergence() }
  output = if is_json {
    export.text(plan, outcomes, chosen, lives)
  } else {
    report.text(plan, outcomes, chosen, lives)
  }

  io.with_stdout(print => print(output)) catch e {
    return complain(output_lost, "the output is incomplete: {e}")
  }

  lacks_life = plan.foil().life is not none and life.longest(lives) is none
  if chosen is none or lacks_life { nothing_chosen } else { 0 }
}
