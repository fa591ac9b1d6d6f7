// All that's found out about a foil, for the report or the JSON to show.
import ./criteria { can_judge }
import ./life { Life }
import ./pinch { is_pinched }
import ./plan { Plan }
import ./sweep
import ./units { Nanometers }
import ./warnings
import ./wear { Outcome, Trial }

pub type Results {
  pub readonly plan: read Plan,
  pub readonly outcomes: List<Outcome>,
  // A position among the outcomes, which is also a row of the wear table.
  pub readonly chosen: Size?,
  pub readonly lives: List<Life>,
}
  claim @chosen == wear.choose(@outcomes, @plan.criteria())

// Runs every simulation that the plan calls for. It fails if any of them diverges.
pub fn Results.new(plan: Plan) -> Results {
  claim if succeeds {
    result.plan == plan and sweep.run(plan) returns outcomes and result.outcomes == outcomes
  }

  claim if sweep.run(plan) returns outcomes and sweep.lives(plan, outcomes) returns lives {
    succeeds and result.lives == lives
  }

  // Nobody is told to emboss a depth that a wall pinches, new or worn, or that's under 20 cells
  // under a metal.
  claim if succeeds and result.chosen_trial() is some(best) {
    not is_pinched(plan.layout, best.fresh.depth)
      and not is_pinched(plan.layout, best.worn.depth)
      and can_judge(plan.layout, best.fresh.depth)
  }

  // A list may give the chosen depth twice, and it's the first that's chosen.
  claim if succeeds and result.chosen is some(chosen) {
    every at in 0..chosen {
      result.outcomes[at].depth() != result.outcomes[chosen].depth()
    }
  }

  outcomes = sweep.run(plan)
  chosen = wear.choose(outcomes, plan.criteria())

  // Rows of one depth have one outcome, since it depends on nothing else.
  spec depths = plan.foil().depths_nm.list()
  prove every at, outcome in outcomes { outcome.depth() == depths[at] }

  // The same outcome in an earlier row would tie, and a tie goes to the earliest.
  prove if chosen is some(best) {
    every at in 0..best { outcomes[at] != outcomes[best] }
  }

  lives = sweep.lives(plan, outcomes)
  Results { plan, outcomes, chosen, lives }
}

pub fn Results.chosen_trial(self) -> read Trial? {
  claim match @chosen {
    some(at) => result is some(trial) and @outcomes[at] == :ran(trial)
    none => result is none
  }

  if @chosen is some(at) and @outcomes[at] is :ran(trial) { trial } else { none }
}

pub fn Results.chosen_depth(self) -> Nanometers? {
  claim result == @chosen.map(at => @outcomes[at].depth())

  @chosen_trial()?.fresh.depth
}

pub fn Results.warnings(self) -> List<Text> { warnings.list(@plan.foil(), @chosen_trial()?.fresh) }

// Whether a depth is chosen and, if the foil asks for life, one is named for that too.
pub fn Results.has_answer(self) -> Bool {
  @chosen is not none and (@plan.foil().life is none or life.longest(@lives) is not none)
}
