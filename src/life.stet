// Judges how much wear each depth can bear, and picks the one that lasts longest.
import ./foil { LifeLimits, Loss, Percent }
import ./units { Nanometers }

// Both are in millionths. Drift is the sensitivity to this much wear, and brightness is the worn
// beam's, averaged over the colors.
pub data Reading { drift: Int, brightness: Int }

// A groove that a wall pinches isn't simulated, and one that doesn't balance isn't read.
pub type Finding = pinched(size: Nanometers) | unbalanced | measured(Reading)

// `has_settled` is false if a run was stopped by the time limit.
pub data Stage { wear: Loss, finding: Finding, has_settled: Bool }

pub type Reason = pinch(size: Nanometers) | unbalanced | drift(Int) | brightness(Int)

// It has each stage through the first that fails. If one did, `ended_by` says why.
pub data Life { depth: Nanometers, stages: List<Stage>, ended_by: Reason? }
  where not stages.is_empty()

fn millionths(share: Percent) -> Int { share.units * 100 }

// Returns the first reason that this stage fails for, or none if it passes.
pub fn Stage.failure(self, limits: LifeLimits) -> Reason? {
  // A hundredth of a percent is 100 millionths.
  spec most_drift = limits.tolerance_percent.units * 100
  spec least_brightness = limits.least_brightness_percent.units * 100
  claim (result is none)
    == (@finding is :measured(reading)
      and reading.drift <= most_drift
      and reading.brightness >= least_brightness)

  match @finding {
    :pinched(size) => :pinch(size)
    :unbalanced => :unbalanced
    :measured(reading) if reading.drift > millionths(limits.tolerance_percent) =>
      :drift(reading.drift)
    :measured(reading) if reading.brightness < millionths(limits.least_brightness_percent) =>
      :brightness(reading.brightness)
    :measured(_) => none
  }
}

pub fn Stage.reading(self) -> Reading? {
  if @finding is :measured(reading) { reading } else { none }
}

pub fn Life.last_stage(self) -> read Stage { @stages[@stages.size - 1] }

pub fn Life.passed(self) -> [Stage] {
  if @ended_by is none { @stages } else { @stages[..@stages.size - 1] }
}

// Returns the wear at the last stage that passed, which is 0 if even the new stamp failed.
pub fn Life.length(self) -> Loss { @passed().last()?.wear else 0 }

// Only the stages that passed count, so it's 0 if none did.
pub fn Life.worst_drift(self) -> Int {
  claim every stage in @passed() {
    if stage.finding is :measured(reading) { reading.drift <= result }
  }

  claim result == 0 or any stage in @passed() {
    stage.finding is :measured(reading) and reading.drift == result
  }

  @passed().filter_map(stage => stage.reading()?.drift).max() else 0
}

pub fn Life.has_settled(self) -> Bool { @stages.all(stage => stage.has_settled) }

fn Life.beats(self, other: Life) -> Bool {
  if @length() != other.length() { return @length() > other.length() }
  if @worst_drift() != other.worst_drift() { return @worst_drift() < other.worst_drift() }
  @depth < other.depth
}

// Returns the position of the life to name, or none if no depth lasts one step.
pub fn longest(lives: [Life]) -> Size? {
  claim (result is none) == every life in lives { life.length() == 0 }

  // No depth outlasts the one that's named.
  claim if result is some(named) {
    named < lives.size and every life in lives { life.length() <= lives[named].length() }
  }

  // A tie goes to the smaller worst drift, and then to the shallower depth.
  claim if result is some(named) {
    every life in lives {
      if life.length() == lives[named].length() {
        (lives[named].worst_drift(), lives[named].depth) <= (life.worst_drift(), life.depth)
      }
    }
  }

  var best: Size? = none
  for at, life in lives {
    if life.length() > 0 and (best is not some(leader) or life.beats(lives[leader])) { best = at }
  }

  best
}

// Reordering the lives doesn't change the depth that's named.
pub proof fn longest_ignores_order(lives: [Life], reordered: [Life]) {
  require is_permutation(lives, reordered)

  claim longest(lives).map(at => lives[at].depth)
    == longest(reordered).map(at => reordered[at].depth)
}
