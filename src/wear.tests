import ./embossings { budget, reflecting }
import ./energy { Share }

const first_order = Criteria { order: 1, least_depth: 50 }

fn trial(fresh: [Share], worn: [Share]) -> Trial {
  Trial { fresh: reflecting(1, fresh), worn: reflecting(1, worn) }
}

fn choice(trials: [Trial], criteria: Criteria = first_order) -> Size? {
  choose(trials.map(each_trial => :ran(each_trial)), criteria)
}

test "sensitivity is the change in every color, over the beam's brightness" {
  expect trial([200_000], [190_000]).verdict(first_order) == :sensitivity(50_000)
  expect trial([200_000, 300_000], [210_000, 290_000]).verdict(first_order) == :sensitivity(40_000)
  expect trial([200_000, 0], [190_000, 0]).verdict(first_order) == :sensitivity(50_000)
}

test "unpolarized light is the mean of the two polarizations" {
  color = Color { wavelength: 500, along: budget(1, 100_000), across: budget(1, 300_000) }
  expect color.brightness(:reflected, 1) == 200_000
  expect color.brightness(:transmitted, 1) == 100_000
  expect color.brightness(:reflected, -1) == 0
}

test "a faint beam doesn't win just by having little to lose" {
  expect choice([trial([10_000], [8000]), trial([300_000], [290_000])]) == 1
}

test "a beam that can't be seen isn't chosen, however steady it is" {
  expect choice([trial([999], [999]), trial([0], [0]), trial([1000], [500])]) == 2
  expect choice([trial([300_000], [300_000])], Criteria { ..first_order, order: -1 }) is none
}

test "a tie goes to the first, and no trials give no choice" {
  steady = trial([300_000], [290_000])
  expect choice([trial([300_000], [200_000]), steady, steady]) == 1
  expect choice([]) is none
}

test "a skipped depth is never chosen, and still counts toward the chosen one's position" {
  skipped = Outcome.skipped(Pinch { depth: 60, stamp: :new, size: 0 })
  expect choose([skipped, :ran(trial([300_000], [290_000])), skipped], first_order) == 1
  expect choose([skipped], first_order) is none
}

fn at_depth(source: Trial, depth: Nanometers) -> Trial {
  Trial { ..source, fresh: Embossing { ..source.fresh, depth } }
}

test "a tie goes to the shallower depth wherever it stands, but only a tie" {
  steady = trial([300_000], [290_000])
  (shallow, deep) = (at_depth(steady, 100), at_depth(steady, 100.001))
  expect choice([shallow, deep]) == 0
  expect choice([deep, shallow, deep]) == 1
  expect choice([deep, at_depth(trial([300_000], [289_999]), 50)]) == 0
}

test "one unbalanced color, in either polarization and either stamp, rules a depth out" {
  var best = trial([300_000, 300_000], [300_000, 300_000])
  lossy = budget(1, 300_000, missing: each(10_001, -10_001))
  var spoiled = best.fresh
  if each(true, false) { spoiled.colors[1].along = lossy } else { spoiled.colors[1].across = lossy }
  best = if each(true, false) {
    Trial { ..best, fresh: spoiled }
  } else {
    Trial { ..best, worn: spoiled }
  }

  expect best.verdict(first_order) == :unbalanced
  expect choice([best, trial([300_000], [100_000])]) == 1
  expect choice([best]) is none
}

fn too_shallow(source: Trial) -> Trial { at_depth(source, first_order.least_depth - 0.001) }

test "a stamp that's too shallow when new isn't chosen, but one may wear that shallow" {
  steady = trial([300_000], [300_000])
  expect at_depth(steady, first_order.least_depth).verdict(first_order) == :sensitivity(0)
  expect too_shallow(steady).verdict(first_order) == :too_shallow
  expect choice([too_shallow(steady), trial([300_000], [100_000])]) == 1
  expect Trial { ..steady, worn: too_shallow(steady).fresh }.verdict(first_order) == :sensitivity(0)
}

test "being unbalanced or too dim comes before being too shallow" {
  var lossy = too_shallow(trial([300_000], [300_000]))
  lossy.worn.colors[0].along = budget(1, 300_000, missing: 10_001)
  expect lossy.verdict(first_order) == :unbalanced
  expect too_shallow(trial([999], [999])).verdict(first_order) == :too_dim
}
