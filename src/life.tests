const limits = LifeLimits { tolerance_percent: 5.01, least_brightness_percent: 30.01 }

fn measured(drift: Int, brightness: Int = 400_000, wear: Loss = 2) -> Stage {
  Stage { wear, finding: :measured(Reading { drift, brightness }), has_settled: true }
}

// Has a stage for each drift, in steps of 2%. Only the last may be over the tolerance.
fn life_of(depth: Nanometers, drifts: [Int]) -> Life {
  stages = List.filled_by(drifts.size, at => measured(drifts[at], wear: Percent.units(200 * at)))
  Life { depth, stages, ended_by: stages[stages.size - 1].failure(limits) }
}

test "a stage that's exactly at a limit passes, and one that's a millionth beyond it fails" {
  expect measured(50_100, 300_100).failure(limits) is none
  expect measured(50_101, 300_100).failure(limits) == :drift(50_101)
  expect measured(50_100, 300_099).failure(limits) == :brightness(300_099)
}

test "a stage that both drifts and dims fails for its drift" {
  expect measured(50_101, 300_099).failure(limits) == :drift(50_101)
}

test "a stage that wasn't measured fails under any limits" (any_limits: LifeLimits) {
  expect Stage { ..measured(0), finding: :pinched(2) }.failure(any_limits) == :pinch(2)
  expect Stage { ..measured(0), finding: :unbalanced }.failure(any_limits) == :unbalanced
}

test "a life and its worst drift leave out the stage that fails" {
  ended = life_of(100, [0, 30_000, 20_000, 60_000])
  expect ended.length() == 4 and ended.worst_drift() == 30_000

  lasting = life_of(100, [0, 30_000, 20_000, 40_000])
  expect lasting.length() == 6 and lasting.worst_drift() == 40_000
}

test "a life is 0 if the new stamp fails, or the first step does" {
  too_dim = Life { depth: 100, stages: [measured(0, 5, 0)], ended_by: :brightness(5) }
  for life in [too_dim, life_of(100, [0, 60_000])] {
    expect life.length() == 0 and life.worst_drift() == 0
    expect longest([life]) is none
  }

  expect longest([]) is none
}

test "the longest life wins, then the smaller worst drift, and then the shallower depth" {
  (winner, loser) = each(
    (life_of(200, [0, 50_000, 50_000]), life_of(100, [0, 1, 60_000])),
    (life_of(200, [0, 9, 9]), life_of(100, [0, 10, 1])),
    (life_of(200, [0, 9, 90_000]), life_of(100, [0, 10, 60_000])),
    (life_of(100, [0, 9, 90_000]), life_of(200, [0, 9, 60_000])),
  )
  expect longest([winner, loser]) == 0
  expect longest([loser, winner]) == 1
}

test "a life hasn't settled if any stage hasn't, even the one that fails" {
  var life = life_of(100, [0, 30_000, 60_000])
  expect life.has_settled()
  life.stages[each(0..3)].has_settled = false
  expect not life.has_settled()
}
