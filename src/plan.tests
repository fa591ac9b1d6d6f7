import json
import ./foil { Coating, DepthList, LifeLimits, Percent, Wear }
import ./pinch { Pinch, pinch_in_either_stamp }
import ./profile
import ./samples { hologram, only, range, walled }
import ./units { nanometers, short }

fn zinc_sulfide(thickness_nm: Length) -> Coating {
  Coating { material: :zinc_sulfide, thickness_nm }
}

test "cells shrink until a whole number of them spans the period" {
  expect Plan(hologram()).layout.columns == 160
  plan = Plan(Foil { ..hologram(), period_nm: 801 })
  expect plan.layout.columns == 161
  expect plan.layout.cell().is_near(4.9752, 1e-4)
}

test "the step is just under the limit, unless one is asked for" {
  expect Plan(hologram()).time_step == 11.562
  expect Plan(Foil { ..hologram(), time_step_as: 11.679 }).time_step == 11.679
}

test "a step that only a metal makes unstable is refused" {
  expect Plan(Foil { ..hologram(), time_step_as: 11.7, coatings: [] }) succeeds
  expect Plan(Foil { ..hologram(), time_step_as: 11.7 }) fails :unstable_step(11.7, 11.679)
}

test "each coating needs two cells" {
  square = Foil { ..hologram(), profile: :square }
  expect Plan(Foil { ..square, coatings: [zinc_sulfide(50), zinc_sulfide(10)] }) succeeds
  expect Plan(Foil {
    ..square,
    coatings: [zinc_sulfide(50), zinc_sulfide(9.999)],
  }) fails :thin_coating(2, 9.999)
}

test "a coating needs two cells across the steepest slope of the deepest groove" {
  // At a depth of 300, the slope is 3 in 4, so a coating is 4/5 as thick as it is high.
  depths_nm = range(100, 399, 100)
  triangle = Foil { ..hologram(), profile: :triangle, depths_nm }
  expect Plan(Foil { ..triangle, coatings: [zinc_sulfide(12.5)] }) succeeds
  expect Plan(Foil { ..triangle, coatings: [zinc_sulfide(12.499)] }) fails :thin_on_slope(1, _)
}

test "the thickest coating on the finest grid is accepted" {
  expect Plan(Foil {
    ..hologram(),
    period_nm: 100_000,
    profile: :sawtooth,
    depths_nm: only(100_000),
    coatings: [zinc_sulfide(100_000)],
    grid_nm: 0.1,
  }) succeeds
}

test "a wall can't leave a metal with a neck or a gap of under two cells" {
  square = Foil { ..hologram(), profile: :square, grid_nm: 4 }

  // The aluminum is 30 nm thick, and 40 nm wears down to 36.
  pinched = only(each(22.001, 29, 30, 31, 40))
  expect Plan(Foil { ..square, depths_nm: pinched }) fails :thin_at_wall(_)
  expect Plan(Foil { ..square, depths_nm: only(each(22, 42.223)) }) succeeds
}

test "a range that's pinched at every depth is refused for its widest pinch" {
  foil = Foil { ..walled(30, range(24, 42, 9)), time_step_as: each(none, some(20)) }
  expect Plan(foil) fails :thin_at_wall(Pinch { depth: 42, stamp: :worn, size: 7.8 })
}

test "of two pinches that are as wide, the shallower is named" {
  foil = walled(30, :listed([40, 33, 24]))
  expect Plan(foil) fails :thin_at_wall(Pinch { depth: 24, stamp: :new, size: 6 })
}

test "the grid that's named for a pinch is half its size, to the picometer" {
  expect refusal_of(walled(30, only(27.99))) is some(message) and message.ends_with("at most 1.005")
}

test "the grid that's named for a thin coating can be a picometer under half its size" {
  expect Refusal.thin_coating(1, 2.01).message().ends_with("at most 1.004")
}

test "a range in fine steps is refused just when it has no depth to run" {
  // 30 nm of aluminum is pinched above 22 nm, and until the worn depth reaches 38 nm.
  step = Nanometers.units(each(1, 7, 100, 2500))
  (wear_percent, first_clear): (Wear, Length) = each((10, 42.223), (0.01, 38.004))
  from = first_clear - step * ((first_clear - 22.001).units / step.units)
  expect Plan(Foil { ..walled(30, range(from, first_clear, step)), wear_percent }) succeeds
  expect Plan(Foil {
    ..walled(30, range(from, first_clear - 0.001, step)),
    wear_percent,
  }) fails :thin_at_wall(_)
}

fn listed(foil: Foil, entries: DepthList) -> Foil { Foil { ..foil, depths_nm: :listed(entries) } }

test "a list is judged by its shallowest and deepest entries, wherever they stand" {
  expect Plan(listed(hologram(), [100, 11.112, 200])) succeeds
  expect Plan(listed(hologram(), [100, 11.111, 200])) fails :unresolved_depth(9.999)

  life = LifeLimits { tolerance_percent: 5, step_percent: 25, limit_percent: 50 }
  expect Plan(listed(Foil { ..hologram(), life }, [100, 19.99, 200])) fails :unresolved_depth(9.995)

  triangle = Foil { ..hologram(), profile: :triangle, coatings: [zinc_sulfide(12.5)] }
  expect Plan(listed(triangle, [100, 300, 200])) succeeds
  expect Plan(listed(triangle, [100, 300.001, 200])) fails :thin_on_slope(1, _)

  sharp = Foil { ..walled(30, range(10, 30, 20)), period_nm: 20, profile: :sawtooth }
  expect Plan(listed(sharp, [10, 30, 11])) fails :narrow_feature(_)
}

test "a pinched entry doesn't hide a shallower one that's clear, or that's pinched wider" {
  expect Plan(walled(30, :listed([30, 20]))) succeeds
  expect Plan(walled(30, :listed([40, 33, 23]))) fails :thin_at_wall(Pinch {
    depth: 23,
    stamp: :new,
    size: 7,
  })
}

// Under 30 nm of aluminum, most of these are pinched.
type NearPinch = Nanometers where 20 <= it <= 44

fn refusal_of(foil: Foil) -> Text? {
  _ = Plan(foil) catch refusal { return refusal.message() }
  none
}

test "a list is refused just when each entry would be alone, and alike in any order" (
  first: NearPinch,
  others: List<NearPinch>,
) {
  entries: List<Length> = [first] + others.first_items(4).map(depth => depth)
  refusal = refusal_of(walled(30, :listed(entries)))
  expect (refusal is none) == entries.any(depth => refusal_of(walled(30, only(depth))) is none)
  expect refusal == refusal_of(walled(30, :listed(each(entries.reversed(), entries.sorted()))))
}

// Checks a refusal against the rows that the depths get beside a deep one that runs.
fn expect_widest_pinch(foil: Foil) {
  refusal = refusal_of(foil) else return
  depths = foil.depths_nm.list()
  beside = Plan(listed(foil, depths + [200]))
  rows = depths.map(
    depth => pinch_in_either_stamp(beside.layout, depth)
      else panic("a depth that could run was refused")
  )
  widest = rows.min_by(row => (-row.size, row.depth)) else panic("no depths")
  stamp = if widest.stamp == :worn { ", once the stamp is worn" } else { "" }
  expect refusal.starts_with(
    "at a depth of {short(widest.depth)} nm{stamp}, a wall leaves a neck or a gap of {short(widest.size)} nm "
  )

  // The grid that's named helps. If none is, even the finest doesn't.
  if refusal.cut_text("grid_nm of at most ") is (_, some(advice)) {
    expect pinch_in_either_stamp(
      Plan(Foil { ..foil, grid_nm: json.decode<Length>(advice) }).layout,
      widest.depth,
    ) is none
  } else {
    expect Plan(Foil { ..foil, grid_nm: 0.1 }) fails :thin_at_wall(_)
  }
}

test "a list that's pinched throughout is refused for its widest pinch, with a grid that helps" (
  first: NearPinch,
  others: List<NearPinch>,
) {
  entries: List<Length> = [first] + others.first_items(4).map(depth => depth)
  expect_widest_pinch(walled(30, :listed(entries)))
}

test "a range that's pinched throughout is refused for its widest pinch, however fine its steps" (
  one: NearPinch,
  other: NearPinch,
) {
  step = Nanometers.units(each(13, 250, 3000))
  wear_percent = Percent.units(each(1, 1000, 2500))
  expect_widest_pinch(Foil {
    ..walled(30, range(min(one, other), max(one, other), step)),
    wear_percent,
  })
}

test "the other refusals are judged on skipped depths too" {
  expect pinch_in_either_stamp(Plan(walled(10, range(9, 100, 50))).layout, 9) is not none
  expect Plan(walled(10, range(8, 100, 50))) fails :unresolved_depth(7.2)

  // This sawtooth is only too sharp at 30 nm, where the wall pinches it too.
  sharp = Foil { ..walled(30, range(10, 30, 20)), period_nm: 20, profile: :sawtooth }
  expect Plan(sharp) fails :narrow_feature(_)
  expect Plan(Foil { ..sharp, depths_nm: only(10) }) succeeds

  expect Plan(Foil { ..walled(50, range(50, 200, 25)), time_step_as: 20 }) fails :unstable_step(
    _, _,
  )
}

test "a refusal doesn't ask for a grid that can't be given" {
  foil = each(Foil { ..hologram(), profile: :square, depths_nm: only(30) }, slit(0.0002))
  _ = Plan(foil) catch refusal {
    expect refusal.message()
      .ends_with("that takes cells finer than the least grid_nm, which is 0.1")
    return
  }

  panic("the foil was accepted")
}

test "a clear coating can be as thick as a wall is high" {
  expect Plan(Foil { ..hologram(), profile: :square, coatings: [zinc_sulfide(100)] }) succeeds
}

test "a coating needs two cells across a slope that's written as stairs" {
  stairs: profile.Points = [(0.25, 0), (0.25, 0.5), (0.251, 0.5), (0.251, 1), (0.75, 1), (0.75, 0)]
  expect Plan(Foil {
    ..hologram(),
    profile: :points(stairs),
    coatings: each(hologram().coatings, [zinc_sulfide(30)]),
  }) fails :thin_at_wall(_)
}

test "a gentle slope in thousands of tiny stairs is accepted, without a long wait" {
  points: List<(profile.Fraction, profile.Fraction)> = List.filled_by(2 * 4000, at => {
    height = 1_000_000 - ((at + 1) / 2 * 500 - 1_000_000).abs()
    (profile.Millionths.units(at / 2 * 250), profile.Millionths.units(height))
  })

  expect Plan(Foil { ..hologram(), profile: :points(points) }) succeeds
}

test "half a million depths are planned without a long wait" {
  foil = Foil {
    ..hologram(),
    period_nm: 14_738.254,
    profile: :points([(0.1, 0), (0.4, 1), (0.4, 0.5)]),
    depths_nm: range(1.5, 56_690.818, 0.101),
    coatings: List.filled_by(149, at => Coating {
      material: if at % 2 == 0 { :aluminum } else { :silver },
      thickness_nm: 30,
    }),
    grid_nm: 0.101,
  }

  expect pinch_in_either_stamp(Plan(foil).layout, 59.979) is not none
  expect Plan(Foil { ..foil, depths_nm: range(11_000, 56_690.818, 0.101) }) succeeds
}

test "a groove needs two cells of depth, even when the stamp is worn" {
  expect Plan(Foil { ..hologram(), depths_nm: only(20), wear_percent: 50 }) succeeds
  expect Plan(Foil {
    ..hologram(),
    depths_nm: only(19.99),
    wear_percent: 50,
  }) fails :unresolved_depth(9.995)
}

test "a groove needs two cells of depth at the last stage of its life, and not at the limit" {
  life = LifeLimits { tolerance_percent: 5, step_percent: 25, limit_percent: 74 }
  expect Plan(Foil { ..hologram(), depths_nm: only(20), life }) succeeds
  expect Plan(Foil { ..hologram(), depths_nm: only(19.99), life }) fails :unresolved_depth(9.995)

  // The shallowest depth counts even if it's skipped.
  expect Plan(Foil { ..walled(10, range(9, 100, 50)), life }) fails :unresolved_depth(4.5)
}

test "a groove that's under two cells both when worn and at the last stage is refused for the worse" {
  life = LifeLimits { tolerance_percent: 5, step_percent: 25, limit_percent: 50 }
  shallow = Foil { ..hologram(), depths_nm: only(12), life }
  expect Plan(Foil { ..shallow, wear_percent: 25 }) fails :unresolved_depth(6)
  expect Plan(Foil { ..shallow, wear_percent: 75 }) fails :unresolved_depth(3)
}

fn slit(width: profile.Fraction) -> Foil {
  Foil { ..hologram(), profile: :points([(0, 1), (0, 0), (width, 0), (width, 1)]) }
}

test "a groove needs two cells of width" {
  expect Plan(slit(0.0125)) succeeds
  expect Plan(slit(0.0124)) fails :narrow_feature(_)
}

test "a slit or a fin needs two cells of width, even on ground that slopes" {
  points = each(
    // A crack 3 nm wide, and a fin 1 nm wide.
    `[[0, 1], [0.5, 0.99], [0.5, 0], [0.53, 0.99]]`,
    `[[0, 0], [0.5, 0.01], [0.5, 1], [0.51, 1], [0.51, 0.01]]`,
    // A fin with no width at all.
    `[[0, 0], [0.5, 0.01], [0.5, 1], [0.5, 0.01]]`,
    // A crack that's only two cells wide at its very mouth.
    `[[0.46, 1], [0.5, 0], [0.54, 1]]`,
  )
  expect Plan(Foil {
    ..hologram(),
    period_nm: 100,
    profile: :points(json.decode<profile.Points>(points)),
    depths_nm: only(40),
    coatings: [Coating { material: :aluminum, thickness_nm: 120 }],
    grid_nm: 4,
  }) fails :narrow_feature(_)
}

test "the cells have to resolve the wave in every material" {
  expect Plan(Foil { ..hologram(), grid_nm: 8 }) succeeds
  expect Plan(Foil { ..hologram(), grid_nm: 10 }) fails :coarse_grid(450, _)
  expect Plan(Foil { ..hologram(), grid_nm: 29.7, coatings: [] }) succeeds
  expect Plan(Foil { ..hologram(), grid_nm: 31, coatings: [] }) fails :coarse_grid(450, _)
}

test "some color has to have the beam that wear is judged by" {
  expect Plan(Foil { ..hologram(), period_nm: 451, beam_order: each(-1, 1) }) succeeds
  expect Plan(Foil { ..hologram(), period_nm: 450, beam_order: 1 }) fails :no_such_beam(1)
  expect Plan(Foil { ..hologram(), period_nm: 450, beam_order: 0 }) succeeds
  expect Plan(Foil { ..hologram(), beam_order: Int.min_value() }) fails :no_such_beam(_)
}

test "any foil is planned or refused, without a panic" (drawn: Foil) {
  measured: profile.Points = [(0.1, 0), (0.4, 1), (0.4, 0.5)]

  // A drawn foil is nearly always refused, so its parts are also tried in one that isn't.
  foil = each(
    drawn,
    Foil { ..drawn, profile: :points(measured) },
    Foil { ..hologram(), profile: drawn.profile, wear_percent: drawn.wear_percent },
    Foil { ..hologram(), period_nm: drawn.period_nm, time_step_as: drawn.time_step_as },
    Foil { ..hologram(), coatings: drawn.coatings, grid_nm: drawn.grid_nm },
    Foil { ..hologram(), life: drawn.life },
  )
  plan = Plan(foil) catch refusal {
    message = refusal.message()
    expect not message.is_empty()
    if message.cut_text("grid_nm of at most ") is (_, some(advice)) {
      expect json.decode<Length>(advice) succeeds
    }

    return
  }

  expect plan.layout.cell() <= nanometers(foil.grid_nm) * (1.0 + 1e-12)
}

test "any list is planned with a depth to run, or refused, without a panic" (entries: DepthList) {
  plan = Plan(walled(30, :listed(entries))) catch refusal {
    expect not refusal.message().is_empty()
    return
  }

  expect entries.any(depth => pinch_in_either_stamp(plan.layout, depth) is none)
}
