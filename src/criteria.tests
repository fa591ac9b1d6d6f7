import ./foil { Coating, Foil }
import ./material { Drude, Material }
import ./phrases { needs_grid }
import ./plan { Plan }
import ./samples { hologram }

test "under any metal, a stamp is judged from 20 of the cells that are really used" {
  weak = Material.metal(Drude { plasma_ev: 0.001, damping_ev: 0 })
  clear = Coating { material: :zinc_sulfide, thickness_nm: 30 }
  metal = Coating { material: each(Material.aluminum, :silver, weak), thickness_nm: 30 }

  // The cells shrink from 5.02 nm to 5.
  plan = Plan(Foil { ..hologram(), coatings: [clear, metal], grid_nm: 5.02 })
  expect plan.criteria().least_depth == 100
}

test "a stamp that's a fraction of a picometer short of 20 cells is too shallow" {
  // Twenty of these cells are 99.5031 nm.
  expect Plan(Foil { ..hologram(), period_nm: 801 }).criteria().least_depth == 99.504
}

test "with no metal, no stamp is too shallow to judge" {
  no_electrons = Material.metal(Drude { plasma_ev: 0, damping_ev: 1 })
  clear = Coating { material: each(Material.zinc_sulfide, no_electrons), thickness_nm: 30 }
  expect Plan(Foil { ..hologram(), coatings: [clear] }).criteria().least_depth == 0
}

test "the grid that would judge a depth is a twentieth of it, rounded down" {
  expect needs_grid(cell_to_judge(79.999)) == "that takes a grid_nm of at most 3.999"
  expect needs_grid(cell_to_judge(20.1)) == "that takes a grid_nm of at most 1.005"
  expect needs_grid(cell_to_judge(2)) == "that takes a grid_nm of at most 0.1"
  expect needs_grid(cell_to_judge(1.999))
    == "that takes cells finer than the least grid_nm, which is 0.1"
}
