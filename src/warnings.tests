import json
import ./embossings { reflecting }
import ./foil { Coating, Wavelengths }
import ./material { Drude }
import ./profile { Profile }
import ./samples { hologram }

fn coated(profile: Profile, materials: List<Material>) -> Foil {
  coatings = materials.map(material => Coating { material, thickness_nm: 40 })
  Foil { ..hologram(), profile, coatings }
}

test "silver and the maker's own metals get a warning at a wall, and nothing else does" {
  foil = coated(:square, [
    :aluminum,
    :silver,
    :zinc_sulfide,
    :clear(2),
    :metal(Drude { plasma_ev: 0, damping_ev: 1 }),
    :metal(Drude { plasma_ev: 0.001, damping_ev: 0 }),
    :metal(Material.aluminum.drude()),
    :silver,
  ])

  expect list(foil, none) == [2, 6, 7, 8].map(metal_at_wall)
}

test "a wall is any vertical step, even where two periods join" {
  (profile, count) = each(
    (`"sine"`, 0),
    (`"triangle"`, 0),
    (`"square"`, 1),
    (`"sawtooth"`, 1),
    (`{"points": [[0, 1], [1, 0]]}`, 1),
    (`{"points": [[0, 0], [0.5, 1], [1, 0.000001]]}`, 1),
    (`{"points": [[0, 0], [0.2, 0.4], [0.2, 0.5], [0.5, 1]]}`, 1),
    (`{"points": [[0, 0], [0.5, 1], [1, 0]]}`, 0),
    (`{"points": [[0, 0], [0.5, 1], [0.5, 1]]}`, 0),
    (`{"points": [[0, 0], [0.999999, 1]]}`, 0),
  )
  expect list(coated(json.decode<Profile>(profile), [:silver]), none).size == count
}

test "each named material gets one warning if any color is outside 400 to 700 nm" {
  own = Material.metal(Material.silver.drude())
  foil = coated(:sine, [:aluminum, :clear(2.38), :silver, own, :zinc_sulfide])
  expect list(Foil { ..foil, wavelengths_nm: [400, 700] }, none).is_empty()

  outside: List<Wavelengths> = [[399.999], [700.001], [500, 800, 300, 600]]
  for wavelengths_nm in outside {
    expect list(Foil { ..foil, wavelengths_nm }, none) == [
      "coating 1 is aluminum, which is only fitted from 400 to 700 nm.",
      "coating 3 is silver, which is only fitted from 400 to 700 nm.",
      "coating 5 is zinc_sulfide, which is only fitted from 400 to 700 nm.",
    ]
  }
}

test "warnings are in the coatings' order, with a coating's wall first" {
  expect list(Foil { ..coated(:square, [:silver, :silver]), wavelengths_nm: [750] }, none)
    == [metal_at_wall(1), outside_fit(1, "silver"), metal_at_wall(2), outside_fit(2, "silver")]
}

test "under any metal, a beam that averages under 10% gets a warning, even if it's shown as 10%" {
  weak = Material.metal(Drude { plasma_ev: 0.001, damping_ev: 0 })
  foil = coated(:sine, [:zinc_sulfide, each(Material.aluminum, :silver, weak)])
  expect list(foil, reflecting(foil.beam_order, [50_000, 150_000])).is_empty()
  expect list(foil, reflecting(foil.beam_order, [50_000, 149_999])) == [
    "the chosen beam is only 10.00% bright, so its sensitivity can be several points off. Check beam_order, and try a finer grid.",
  ]
}

test "with no metal, a dim beam gets no warning" {
  foil = coated(:sine, [:zinc_sulfide, :metal(Drude { plasma_ev: 0, damping_ev: 1 })])
  expect list(foil, reflecting(foil.beam_order, [1000])).is_empty()
}
