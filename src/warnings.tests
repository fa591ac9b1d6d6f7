import json
import ./foil { Coating }
import ./material { Drude }
import ./profile { Profile }
import ./samples { hologram }

fn coated(profile: Profile, materials: List<Material>) -> Foil {
  coatings = materials.map(material => Coating { material, thickness_nm: 40 })
  Foil { ..hologram(), profile, coatings }
}

test "silver and the maker's own metals get a warning at a wall, and nothing else does" {
  foil = coated(:square, [
    :aluminum,
    :silver,
    :zinc_sulfide,
    :clear(2),
    :metal(Drude { plasma_ev: 0, damping_ev: 1 }),
    :metal(Drude { plasma_ev: 0.001, damping_ev: 0 }),
    :metal(Material.aluminum.drude()),
    :silver,
  ])

  expect list(foil) == [2, 6, 7, 8].map(metal_at_wall)
}

test "a wall is any vertical step, even where two periods join" {
  (profile, count) = each(
    (`"sine"`, 0),
    (`"triangle"`, 0),
    (`"square"`, 1),
    (`"sawtooth"`, 1),
    (`{"points": [[0, 1], [1, 0]]}`, 1),
    (`{"points": [[0, 0], [0.5, 1], [1, 0.000001]]}`, 1),
    (`{"points": [[0, 0], [0.2, 0.4], [0.2, 0.5], [0.5, 1]]}`, 1),
    (`{"points": [[0, 0], [0.5, 1], [1, 0]]}`, 0),
    (`{"points": [[0, 0], [0.5, 1], [0.5, 1]]}`, 0),
    (`{"points": [[0, 0], [0.999999, 1]]}`, 0),
  )
  expect list(coated(json.decode<Profile>(profile), [:silver])).size == count
}
