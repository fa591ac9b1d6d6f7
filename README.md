# Light on Tiny Grooves

`grooves` predicts the brightness and direction of each color that an embossed foil reflects, and
picks the embossing depth that's least sensitive to stamp wear. It steps a pulse of light head-on
across one groove by the finite-difference time-domain method, in two dimensions.

    stet build -o tmp/grooves
    tmp/grooves examples/hologram.json

That takes about ten seconds on four cores. The example is a sine groove coated with aluminum:

```json
{
  "period_nm": 1000,
  "profile": "sine",
  "coatings": [{"material": "aluminum", "thickness_nm": 30}],
  "depths_nm": {"from": 100, "to": 220, "step": 20}
}
```

The report lists every beam at every depth, and ends with the choice:

```text
Depth 160 nm
 color  light        order   angle  brightness    along   across
...
532 nm  reflected       -1  -32.1°      35.13%   40.20%   30.06%
532 nm  reflected        0    0.0°      13.43%    9.97%   16.89%
532 nm  reflected        1   32.1°      35.13%   40.20%   30.06%
...
Reflected order 1, averaged over the colors, as the stamp loses 10% of its depth
 depth     new    worn  sensitivity
...
140 nm  32.98%  30.49%        7.53%
160 nm  34.60%  33.48%        5.17%  chosen
180 nm  34.06%  34.63%        7.84%
...
Least sensitive to wear: 160 nm
```

- **Brightness** is a share of the incoming light, unpolarized. *Along* and *across* are for light
  whose electric field runs along or across the grooves (TE and TM).
- **Angles** are from the normal, inside the cover or the base. Positive ones lean toward larger x.
- **Sensitivity** is how much one reflected beam changes with a worn stamp: the sum of its change in
  each color, up or down, over the sum of its brightness.

`--json` prints the results for another program, and `-` in place of a file reads standard input. The
exit code is 0 if a depth is chosen, 1 if none can be, 2 if the foil is refused, and 3 if the output
couldn't be written.

## The foil's file

| Field | Meaning | Default |
|-|-|-|
| `period_nm` | The groove spacing | required |
| `profile` | `"sine"`, `"triangle"`, `"square"`, `"sawtooth"` or `{"points": [[0, 0], [0.8, 1]]}` | required |
| `coatings` | Each one's `material` and `thickness_nm`, from the base outward | required, but may be `[]` |
| `depths_nm` | `from`, `to` and `step`, measured from valley to crest | required |
| `wavelengths_nm` | The colors, in a vacuum | `[457, 532, 633]` |
| `base_index` | The refractive index of the embossed film | `1.5` |
| `cover_index` | That of what the light arrives through | `1` |
| `wear_percent` | How much depth a worn stamp has lost | `10` |
| `beam_order` | The reflected beam that wear is judged by | `1` |
| `grid_nm` | The largest side of a cell | `4` |
| `time_step_as` | The time step, in attoseconds | 99% of the stable limit |
| `max_wait_fs` | How long to wait for the light to leave, in femtoseconds | `1000` |

A point is `[x, height]`, as fractions of the period and the depth. Heights have to reach both 0 and
1, two points with the same x make a vertical wall, and the last point joins the next period's first.

A material is `"aluminum"`, `"silver"` or `"zinc_sulfide"`, which are approximate fits from 400 to
700 nm, or else `{"clear": 2.1}` with an index, or a Drude metal such as
`{"metal": {"index": 1, "plasma_ev": 15.6, "damping_ev": 0.69}}`.

## How far to trust it

These errors are for single beams on the default grid, in points of the incoming light. They were
measured on grooves 800 nm apart, against a grid three times as fine or an independent method.

| Case | Error |
|-|-|
| Clear coatings, or aluminum with the field along the grooves | under 0.2 |
| Aluminum with the field across them | up to 2, or 0.4 with `grid_nm` at 2 |
| Silver with the field across them | a few, in blue light |

So with a metal, take sensitivities within a point of each other as a tie, or halve `grid_nm`, which
takes eight times as long. A balance shows that the light was all counted, and not that the grid was
fine enough.

**Proved:**
- The list of orders for a spacing, a color and an index has exactly those that the grating equation
  allows, each once.
- The depth that's picked has light that adds up to within 1% in every color and polarization, both
  new and worn, and a beam of at least 0.1% in some color. No other such depth has a lower
  sensitivity, and one is picked whenever there is one.
- Every plan that the solver can be given has a time step within Courant's limit, with a term for its
  densest metal. Each of its coatings, and its shallowest worn groove, is at least two cells high.

**Only tested:**
- The brightness itself. It's compared with Fresnel's formula, and with Rayleigh's method on flat
  layers and smooth grooves. Grooves with corners are checked only for balance, symmetry, the
  direction of a blaze and a smooth change with depth.
- That Courant's limit is really where this solver blows up, and that good foils aren't refused.
- The refusal of coatings that are too thin on a slope, of narrow ridges, and of coarse grids.
- The angles, the mean of the two polarizations, the sensitivity's formula, and carrying the orders
  and the choice into the report.

**Checked at run time:** the range of each input, and each run's balance. The absorbed light is
measured from the currents in the metal, and isn't just what the beams leave over.
