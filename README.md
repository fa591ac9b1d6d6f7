# Light on Tiny Grooves

`grooves` is a command for people who make embossed foil, such as holograms. You describe one repeating
groove, its coatings and the depths that you could emboss it to. It predicts the brightness and direction
of each color that the foil reflects, and picks the depth that's least sensitive to stamp wear. To do
that, it steps a pulse of light head-on across the groove by the finite-difference time-domain method,
in two dimensions.

It's proved that the right beams are listed, and that the depth that's picked is the best by the simulated
figures. The figures themselves are only tested, against other methods. Read
[How far to trust it](#how-far-to-trust-it) before you order a stamp, and see
[What's proved and what's only tested](#whats-proved-and-whats-only-tested) for the details.

## Running it

From this folder, build the command and run it on the example:

    stet build -o tmp/grooves
    tmp/grooves examples/hologram.json

The run takes about ten seconds on four cores. The example is a sine groove coated with aluminum, at
seven depths. To try your own foil, copy it and change [its fields](#the-foils-file).

```json
{
  "period_nm": 1000,
  "profile": "sine",
  "coatings": [{"material": "aluminum", "thickness_nm": 30}],
  "depths_nm": {"from": 100, "to": 220, "step": 20}
}
```

The report lists every beam at every depth, and ends with the choice:

```text
Depth 160 nm
 color  light        order   angle  brightness    along   across
...
532 nm  reflected       -1  -32.1°      36.32%   40.20%   32.44%
532 nm  reflected        0    0.0°      12.31%    9.97%   14.65%
532 nm  reflected        1   32.1°      36.32%   40.20%   32.44%
...
Reflected order 1, averaged over the colors, as the stamp loses 10% of its depth
 depth     new    worn  sensitivity
...
140 nm  33.21%  30.63%        7.77%
160 nm  34.99%  33.75%        5.58%  chosen
180 nm  34.47%  35.05%        7.76%
...
Least sensitive to wear: 160 nm
```

- **Brightness** is a share of the incoming light, unpolarized. *Along* and *across* are for light
  whose electric field runs along or across the grooves (TE and TM).
- **Angles** are from the normal, inside the cover or the base. Positive ones lean toward larger x.
- **Sensitivity** is how much one reflected beam changes with a worn stamp: the sum of its change in
  each color, up or down, over the sum of its brightness.
- **Skipped depths** are those at which a wall pinches the coatings to under two cells, new or worn,
  as when a metal is about as thick as the wall is high. One has no table of beams and can't be
  chosen, and its row says why: `not run: a wall leaves a neck or a gap of 6 nm when worn`. If every
  depth would be skipped, the foil is refused, with the widest of those pinches and the grid that
  would run it.
- **Shallow depths** aren't judged if any coating is a metal. One that's under 20 cells when new, or
  80 nm on the default grid, still has its beams, but it has no sensitivity or life and can't be chosen.
  Its row says what would do: `too shallow to judge: that takes a grid_nm of at most 0.5`.
- **Warnings** come just before the choice, and in `--json`'s `warnings`. They say why to doubt the
  figures (see [How far to trust it](#how-far-to-trust-it)), and change no figure, choice or exit code.

### Running it from another program

`--json` prints the results as JSON, and `-` in place of a file reads standard input. The exit code is 0
if a depth is chosen, 1 if none can be or `life` names none, 2 if the foil is refused, and 3 if the output
couldn't be written. It's 141 if a pipe's reader went away, and 102 if memory ran out.

In the JSON, `depths` has only the depths that ran. `skipped` lists the others in the same order, as
in `{"depth_nm":40.000,"stamp":"worn","pinch_nm":6.000}`, where `depth_nm` is always the new stamp's.
It and `warnings` are there even when they're empty. A depth's `status` is the first that applies of
`unbalanced`, `too_dim`, `too_shallow` and `usable`, and only a usable one's `sensitivity` isn't null.

## The foil's file

| Field | Meaning | Default |
|-|-|-|
| `period_nm` | The groove spacing | required |
| `profile` | `"sine"`, `"triangle"`, `"square"`, `"sawtooth"` or `{"points": [[0, 0], [0.8, 1]]}` | required |
| `coatings` | Each one's `material` and `thickness_nm`, from the base outward | required, but may be `[]` |
| `depths_nm` | `from`, `to` and `step`, or [a list](#comparing-the-stamps-that-you-own), measured from valley to crest | required |
| `wavelengths_nm` | The colors, in a vacuum | `[457, 532, 633]` |
| `base_index` | The refractive index of the embossed film | `1.5` |
| `cover_index` | That of what the light arrives through | `1` |
| `wear_percent` | How much depth a worn stamp has lost | `10` |
| `beam_order` | The reflected beam that wear is judged by | `1` |
| `grid_nm` | The largest side of a cell | `4` |
| `time_step_as` | The time step, in attoseconds | 99% of the stable limit |
| `max_wait_fs` | How long to wait for the light to leave, in femtoseconds | `1000` |
| `life` | Asks [how much wear each depth can bear](#how-much-wear-a-depth-can-bear) | not asked |

A point is `[x, height]`, as fractions of the period and the depth. Heights have to reach both 0 and
1, two points with the same x make a vertical wall, and the last point joins the next period's first.

`"sawtooth"` rises toward larger x and then drops at a wall, so its facets face smaller x. Its bright
reflected beam is order -1, and the default `beam_order` judges it by a dim one. With a period of
1000 nm and 30 nm of aluminum, order 1 chooses a beam of 7%, where order -1 reaches 73%. So give it
`"beam_order": -1`.

A material is `"aluminum"`, `"silver"` or `"zinc_sulfide"`, which are approximate fits from 400 to
700 nm, or else `{"clear": 2.1}` with an index, or a Drude metal such as
`{"metal": {"index": 1, "plasma_ev": 15.6, "damping_ev": 0.69}}`.

Touching coats whose material is written alike get the figures and skips of one coat as thick as both.
Each still gets its own warnings, and has to be thick enough for the grid.

## Comparing the stamps that you own

In place of a range, `depths_nm` can list each new stamp's depth, in any order. This example has
`"depths_nm": [171.5, 120, 148.25]`, for an aluminum sine of period 600 nm in green light:

    tmp/grooves examples/stamps.json

Its report ends:

```text
    depth     new    worn  sensitivity
 171.5 nm  33.32%  32.89%        1.30%  chosen
   120 nm  28.28%  25.56%        9.62%
148.25 nm  32.44%  30.67%        5.47%

Least sensitive to wear: 171.5 nm
```

- The tables and the JSON follow the list's order, and a range's go from the shallowest. The order
  changes no figure or choice, since a tie goes to the shallower depth wherever it stands.
- One entry is enough. Each is from 0.1 to 100,000 nm, with at most three decimals.
- A depth that's listed twice is shown twice. Only its first row is marked `chosen` or `longest`.

## How much wear a depth can bear

One amount of wear can mislead, since a beam may drift away and come back. To follow each depth as it
wears, add `life` to the foil:

```json
"life": {"tolerance_percent": 10, "least_brightness_percent": 30, "step_percent": 2.5}
```

| Field | Meaning | Default |
|-|-|-|
| `tolerance_percent` | The most that the beam may drift: above 0, and at most 100 | required |
| `least_brightness_percent` | The least that it may have, averaged over the colors: 0 to 100 | `0` |
| `step_percent` | The wear between stages: above 0, and at most the limit | `2` |
| `limit_percent` | The wear that no stage passes: under 100 | `30` |

Each has at most two decimals. This example is the first foil with that line, at three of its depths. It
takes about twenty seconds:

    tmp/grooves examples/life.json

Its report gains a table and a last line:

```text
Life in steps of 2.5% up to 30%, with at most 10% drift and at least 30% brightness
 depth  life  drift
120 nm    0%  0.00%  ends at 0%: only 29.23% bright
140 nm   10%  7.77%  ends at 12.5%: drifts 10.18%
160 nm   15%  8.60%  ends at 17.5%: drifts 10.11%; longest

Least sensitive to wear: 160 nm
Longest life: 160 nm, to 15% wear
```

- Each depth that has a sensitivity is followed from the new stamp, a step at a time. A stage's
  **drift** is its sensitivity to that much wear. The table has the worst among the stages passed.
- A stage fails if a wall pinches it, a color doesn't balance, it drifts too far or it's too dim. A
  depth's **life** is the last stage before the first that fails. Nothing between stages is checked.
- The longest life above 0 is named. A tie goes to the smaller drift, and then to the shallower depth.
- The shallowest groove has to be two cells deep at the last stage, or the foil is refused.
- Each stage is another simulation, so a depth that lasts all 15 of the default steps takes about eight
  times the work that it does without `life`.

The JSON then ends with `life`, which has `chosen_depth_nm`, null if none is named, and `depths`:

```json
{"depth_nm":102.000,"life_percent":0.00,"ended_by":"brightness","has_settled":true,
 "stages":[{"wear_percent":0.00,"drift":0,"brightness":0.240299}]}
```

`ended_by` is `pinch`, `unbalanced`, `drift` or `brightness`, or null if no stage fails. `stages` has
those that were simulated and balanced, through the failing one.

## How far to trust it

No practical grid settles every foil. A balance shows that the light was all counted, and not that the
grid was fine enough. So before you rely on a choice:

1. **Run it again with half the `grid_nm`, and doubt any sensitivity that moves by over a point,** even if
   the same depth is chosen. That takes eight times as long. On a smooth groove, it leaves about a quarter
   of a beam's error.
2. **Take sensitivities within three points of each other as a tie** on foils like
   [those that were measured](#the-measured-errors), **and within six on any other.** Those margins are for
   the default grid, and allow for two depths being off in opposite directions.
3. **Don't rely on even six points** for silver at a wall or on a steep slope, for a dim beam under a metal
   or, now and then, for a clear coating. [Not all of these get a warning.](#where-the-errors-are-larger)
4. **If a run is "stopped by max_wait_fs", raise the wait until the figures hold still.** Such a run can
   balance and still be unfinished. With a wait of 1 fs, one was 6 points from where it ended up.
5. **Allow a step or more of error in a life.** Its drifts are sensitivities, and have the same errors.
   Under a metal, only the new stamp needs 20 cells. A groove that wears below that is still judged, and
   less surely the shallower it gets.
6. **Give your own material for a color under 400 or over 700 nm.** A named material's fit is still used
   there, and each coating of one gets a warning.

Two kinds of foil may get no answer at all:

- **Smooth a measured profile first,** since its noise can be refused as too narrow. A sine of period
  1000 nm and depth 160 nm, given as 512 points with 0.3 nm of noise, is refused for "a ridge or a groove
  3.906 nm wide".
- **Run far infrared apart from the visible colors,** since beside one it may not balance, and a longer
  wait doesn't help. On a 730 nm sawtooth, 130 nm deep under 30 nm of aluminum, 10,600 nm light adds up to
  100.00% alone, and to 98.77% beside 532 nm.

### The measured errors

The errors in these tables are on the default grid. They were measured on 175 drawn foils, 500 to
1200 nm in period and 60 to 250 nm deep, in the three default colors, against Chandezon's method or
coupled-wave analysis. "Any" groove there is a named one or a lopsided triangle. Each pair is the error
that nine in ten were within, and the largest. Another foil can be worse. `slow/survey.sh` measures
them again.

The first table is for the worst **beam** of a color, in points of the incoming light.

| Coating | Grooves | Along | Across |
|-|-|-|-|
| 50 nm of zinc sulfide | any | 0.1, 1.7 | 0.2, 9.3 |
| 30 nm of aluminum | any | 0.1, 0.4 | 0.3, 0.8 |
| 40 nm of silver | no walls | 0.1, 0.3 | 1.0, 2.6 |
| 40 nm of silver | square or sawtooth | 0.1, 0.3 | 2.3, 8.4 |

The second is in points of **sensitivity,** for order 1 and 10% wear, on the foils that were deep enough
to judge.

| Coating | Grooves | A beam of 10% or more | A dimmer one |
|-|-|-|-|
| 50 nm of zinc sulfide | any | 0.1, 0.1 | 0.4, 0.9 |
| 30 nm of aluminum | any | 0.3, 1.2 | 0.7, 1.2 |
| 40 nm of silver | no walls | 0.7, 1.1 | 1.2, 1.2 |
| 40 nm of silver | square or sawtooth | 0.9, 1.0 | 12.0, 17.4 |

### Where the errors are larger

**Silver at a wall gets a warning.** If the profile has a vertical wall, each coating that's `"silver"`, or
a `metal` with `plasma_ev` above 0, gets a warning that a beam can be off by 20 points or more. That's a
rule, and not a measure of the foil's own error. Silver's largest errors in the table are in blue light, at
sharp corners. A finer grid hardly helps with a wall's, and the reference is itself unsure there, most of
all for a sawtooth. Silver is worse still, in any color, where a wall is nearly as high as the silver is
thick. A square groove 32 nm deep under 40 nm of it was off by 23 points, and by 4 on a 1 nm grid.

**Silver on a steep slope gets none,** though it can be nearly as bad. Take
`{"points": [[0, 0], [0.897, 1]]}`, 491 nm in period and 181 nm deep, under 40 nm of silver and a cover of
index 1.5. At 457 nm, reflected order -1 across the grooves is given as 43%. It's 50% on a 1 nm grid, and
about 60% by the reference.

**Aluminum at a thin neck or gap gets none either,** though it too is worse there. On 32 foils with walls
22 or 43 nm high under 30 nm of it, the largest error in a beam was 1.6 points. In a V about 200 nm wide and
62 nm deep, a beam was off by 7. The margin of six points comes from a V that was 25 cells deep and 14%
bright, whose sensitivity moved by 2.7 points on a 1 nm grid.

**A dim beam under a metal gets a warning only if its depth is chosen.** If that depth's new beam averages
under 10%, the last warning says so. Another dim depth can lose, or be named for its life, without it. Take
`{"points": [[0, 1], [0.1, 0], [0.2, 1]]}`, 1006 nm in period and 97.4 nm deep under 30 nm of aluminum,
which has a beam of 6.39%. Its sensitivity is given as 21.90%, and should be about 16%.

**A clear coating's large errors are rare, and get no warning.** It's judged however shallow it is. The
largest error in its beams was on a sharp resonance, which the grid shifts a little, and that run was marked
"stopped by max_wait_fs". A sawtooth of period 589 nm under 80 nm of zinc sulfide chooses 110 nm over
103 nm, by 2.91% against 10.18%, where the truth is about 6% against 4%. Halving the grid doesn't change
that choice, but it moves both figures by over a point. With an index of 4, sensitivities have been off by
as much as 34 points.

## What's proved and what's only tested

`stet prove` checks the proofs, and `stet test --scripts` runs the tests.

The proofs take each beam's brightness, and the absorbed light, as the simulation gives them. So the
depth that's picked and the life that's named are the best by the simulated figures, and the grid's
errors can make them wrong for the real foil. The proofs start from the foil as it was read, with its
profile as straight segments, and stop at the rows of each table and at the JSON's values.

### Proved

These hold for any foil that's accepted and any run that finishes.

- Every depth in a range, or entry in a list, has one row in the wear table, in the order given.
  `--json` has those depths and no others, each as run or as skipped. Its order is only tested.
- A depth is skipped just when its thinnest pinch, new or worn, measures under two cells. It's then
  never simulated or picked. Measuring a pinch is only tested.
- Every other depth is run new and worn, in both polarizations, and shown with its own runs'
  beams. The worn depth is `wear_percent` less, rounded down to a picometer.
- Each color has exactly the beams that the grating equation allows in the cover and in the base, each
  once. `--json` shows just those for both stamps, and the report for the new one, each with its own
  brightness.
- Unpolarized brightness is the mean of the two polarizations, and sensitivity is the formula above.
  Both are rounded down to a millionth.
- A depth can be picked if its light adds up to within 1% in every color and polarization, both new and
  worn, its new beam is at least 0.1% in some color and, under a metal, it's at least 20 cells deep when
  new. If there are any such depths, the one with the lowest sensitivity is picked, and a tie goes to
  the shallower.
- That's the depth that the report marks and concludes with, and that `--json` names. If it's listed
  twice, its first row is the one that's marked. Both show each depth that ran with its own sensitivity.
- Under a metal, a depth of under 20 cells is never picked, or named for its life.
- Unless the output is lost, the exit code is 0 just when a depth is picked and, with `life`, a life is
  named too.
- With `life`, just the depths that have a sensitivity are followed. Every stage within a life above 0
  was simulated, balanced and met both limits. A life stops short of the last stage only if the next
  one fails or the new stamp does, and a pinched stage is never simulated.
- If any life is above 0, the longest is named, and otherwise none is. A tie goes to the smaller drift,
  and then to the shallower depth. The report and `--json` both name it, and show each followed depth
  with its own life.
- Given the same figures for each depth, their order changes neither the depth that's picked nor the
  one that's named for its life. That the figures are the same in any order is only tested.
- At a wall, silver or a `metal` with `plasma_ev` above 0 always has its warning, in the report and in
  `--json`. So does a named material if any color is outside 400 to 700 nm, and a chosen depth under a
  metal if its new beam averages under 10%.
- The time step that's chosen or accepted is within Courant's limit for a stable run, allowing for the
  foil's densest metal.
- At every depth that's simulated, the groove is at least two cells deep, and each coating is at least
  two cells high and two cells thick across every slope. Every ridge is two cells wide at its foot,
  and every groove at its mouth. Those checks refuse only what breaks their rules.

### Only tested

- The brightness itself is only tested. It's compared with Fresnel's formula, and with Rayleigh's method
  on flat layers and gentle grooves. `test/accuracy.sh` compares every beam of 11 foils with Chandezon's
  method or coupled-wave analysis, for each named profile and material. Those are all in reference/, and
  share no code with the solver. A list of more than two `points` is only compared as a smooth, clear
  groove. The script also compares the sensitivities of five aluminum grooves from 20 to 25 cells deep.
- Tests show that Courant's limit is really where this solver blows up. With a metal and the field across
  the grooves, the grid is bent to follow the foil, and that it's then stable at the same step is tested
  on drawn profiles.
- Reading the file, turning a profile into segments, and laying the foil out on the grid are only tested.
- So is measuring how thin a wall pinches a metal, or a pair of walls any coating, and which stamp's size
  is shown.
- Some refusals are only tested: those of a ridge or a groove that's under two cells wide beyond its tip,
  of a coarse grid, of a `beam_order` that no color has, and of a foil just when every depth is pinched.
  So are the depth that the last one names, the figures in each message, that a list is refused alike in
  any order, and that a stable step isn't refused.
- Tests show that a depth gets the figures that it would get alone, whether it's in a list or beside a
  skipped one. They also show that splitting a coating in two changes no figure, skip or choice, and that
  asking for `life` changes no other figure or choice.
- That the tables of beams, the life table and the JSON follow the order of the depths is only tested.
- In a life, tests cover which reason a stage fails for, the table's notes and heading, the hints for an
  unbalanced stage, and the JSON's `stages`, `ended_by` and `has_settled`.
- The note on a depth that's too shallow to judge is only tested, and so is the grid that it names.
- The warnings' words, order and place are only tested, and so is that no other coating or beam gets one.
- The rest of what's printed is only tested too: the angles, the totals and absorbed light, the wear
  table's averages, writing a number as text or as a fraction, lining up the tables, and the hints about
  grazing beams.

### Checked at run time

Every run checks the range of each input, and that its light balances. The absorbed light is measured
from the currents in the metal, and isn't just what the beams leave over.
