# Notes

## Open questions
None.

## Rules that must always hold
1. Every beam that the spacing and the color allow is listed, and no other.
2. A depth whose light doesn't add up is never the one that I'm told to emboss.
3. Of the depths that can be chosen, none is less sensitive to wear than the one that is.
4. Nothing is simulated with a time step that would blow up.
5. Nothing is simulated with a layer too thin for the grid to see.
6. The brightness that I'm shown is what Maxwell's equations give for my foil, to within the
   grid's accuracy.
7. A depth that a wall pinches is never simulated and never chosen.
8. Every depth in my range, or entry in my list, is shown exactly once, as run or as skipped, and only
   a pinched one is skipped.
9. A foil with silver or my own metal at a wall never gets a report without its warning.
10. Every stage within a life above 0 was simulated, balanced and met both of my limits, and no life
    is cut short.
11. No depth has a longer life than the one that's named.
12. Asking for life changes no figure or choice that I got without it.
13. A listed depth gets just the figures that it would get alone.
14. Reordering my list changes no figure, and neither the depth that's chosen nor the one that's named
    for its life.
15. Under a metal, a depth of under 20 cells is never chosen or named for its life.
16. Under a metal, a depth whose new beam averages under 10% is never chosen without its warning.
17. Splitting a coating in two changes no figure, skip or choice, if the foil is still accepted.

## Other rules
A list of depths:
- The tables, and the JSON's `depths`, `skipped` and lives, follow the list's order.
- A tie goes to the shallower depth, wherever it stands in the list.
- A list may repeat a depth. Only its first row is marked `chosen` or `longest`.
- A list is refused if it's empty, or an entry isn't a length. The other refusals judge it as they do a
  range, and say the same in any order.

Wear and the choice:
- Wear makes every groove shallower by a percentage. It doesn't round corners.
- "Least sensitive" is the smallest change in one reflected beam, as a share of that beam's own
  brightness, over all the colors. With `beam_order` 0 that can favor grooves too shallow to show any
  color, since a nearly flat mirror hardly changes.
- A run balances if it's within 1% of the incoming light, for each color and polarization.
- A depth can't be chosen unless the runs for its new and its worn stamp all balance.
- A run that `max_wait_fs` stops is marked, and can still be chosen if it balances.
- A depth can't be chosen if its beam is under 0.1% in every color. A tie goes to the shallower one.
- If any coating is a metal, a depth of under 20 cells when new is run and shown, but is too shallow to
  judge and has no sensitivity. Being unbalanced or too dim comes first. A deeper stamp may wear below
  20 cells. A `metal` whose `plasma_ev` is 0 isn't a metal.
- The grid that's named for such a depth is a twentieth of it, rounded down to a picometer.

Skipped depths:
- A wall pinches a depth if, new or worn, it leaves a neck or a gap of under two cells in a metal, or
  leaves under two cells of any coating between two walls.
- A skipped depth names the pinched stamp with the smaller size, and `new` in a tie. Sizes are
  compared as they're shown, rounded down to a picometer.
- The other depths get just the figures that they'd get alone.
- If every depth would be skipped, the foil is refused. The refusal names the depth whose skipped row
  would show the largest size, and the shallower in a tie, with that row's stamp and size.

Life:
- Only a depth that has a sensitivity at `wear_percent` is followed. Its stages are 0, the step, twice
  the step and so on, without passing the limit.
- A stage's groove, drift and brightness are the worn groove, sensitivity and averaged worn beam that
  such a `wear_percent` gives. Stage 0 is the new stamp.
- A stage fails for the first of these that applies: a wall pinches it, so it isn't simulated; a color
  doesn't balance; its drift is over the tolerance; its brightness is under the least. Figures are
  compared in millionths, and equal passes.
- A life is the last stage before the first that fails, or else the last stage, and 0 if stage 0 fails.
  Failing only ends the life, even if later stages would pass, and doesn't rule the depth out.
- The longest life above 0 is named. A tie goes to the smaller worst drift among the stages passed, and
  then to the shallower depth.
- A life is marked if `max_wait_fs` stopped any of its stages, through the failing one. A stage that
  doesn't balance brings the hints about grazing beams.

Other refusals, each of which is for the whole foil, and is judged on skipped depths too:
- A layer is too thin if it's under two cells. That also goes for a coating measured across the
  steepest slope, the worn depth of a groove, and the width of a ridge or a groove. Only a tip may
  be narrower, for two cells of its height or a twentieth of the depth, whichever is more.
- With `life`, the shallowest groove also needs two cells at the last stage. The refusal gives its depth
  there or at `wear_percent`, whichever is less, so that the grid that it asks for does for both.
- A grid is too coarse if it has under ten cells to a wavelength in any material, counting a metal's
  skin. Such a run would balance and still be wrong.
- A foil is refused if no color has a reflected beam of `beam_order`.
- The stable limit is the one for a vacuum, even if the foil has none in it.
- Lengths run from 0.1 to 100,000 nm, a range's `step` from 0.001, indexes from 1 to 10 and energies
  from 0 to 100 eV, each with at most three decimal places. An unknown field is refused.

The foil and its runs:
- A coating is evaporated straight down, so it has the same height everywhere, and doesn't cover a
  vertical wall. A lacquer that fills the grooves is the cover.
- Touching coats whose material is written alike, metal or clear, are one coat for figures and pinches.
  Warnings and the other refusals go by each coat in the file. Numbers are alike if they're equal, with
  defaults filled in, but a named material is never like a `metal` or a `clear` with its numbers.
- The base and the cover are clear and endless. Solid metal is a thick coating.
- Cells are squares, and shrink from `grid_nm` until a whole number of them spans the period.
- A beam at exactly 90° isn't listed. A color within about 0.2% of having one may never balance, nor
  one up to 2% beyond that on the coarsest grid. The report then names it.
- If a run's fields ever grow without bound, even at a stage of a life, the command prints no report
  and exits with 1.
- Nothing limits a grid's size or a sweep's length but the machine's memory and the user's patience.

Doubtful figures:
- A foil isn't refused just because no practical grid gets it right, as with silver at a sharp wall.
  It keeps its figures, and gets a warning.
- For that warning, a wall is any two points in a row with the same x and different heights, however
  small the step. A slope isn't one, however steep.
- A named material's fit is used in any color, with a warning outside 400 to 700 nm.
- The warning about a dim beam comes last. It goes by the chosen depth's new beam in millionths, so one
  that's shown as 10.00% can get it. No other depth gets one, not even the one that's named for its life.
