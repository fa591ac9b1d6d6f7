# Notes

## Open questions
None.

## Rules that must always hold
1. Every beam that the spacing and the color allow is listed, and no other.
2. The brightness that I'm shown is what Maxwell's equations give for my foil, to within the
   grid's accuracy.
3. Nothing is simulated with a time step that would blow up, or a layer too thin for the grid to see.
4. Every depth in my range, or entry in my list, is shown exactly once. It's skipped just when a wall
   pinches it, and is then never simulated or chosen.
5. A depth whose light doesn't add up is never the one that I'm told to emboss.
6. Under a metal, a depth of under 20 cells is never chosen or named for its life.
7. Of the depths that can be chosen, none is less sensitive to wear than the one that is.
8. Every stage within a life above 0 was simulated, balanced and met both of my limits. No life is cut
   short, and none is longer than the one that's named.
9. I never get a report without its warning if silver or my own metal is at a wall, or if the chosen
   depth is under a metal and its new beam averages under 10%.
10. A depth gets just the figures that it would get alone, so reordering my list changes no figure, and
    neither the depth that's chosen nor the one that's named for its life.
11. Asking for life changes no figure or choice that I got without it.
12. Splitting a coating in two changes no figure, skip or choice, if the foil is still accepted.

## Other rules
These are the ones that neither SPEC.md nor README.md gives.

Wear and the choice:
- Wear doesn't round corners.
- With `beam_order` 0, the choice can favor grooves too shallow to show any color, since a nearly flat
  mirror hardly changes.
- A run that `max_wait_fs` stops can still be chosen if it balances.
- A `metal` whose `plasma_ev` is 0 isn't a metal.
- The grid that's named for a depth that's too shallow to judge is a twentieth of it, rounded down to a
  picometer.

Skipped depths:
- A wall pinches a groove if it leaves a neck or a gap of under two cells in a metal, or leaves under two
  cells of any coating between two walls.
- A skipped depth names the pinched stamp with the smaller size, and `new` in a tie. Sizes are
  compared as they're shown, rounded down to a picometer.
- If every depth would be skipped, the refusal gives the stamp and size of the row with the largest size,
  and the shallower depth's in a tie.

Life:
- Stage 0 is the new stamp. Any other has the groove, drift and brightness that such a `wear_percent` gives.
- A stage fails for the first reason that applies, in README.md's order. Figures are compared in
  millionths, and equal passes.
- A life is 0 if stage 0 fails. Failing only ends the life, and doesn't rule the depth out.
- A life is marked if `max_wait_fs` stopped any of its stages, through the failing one. A stage that
  doesn't balance brings the hints about grazing beams.

Refusals, each of which is for the whole foil, and judges a list as it does a range, skipped depths and all:
- Lengths run from 0.1 to 100,000 nm, a range's `step` from 0.001, indexes from 1 to 10 and energies
  from 0 to 100 eV, each with at most three decimal places. An unknown field is refused.
- A foil is told only of its first fault, in this order: a thin coating, a groove that wears to under two
  cells, a narrow ridge or groove, a coating that's thin across a slope, a coarse grid, a `beam_order` that
  no color reflects, a pinch at every depth, and an unstable step.
- Only a tip may be under two cells wide, for two cells of its height or a twentieth of the depth,
  whichever is more.
- With `life`, a groove that wears to under two cells is refused with its depth at the last stage or at
  `wear_percent`, whichever is less, so that the grid that it asks for does for both.
- The grid that's named for a thin size is half of it, rounded down to a picometer. Except for a pinch, it
  can be a picometer less than that.
- A grid is too coarse if it has under ten cells to a wavelength in any material, counting a metal's
  skin. Such a run would balance and still be wrong.
- The stable limit is the one for a vacuum, even if the foil has none in it.

The foil and its runs:
- A coating is evaporated straight down, so it has the same height everywhere, and doesn't cover a
  vertical wall. A lacquer that fills the grooves is the cover.
- Two coats' materials are written alike if their numbers are equal, with defaults filled in. A named
  material is never like a `metal` or a `clear` with its numbers.
- The base and the cover are clear and endless. Solid metal is a thick coating.
- Cells are squares, and shrink from `grid_nm` until a whole number of them spans the period.
- A beam at exactly 90° isn't listed. A color within about 0.2% of having one may never balance, nor
  one up to 2% beyond that on the coarsest grid. The report then names it.
- If a run's fields ever grow without bound, even at a stage of a life, the command prints no report
  and exits with 1.
- Nothing limits a grid's size or a sweep's length but the machine's memory and the user's patience.

Warnings:
- Any step in height at one x is a wall, however small it is.
- The warning about a dim beam goes by millionths, so a beam that's shown as 10.00% can get it.
