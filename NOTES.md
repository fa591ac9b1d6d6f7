# Notes

## Open questions
SPEC.md is a brief, so these were decided here.

1. **What does wear do to a stamp?** Here it makes every groove shallower by a percentage. It
   doesn't round corners.
2. **What is "least sensitive"?** The smallest change in one reflected beam, as a share of that
   beam's own brightness, over all the colors. An absolute change would always favor grooves too
   shallow to show any color. With `beam_order` 0 this measure can too, since a nearly flat mirror
   hardly changes.
3. **How close is a balance?** Within 1% of the incoming light, for each color and polarization.
4. **How thin is too thin?** Under two cells. That also goes for a coating measured across the
   steepest slope, the worn depth of a groove, and the width of a ridge or a groove. Only a tip may
   be narrower, for two cells of its height or a twentieth of the depth, whichever is more.
   It goes too for the neck or the gap that a wall leaves in a metal that's about as thick as the
   wall is high, and for any coating between two walls. One such depth, new or worn, refuses the
   whole range. The alternative is to skip that depth and run the rest.
5. **Is a grid that's too coarse for the light refused too?** Yes, under ten cells to a wavelength in
   any material, counting a metal's skin. Such a run would balance and still be wrong.
6. **Does a coating cover vertical walls?** No. It's evaporated straight down, so it has the same
   height everywhere. A lacquer that fills the grooves is the cover.
7. **Is a foil refused if no grid can get it right?** No. In blue light, silver at a perfectly sharp
   wall can be off by several points on any practical grid, and a neck of it that's just two cells
   thick by over 20 on the default one. It's run like any other foil, and only README.md warns of
   it. Rounding the corners, as a real stamp does, would need a radius to use.
8. **Can a run that `max_wait_fs` stops be chosen?** Yes, if it balances, since that's the only bar
   that SPEC.md sets. It's marked, but after a short wait it can be several points off. Ruling it out
   would also rule out runs near a grazing beam or a resonance, which are often right.
9. **Is a named material refused outside 400 to 700 nm?** No. Its fit is used in any color, with no
   warning, though it's only meant for those. The alternative is to ask for a `clear` or a `metal`.

## Rules that must always hold
1. Every beam that the spacing and the color allow is listed, and no other.
2. A depth whose light doesn't add up is never the one that I'm told to emboss.
3. Of the depths that can be chosen, none is less sensitive to wear than the one that is.
4. Nothing is simulated with a time step that would blow up.
5. Nothing is simulated with a layer too thin for the grid to see.
6. The brightness that I'm shown is what Maxwell's equations give for my foil, to within the
   grid's accuracy.

## Other rules
- A beam at exactly 90° isn't listed. A color within about 0.2% of having one may never balance, nor
  one up to 2% beyond that on the coarsest grid. The report then names it.
- A depth can't be chosen unless the runs for its new and its worn stamp all balance.
- A depth can't be chosen if its beam is under 0.1% in every color. A tie goes to the shallower one.
- A foil is refused if no color has a reflected beam of `beam_order`.
- If a run's fields ever grow without bound, the command prints no report and exits with 1.
- The stable limit is the one for a vacuum, even if the foil has none in it.
- Cells are squares, and shrink from `grid_nm` until a whole number of them spans the period.
- The base and the cover are clear and endless. Solid metal is a thick coating.
- Lengths run from 0.1 to 100,000 nm, indexes from 1 to 10 and energies from 0 to 100 eV, each with at
  most three decimal places. An unknown field is refused.
- Nothing limits a grid's size or a sweep's length but the machine's memory and the user's patience.
