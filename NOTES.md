# Notes

## Open questions
SPEC.md is a brief, so these were decided here.

1. **What does wear do to a stamp?** Here it makes every groove shallower by a percentage. It
   doesn't round corners.
2. **What is "least sensitive"?** The smallest change in one reflected beam, as a share of that
   beam's own brightness, over all the colors. An absolute change would always favor grooves too
   shallow to show any color.
3. **How close is a balance?** Within 1% of the incoming light, for each color and polarization.
4. **How thin is too thin?** Under two cells.

## Rules that must always hold
1. Every beam that the spacing and the color allow is listed, and no other.
2. A depth whose light doesn't add up is never the one that I'm told to emboss.
3. Of the depths that can be chosen, none is less sensitive to wear than the one that is.
4. Nothing is simulated with a time step that would blow up.
5. Nothing is simulated with a layer too thin for the grid to see.
6. The brightness that I'm shown is what Maxwell's equations give for my foil, to within the
   grid's accuracy.
