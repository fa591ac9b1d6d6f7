# Reviews

## 2027-01-09, of 720b520

One bug was found. "The reference" below is reference/modes.stet, which shares no code with the solver.

### Bug: with aluminum on square grooves, the wrong depth is chosen, with no warning

    {"period_nm": 700, "profile": "square", "coatings": [{"material": "aluminum", "thickness_nm": 30}],
     "depths_nm": [18, 75]}

**The right answer** is 75 nm, whose sensitivity is 13.45% against 18.92%. The reference gives the same
figures with 40 orders and with 55, and the program itself chooses 75 nm with `"grid_nm": 2`.

**The program** chose 18 nm, at 11.67% against 13.14%, and exited with 0. Every run balanced and
settled. That breaks rule 3 in NOTES.md. README.md says to take only sensitivities within a point as a
tie, and these are further apart than that.

It isn't only the shallowest grooves. On the same foil, the sensitivity jumps up and down from one depth
to the next, where it should fall steadily:

| Depth, nm | 18 | 20 | 45 | 51 | 54 | 60 | 69 | 75 |
|-|-|-|-|-|-|-|-|-|
| The program, % | 11.67 | 25.63 | 15.65 | 19.53 | 14.01 | 17.43 | 15.08 | 13.14 |
| The reference, % | 18.92 | 18.87 | 16.62 | 16.05 | 15.76 | 15.15 | 14.16 | 13.45 |

- `[45, 60]` chooses 45 nm and `[54, 69]` chooses 54 nm, each by over a point. Both are wrong by over a
  point. With `"grid_nm": 2`, the first comes right and the second is a near tie.
- Life is wrong too. `[51, 54, 60, 69]` with `"life": {"tolerance_percent": 15}` ends with `Longest
  life: 54 nm, to 10% wear`. That stamp drifts 15.76% at 10% wear, so its life is 8%.
- From 75 to 168 nm the error was under a point. A sine groove's was at most about half a point, from
  45 to 168 nm.

### For the owner to decide
- **Should silver on a steep slope get the wall's warning?** README.md says that it gets none. Take
  `{"points": [[0, 0], [0.897, 1]]}` with a period of 491 nm, 181 nm deep, under 40 nm of silver and a
  `cover_index` of 1.5. At 457 nm, reflected order -1 across the grooves is given as 43%, settled and
  balanced. It's 46% on a 2 nm grid, 50% on a 1 nm grid, and about 60% by the reference. README.md's
  largest error for silver with no walls is 2.6 points.
- **Should two coats of one metal count as one?** On square grooves 20 nm deep, 40 nm of aluminum is
  run. Two coats of 20 nm are the same foil, and are skipped for "a neck or a gap of 0 nm".
- **Should `beam_order` 0 be able to choose a groove that shows almost no color?** NOTES.md says that it
  can. With a 600 nm aluminum sine, 532 nm light and a 6 nm grid, `[15, 60, 120, 180]` chooses 15 nm, and
  the report doesn't say that this is nearly a flat mirror.

### What else was tried, and held
- About 70 odd files: lists that are empty, nested or repeat a depth, numbers at each limit, unknown and
  repeated fields, a byte-order mark, lossless metals, and a period of 20 µm. None panicked.
- 70 drawn lists with `life`, some at a pinch's very edge. Each was also run shuffled, without `life`,
  and a depth at a time. The order, skips, figures and choices all agreed.
- 450 drawn profiles with up to three coatings, of which 336 were accepted. Moving one sideways changed
  no beam by a point, among those with no warning.
- About 700 foils against the reference, aimed at thin metals, narrow slits, near pinches, grazing beams,
  thick lacquer and the coarsest grid. Beams were within 3 points, but for 1.5 µm of lacquer (7), the
  coarsest grid (6), one narrow ridge where the reference broke down, and silver on slopes. Of three large
  differences there, one is given above. The other two went away with more orders in the reference.
- About 100 foils with a grazing beam, waited on for 20,000 fs. None blew up.

### What's called proved
README.md called the order of the JSON's depths proved. With `sweep.trials` and `sweep.pinches` both
reversed in a scratch copy, every claim still proved. The program's order is right, and README.md now
says that it's only tested.
