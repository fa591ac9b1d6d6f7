# Reviews

## 2027-01-09, of 720b520

One bug was found. "The reference" below is reference/modes.stet, which shares no code with the solver.

### Bug: with aluminum on square grooves, the wrong depth is chosen, with no warning

    {"period_nm": 700, "profile": "square", "coatings": [{"material": "aluminum", "thickness_nm": 30}],
     "depths_nm": [18, 75]}

**The right answer** is 75 nm, whose sensitivity is 13.45% against 18.92%. The reference gives the same
figures with 40 orders and with 55, and the program itself chooses 75 nm with `"grid_nm": 2`.

**The program** chose 18 nm, at 11.67% against 13.14%, and exited with 0. Every run balanced and
settled. That breaks rule 3 in NOTES.md. README.md says to take only sensitivities within a point as a
tie, and these are further apart than that.

It isn't only the shallowest grooves. On the same foil, the sensitivity jumps up and down from one depth
to the next, where it should fall steadily:

| Depth, nm | 18 | 20 | 45 | 51 | 54 | 60 | 69 | 75 |
|-|-|-|-|-|-|-|-|-|
| The program, % | 11.67 | 25.63 | 15.65 | 19.53 | 14.01 | 17.43 | 15.08 | 13.14 |
| The reference, % | 18.92 | 18.87 | 16.62 | 16.05 | 15.76 | 15.15 | 14.16 | 13.45 |

- `[45, 60]` chooses 45 nm and `[54, 69]` chooses 54 nm, each by over a point. Both are wrong by over a
  point. With `"grid_nm": 2`, the first comes right and the second is a near tie.
- Life is wrong too. `[51, 54, 60, 69]` with `"life": {"tolerance_percent": 15}` ends with `Longest
  life: 54 nm, to 10% wear`. That stamp drifts 15.76% at 10% wear, so its life is 8%.
- From 75 to 168 nm the error was under a point. A sine groove's was at most about half a point, from
  45 to 168 nm.

### For the owner to decide
- **Should silver on a steep slope get the wall's warning?** README.md says that it gets none. Take
  `{"points": [[0, 0], [0.897, 1]]}` with a period of 491 nm, 181 nm deep, under 40 nm of silver and a
  `cover_index` of 1.5. At 457 nm, reflected order -1 across the grooves is given as 43%, settled and
  balanced. It's 46% on a 2 nm grid, 50% on a 1 nm grid, and about 60% by the reference. README.md's
  largest error for silver with no walls is 2.6 points.
- **Should two coats of one metal count as one?** On square grooves 20 nm deep, 40 nm of aluminum is
  run. Two coats of 20 nm are the same foil, and are skipped for "a neck or a gap of 0 nm".
- **Should `beam_order` 0 be able to choose a groove that shows almost no color?** NOTES.md says that it
  can. With a 600 nm aluminum sine, 532 nm light and a 6 nm grid, `[15, 60, 120, 180]` chooses 15 nm, and
  the report doesn't say that this is nearly a flat mirror.

### What else was tried, and held
- About 70 odd files: lists that are empty, nested or repeat a depth, numbers at each limit, unknown and
  repeated fields, a byte-order mark, lossless metals, and a period of 20 µm. None panicked.
- 70 drawn lists with `life`, some at a pinch's very edge. Each was also run shuffled, without `life`,
  and a depth at a time. The order, skips, figures and choices all agreed.
- 450 drawn profiles with up to three coatings, of which 336 were accepted. Moving one sideways changed
  no beam by a point, among those with no warning.
- About 700 foils against the reference, aimed at thin metals, narrow slits, near pinches, grazing beams,
  thick lacquer and the coarsest grid. Beams were within 3 points, but for 1.5 µm of lacquer (7), the
  coarsest grid (6), one narrow ridge where the reference broke down, and silver on slopes. Of three large
  differences there, one is given above. The other two went away with more orders in the reference.
- About 100 foils with a grazing beam, waited on for 20,000 fs. None blew up.

### What's called proved
README.md called the order of the JSON's depths proved. With `sweep.trials` and `sweep.pinches` both
reversed in a scratch copy, every claim still proved. The program's order is right, and README.md now
says that it's only tested.

## 2027-01-09, of 5416a47

The code hasn't changed since the review above, so its bug is still open. This one found two more ways
to get the wrong depth, which break rule 3 in NOTES.md. In both, every run balanced and settled, there
was no warning, and the exit code was 0. For a list of `points`, the reference was extended in a scratch
copy to follow any straight segments. It now and then breaks down at one number of orders, so each of
its figures below was the same at two or three.

### Bug: aluminum with no wall gets the wrong depth too, even on the README's example
This may share a cause with the bug above, but mending square grooves alone would leave it.

    {"period_nm": 1000, "profile": "sine", "coatings": [{"material": "aluminum", "thickness_nm": 30}],
     "depths_nm": {"from": 10, "to": 100, "step": 10}}

**The right answer** is 100 nm, at 13.75%. The program chooses it too with `"grid_nm": 2`. A shallow
groove's beam goes as the square of its depth, so 10% wear has to cost it about 19%.

**The program** chose 10 nm, at 11.19%. That's the most sensitive depth of the ten, and its beam is
0.3% bright where 100 nm's is 23.5%. Below about 30 nm, the sensitivity swings with each 2 nm of depth:

| Depth, nm | 10 | 12 | 14 | 16 | 18 | 20 | 22 | 100 |
|-|-|-|-|-|-|-|-|-|
| The program, % | 11.19 | 22.79 | 13.55 | 22.03 | 15.38 | 21.81 | 16.63 | 13.84 |
| The reference, % | 18.95 | 18.93 | 18.90 | 18.87 | 18.84 | 18.80 | 18.76 | 13.75 |

- Life is wrong too. `[14, 18, 22, 60]` with `"life": {"tolerance_percent": 16}` ends with `Longest
  life: 14 nm, to 10% wear`. That stamp drifts 18.9% at 10% wear.
- It isn't only shallow grooves. Take the same coating on a V about 200 nm wide, `{"points": [[0, 1],
  [0.1, 0], [0.2, 1]]}`, with a period of 1031 nm and `[50, 62]`. The program chooses 50 nm, at 13.45%
  against 22.32%. The reference gives 19.87% against 9.43%, and a 2 nm grid chooses 62 nm.
- On that V at 62 nm, the 532 nm mirror beam across the grooves is given as 48.4%, and should be 41.6%.
  README.md's largest error for aluminum is 0.8 points, or 1.6 at a neck.

### Bug: a clear coating on a sawtooth gets the wrong depth, and halving the grid doesn't show it

    {"period_nm": 589, "profile": "sawtooth", "depths_nm": [103, 110],
     "coatings": [{"material": "zinc_sulfide", "thickness_nm": 80}]}

**The right answer** is 103 nm. **The program** chose 110 nm, by what looks like a safe seven points.

| Sensitivity, % | 103 nm | 110 nm |
|-|-|-|
| The program | 10.18 | 2.91 |
| With `"grid_nm": 2` | 6.45 | 4.65 |
| With `"grid_nm": 1` | 5.15 | 5.61 |
| The reference | 4.03 | 6.28 |

README.md's check of halving `grid_nm` gives the same wrong depth, and it names no margin for a tie
without a metal. `[70, 95]` is wrong on both grids too: it chooses 70 nm, at 14.48% against 19.67%, where
the reference gives 16.82% against 14.35%. This is rarer than the bug above. Of 456 drawn clear foils,
it was the only one of zinc sulfide whose sensitivity was over two points off. Nine with an index of 4
were, by up to 34 points, though those weren't all checked at more orders.

### For the owner to decide
- **Should a sawtooth be judged by its bright beam?** `"sawtooth"` throws its light into order -1, and
  `beam_order` defaults to 1. With a 1000 nm period, 30 nm of aluminum and depths from 100 to 300 nm by
  40, the default chooses 140 nm by a beam of 7%. Order -1 chooses 300 nm, where it's 73% bright, and
  ranks 140 nm fifth of the six. README.md doesn't say which way the sawtooth leans.
- **Should a measured profile be refused for its noise?** A 1000 nm sine, 160 nm deep, given as 512
  points with 0.3 nm of noise, is refused for "a ridge or a groove 3.906 nm wide". That follows the rule,
  but the message asks for a grid with about nine times the work, and doesn't suggest smoothing.
- **Should far infrared beside a visible color spoil the balance?** On a 730 nm sawtooth, 130 nm deep
  under 30 nm of aluminum, 10,600 nm light adds up to 100.00% alone. Beside 532 nm it adds up to 98.77%,
  even with ten times the wait, so no depth can be chosen. The report points to `max_wait_fs`.

### What else was tried, and held
- About 3,700 drawn foils, of which 1,940 were accepted: periods from 40 to 720 nm, stairs, traces of up
  to 500 points, up to five coatings, weak and lossy metals, and indexes to 4. None panicked, blew up or
  took 40 seconds. Twelve were ruled out as unbalanced.
- 830 drawn foils' sensitivities against the reference, with trapezoids, narrow ridges and Vs, stacks of
  metal and spacer, and orders from -1 to 2. The bugs above came from these.
- Changes that should change nothing: more colors, from 250 nm to 100 µm and up to 301 of them, a far
  shorter time step, and a coating that matches the base or the cover. No beam moved by 0.1 points.
- 50,000 points, a stack of 12 coatings, 6 µm of metal and 3 µm of lacquer. The last two took over a
  minute for one depth, and the lacquer needed a longer wait to balance.
- A folder, a link, a pipe, a file that's empty, cut short or doubled, the program's own JSON as input,
  and a full or closed output. Each gave the exit code that it should. One core gave the same JSON as four.
- A sawtooth's bright beam leans the way that a tilted mirror's would.
