# One depth is skipped and the other doesn't balance. The hint about the grazing beam comes before
# the warning, and no depth is chosen.
arguments: -
input: {"period_nm": 600, "profile": "square", "coatings": [{"material": "silver", "thickness_nm": 40}], "depths_nm": {"from": 40, "to": 80, "step": 40}, "wavelengths_nm": [600], "beam_order": 0, "max_wait_fs": 20}
exit code: 1

Cells of 4.000 nm, and time steps of 9.318 as.
Along and across are the electric field's direction, relative to the grooves.

Depth 80 nm
 color  light        order   angle  brightness   along  across
600 nm  reflected        0    0.0°      84.91%  87.69%  82.12%
600 nm  transmitted     -1  -41.8°       0.72%   0.69%   0.74%
600 nm  transmitted      0    0.0°       3.96%   5.42%   2.51%
600 nm  transmitted      1   41.8°       0.72%   0.69%   0.74%
600 nm  absorbed                         2.72%   2.20%   3.24%
600 nm  total                           93.02%  96.70%  89.35%

Reflected order 0, averaged over the colors, as the stamp loses 10% of its depth
depth     new    worn  sensitivity
40 nm       -       -            -  not run: a wall leaves a neck or a gap of 0 nm when new
80 nm  84.91%  88.22%            -  doesn't balance: 600 nm adds up to 96.70% when new; stopped by max_wait_fs
At 600 nm, reflected order 1 grazes the foil, which can upset the balance. Try a wavelength 1% away.
Warning: coating 1 is a metal at a wall, which can put a beam off by 20 points or more. Check it on a finer grid.

No depth can be chosen.
