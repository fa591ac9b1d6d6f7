# Silver at a wall gets its warning even when no depth is chosen. The one depth leaves a neck of
# just two cells, so it runs, but it's too shallow to judge.
arguments: -
input: {"period_nm": 700, "profile": "square", "coatings": [{"material": "silver", "thickness_nm": 40}], "depths_nm": {"from": 32, "to": 32, "step": 1}, "wavelengths_nm": [633]}
exit code: 1

Cells of 4.000 nm, and time steps of 9.318 as.
Along and across are the electric field's direction, relative to the grooves.

Depth 32 nm
 color  light        order   angle  brightness    along   across
633 nm  reflected       -1  -64.7°       2.09%    1.62%    2.55%
633 nm  reflected        0    0.0°      81.49%   91.32%   71.66%
633 nm  reflected        1   64.7°       2.09%    1.62%    2.55%
633 nm  transmitted     -1  -37.1°       0.89%    0.03%    1.75%
633 nm  transmitted      0    0.0°       4.45%    3.64%    5.27%
633 nm  transmitted      1   37.1°       0.89%    0.03%    1.75%
633 nm  absorbed                         8.09%    1.73%   14.46%
633 nm  total                          100.00%  100.00%  100.00%

Reflected order 1, averaged over the colors, as the stamp loses 10% of its depth
depth    new   worn  sensitivity
32 nm  2.09%  4.91%            -  too shallow to judge: that takes a grid_nm of at most 1.6
Warning: coating 1 is a metal at a wall, which can put a beam off by 20 points or more. Check it on a finer grid.

No depth can be chosen.
