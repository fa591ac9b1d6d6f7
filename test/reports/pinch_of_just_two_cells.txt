# Silver with a neck of just two cells isn't skipped. The depth is chosen, with the warning about a
# wall.
arguments: -
input: {"period_nm": 700, "profile": "square", "coatings": [{"material": "silver", "thickness_nm": 88}], "depths_nm": {"from": 80, "to": 80, "step": 1}, "wavelengths_nm": [633]}
exit code: 0

Cells of 4.000 nm, and time steps of 9.318 as.
Along and across are the electric field's direction, relative to the grooves.

Depth 80 nm
 color  light        order   angle  brightness    along   across
633 nm  reflected       -1  -64.7°      15.34%    9.04%   21.64%
633 nm  reflected        0    0.0°      63.23%   80.25%   46.22%
633 nm  reflected        1   64.7°      15.34%    9.04%   21.64%
633 nm  transmitted     -1  -37.1°       0.81%    0.01%    1.61%
633 nm  transmitted      0    0.0°       1.78%    0.09%    3.48%
633 nm  transmitted      1   37.1°       0.81%    0.01%    1.61%
633 nm  absorbed                         2.69%    1.57%    3.81%
633 nm  total                          100.00%  100.00%  100.00%

Reflected order 1, averaged over the colors, as the stamp loses 10% of its depth
depth     new    worn  sensitivity
80 nm  15.34%  14.32%        6.63%  chosen
Warning: coating 1 is a metal at a wall, which can put a beam off by 20 points or more. Check it on a finer grid.

Least sensitive to wear: 80 nm
