# A pinch ends the only life. A skipped depth and one that's too shallow to judge aren't followed.
arguments: -
input: {"period_nm": 600, "profile": "square", "coatings": [{"material": "silver", "thickness_nm": 40}], "depths_nm": {"from": 40, "to": 80, "step": 20}, "wavelengths_nm": [532], "life": {"tolerance_percent": 100, "step_percent": 10, "limit_percent": 65}}
exit code: 0

Cells of 4.000 nm, and time steps of 9.318 as.
Along and across are the electric field's direction, relative to the grooves.

Depth 60 nm
 color  light        order   angle  brightness    along   across
532 nm  reflected       -1  -62.5°      13.39%    7.87%   18.92%
532 nm  reflected        0    0.0°      64.38%   74.77%   53.99%
532 nm  reflected        1   62.5°      13.39%    7.87%   18.92%
532 nm  transmitted     -1  -36.2°       0.21%    0.36%    0.05%
532 nm  transmitted      0    0.0°       5.93%    6.67%    5.19%
532 nm  transmitted      1   36.2°       0.21%    0.36%    0.05%
532 nm  absorbed                         2.49%    2.09%    2.88%
532 nm  total                          100.00%  100.00%  100.00%

Depth 80 nm
 color  light        order   angle  brightness    along   across
532 nm  reflected       -1  -62.5°      20.15%   13.03%   27.26%
532 nm  reflected        0    0.0°      49.45%   62.56%   36.35%
532 nm  reflected        1   62.5°      20.15%   13.03%   27.26%
532 nm  transmitted     -1  -36.2°       0.52%    0.87%    0.17%
532 nm  transmitted      0    0.0°       6.58%    7.41%    5.75%
532 nm  transmitted      1   36.2°       0.52%    0.87%    0.17%
532 nm  absorbed                         2.63%    2.22%    3.04%
532 nm  total                          100.00%  100.00%  100.00%

Reflected order 1, averaged over the colors, as the stamp loses 10% of its depth
depth     new    worn  sensitivity
40 nm       -       -            -  not run: a wall leaves a neck or a gap of 0 nm when new
60 nm  13.39%  11.42%            -  too shallow to judge: that takes a grid_nm of at most 3
80 nm  20.15%  17.46%       13.36%  chosen

Life in steps of 10% up to 65%, with at most 100% drift and at least 0% brightness
depth  life   drift
80 nm   40%  52.97%  ends at 50%: a wall leaves a neck or a gap of 0 nm; longest
Warning: coating 1 is a metal at a wall, which can put a beam off by 20 points or more. Check it on a finer grid.

Least sensitive to wear: 80 nm
Longest life: 80 nm, to 40% wear
