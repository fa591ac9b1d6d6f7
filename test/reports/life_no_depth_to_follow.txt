# Every depth is too shallow to judge, so none is chosen and the life table has only its headings.
arguments: -
input: {"period_nm": 600, "profile": "triangle", "coatings": [{"material": "aluminum", "thickness_nm": 30}], "depths_nm": {"from": 60, "to": 80, "step": 20}, "wavelengths_nm": [532], "grid_nm": 6, "life": {"tolerance_percent": 1}}
exit code: 1

Cells of 6.000 nm, and time steps of 13.817 as.
Along and across are the electric field's direction, relative to the grooves.

Depth 60 nm
 color  light        order   angle  brightness    along   across
532 nm  reflected       -1  -62.5°       7.95%    3.39%   12.50%
532 nm  reflected        0    0.0°      74.21%   83.53%   64.89%
532 nm  reflected        1   62.5°       7.95%    3.39%   12.50%
532 nm  transmitted     -1  -36.2°       0.01%    0.01%    0.01%
532 nm  transmitted      0    0.0°       0.59%    0.53%    0.64%
532 nm  transmitted      1   36.2°       0.01%    0.01%    0.01%
532 nm  absorbed                         9.29%    9.13%    9.45%
532 nm  total                          100.00%  100.00%  100.00%

Depth 80 nm
 color  light        order   angle  brightness    along   across
532 nm  reflected       -1  -62.5°      12.93%    5.84%   20.02%
532 nm  reflected        0    0.0°      64.00%   78.59%   49.41%
532 nm  reflected        1   62.5°      12.93%    5.84%   20.02%
532 nm  transmitted     -1  -36.2°       0.02%    0.02%    0.02%
532 nm  transmitted      0    0.0°       0.63%    0.54%    0.72%
532 nm  transmitted      1   36.2°       0.02%    0.02%    0.02%
532 nm  absorbed                         9.48%    9.16%    9.80%
532 nm  total                          100.00%  100.00%  100.00%

Reflected order 1, averaged over the colors, as the stamp loses 10% of its depth
depth     new    worn  sensitivity
60 nm   7.95%   6.60%            -  too shallow to judge: that takes a grid_nm of at most 3
80 nm  12.93%  10.90%            -  too shallow to judge: that takes a grid_nm of at most 4

Life in steps of 2% up to 30%, with at most 1% drift and at least 0% brightness
depth  life  drift

No depth can be chosen.
No depth lasts one step.
