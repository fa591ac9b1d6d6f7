# One range has a depth that's skipped for its worn stamp, two that are too shallow to judge, and
# one that's chosen.
arguments: -
input: {"period_nm": 600, "profile": "square", "coatings": [{"material": "aluminum", "thickness_nm": 30}], "depths_nm": {"from": 20, "to": 80, "step": 20}, "wavelengths_nm": [532]}
exit code: 0

Cells of 4.000 nm, and time steps of 9.282 as.
Along and across are the electric field's direction, relative to the grooves.

Depth 20 nm
 color  light        order   angle  brightness    along   across
532 nm  reflected       -1  -62.5°       2.50%    0.95%    4.05%
532 nm  reflected        0    0.0°      84.44%   88.28%   80.61%
532 nm  reflected        1   62.5°       2.50%    0.95%    4.05%
532 nm  transmitted     -1  -36.2°       0.01%    0.00%    0.01%
532 nm  transmitted      0    0.0°       0.74%    0.51%    0.96%
532 nm  transmitted      1   36.2°       0.01%    0.00%    0.01%
532 nm  absorbed                         9.81%    9.32%   10.30%
532 nm  total                          100.00%  100.00%  100.00%

Depth 60 nm
 color  light        order   angle  brightness    along   across
532 nm  reflected       -1  -62.5°      13.33%    7.37%   19.29%
532 nm  reflected        0    0.0°      61.70%   74.06%   49.34%
532 nm  reflected        1   62.5°      13.33%    7.37%   19.29%
532 nm  transmitted     -1  -36.2°       0.14%    0.03%    0.26%
532 nm  transmitted      0    0.0°       0.37%    0.64%    0.11%
532 nm  transmitted      1   36.2°       0.14%    0.03%    0.26%
532 nm  absorbed                        10.98%   10.50%   11.46%
532 nm  total                          100.00%  100.00%  100.00%

Depth 80 nm
 color  light        order   angle  brightness    along   across
532 nm  reflected       -1  -62.5°      19.51%   12.01%   27.00%
532 nm  reflected        0    0.0°      48.27%   63.48%   33.07%
532 nm  reflected        1   62.5°      19.51%   12.01%   27.00%
532 nm  transmitted     -1  -36.2°       0.20%    0.11%    0.29%
532 nm  transmitted      0    0.0°       0.51%    0.91%    0.10%
532 nm  transmitted      1   36.2°       0.20%    0.11%    0.29%
532 nm  absorbed                        11.80%   11.37%   12.24%
532 nm  total                          100.00%  100.00%  100.00%

Reflected order 1, averaged over the colors, as the stamp loses 10% of its depth
depth     new    worn  sensitivity
20 nm   2.50%   1.84%            -  too shallow to judge: that takes a grid_nm of at most 1
40 nm       -       -            -  not run: a wall leaves a neck or a gap of 6 nm when worn
60 nm  13.33%  11.06%            -  too shallow to judge: that takes a grid_nm of at most 3
80 nm  19.51%  17.08%       12.46%  chosen

Least sensitive to wear: 80 nm
