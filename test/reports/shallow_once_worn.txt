# A stamp of over 20 cells is followed as it wears below that, and a shallower one isn't followed at
# all.
arguments: -
input: {"period_nm": 1000, "profile": "sine", "coatings": [{"material": "aluminum", "thickness_nm": 30}], "depths_nm": [14, 82], "wavelengths_nm": [532], "life": {"tolerance_percent": 18, "step_percent": 5}}
exit code: 0

Cells of 4.000 nm, and time steps of 9.282 as.
Along and across are the electric field's direction, relative to the grooves.

Depth 14 nm
 color  light        order   angle  brightness    along   across
532 nm  reflected       -1  -32.1°       0.59%    0.52%    0.66%
532 nm  reflected        0    0.0°      89.32%   89.41%   89.24%
532 nm  reflected        1   32.1°       0.59%    0.52%    0.66%
532 nm  transmitted     -2  -45.2°       0.00%    0.00%    0.00%
532 nm  transmitted     -1  -20.8°       0.00%    0.00%    0.00%
532 nm  transmitted      0    0.0°       0.52%    0.51%    0.53%
532 nm  transmitted      1   20.8°       0.00%    0.00%    0.00%
532 nm  transmitted      2   45.2°       0.00%    0.00%    0.00%
532 nm  absorbed                         8.97%    9.04%    8.90%
532 nm  total                          100.00%  100.00%  100.00%

Depth 82 nm
 color  light        order   angle  brightness    along   across
532 nm  reflected       -1  -32.1°      17.98%   15.81%   20.16%
532 nm  reflected        0    0.0°      54.09%   58.85%   49.33%
532 nm  reflected        1   32.1°      17.98%   15.81%   20.16%
532 nm  transmitted     -2  -45.2°       0.01%    0.00%    0.03%
532 nm  transmitted     -1  -20.8°       0.01%    0.01%    0.00%
532 nm  transmitted      0    0.0°       0.55%    0.52%    0.58%
532 nm  transmitted      1   20.8°       0.01%    0.01%    0.00%
532 nm  transmitted      2   45.2°       0.01%    0.00%    0.03%
532 nm  absorbed                         9.35%    8.99%    9.72%
532 nm  total                          100.00%  100.00%  100.00%

Reflected order 1, averaged over the colors, as the stamp loses 10% of its depth
depth     new    worn  sensitivity
14 nm   0.59%   0.51%            -  too shallow to judge: that takes a grid_nm of at most 0.7
82 nm  17.98%  15.10%       16.07%  chosen

Life in steps of 5% up to 30%, with at most 18% drift and at least 0% brightness
depth  life   drift
82 nm   10%  16.07%  ends at 15%: drifts 23.97%; longest

Least sensitive to wear: 82 nm
Longest life: 82 nm, to 10% wear
