# The life table follows the order of a list, and names another depth than the one that's chosen.
arguments: -
input: {"period_nm": 600, "profile": "sine", "coatings": [{"material": "aluminum", "thickness_nm": 30}], "depths_nm": [190, 131.5, 210, 164], "wavelengths_nm": [532], "grid_nm": 6, "life": {"tolerance_percent": 5, "least_brightness_percent": 30, "step_percent": 5}}
exit code: 0

Cells of 6.000 nm, and time steps of 13.817 as.
Along and across are the electric field's direction, relative to the grooves.

Depth 190 nm
 color  light        order   angle  brightness    along   across
532 nm  reflected       -1  -62.5°      32.43%   28.68%   36.17%
532 nm  reflected        0    0.0°      22.49%   31.33%   13.65%
532 nm  reflected        1   62.5°      32.43%   28.68%   36.17%
532 nm  transmitted     -1  -36.2°       0.21%    0.33%    0.10%
532 nm  transmitted      0    0.0°       0.88%    0.55%    1.22%
532 nm  transmitted      1   36.2°       0.21%    0.33%    0.10%
532 nm  absorbed                        11.35%   10.11%   12.59%
532 nm  total                          100.00%  100.00%  100.00%

Depth 131.5 nm
 color  light        order   angle  brightness    along   across
532 nm  reflected       -1  -62.5°      30.38%   19.00%   41.76%
532 nm  reflected        0    0.0°      28.03%   51.82%    4.25%
532 nm  reflected        1   62.5°      30.38%   19.00%   41.76%
532 nm  transmitted     -1  -36.2°       0.08%    0.11%    0.04%
532 nm  transmitted      0    0.0°       0.86%    0.58%    1.13%
532 nm  transmitted      1   36.2°       0.08%    0.11%    0.04%
532 nm  absorbed                        10.20%    9.37%   11.02%
532 nm  total                          100.00%  100.00%  100.00%

Depth 210 nm
 color  light        order   angle  brightness    along   across
532 nm  reflected       -1  -62.5°      30.20%   30.60%   29.79%
532 nm  reflected        0    0.0°      26.26%   26.93%   25.58%
532 nm  reflected        1   62.5°      30.20%   30.60%   29.79%
532 nm  transmitted     -1  -36.2°       0.29%    0.43%    0.14%
532 nm  transmitted      0    0.0°       0.78%    0.53%    1.03%
532 nm  transmitted      1   36.2°       0.29%    0.43%    0.14%
532 nm  absorbed                        12.00%   10.49%   13.52%
532 nm  total                          100.00%  100.00%  100.00%

Depth 164 nm
 color  light        order   angle  brightness    along   across
532 nm  reflected       -1  -62.5°      33.27%   25.02%   41.53%
532 nm  reflected        0    0.0°      21.48%   39.26%    3.69%
532 nm  reflected        1   62.5°      33.27%   25.02%   41.53%
532 nm  transmitted     -1  -36.2°       0.14%    0.21%    0.07%
532 nm  transmitted      0    0.0°       0.94%    0.57%    1.30%
532 nm  transmitted      1   36.2°       0.14%    0.21%    0.07%
532 nm  absorbed                        10.76%    9.71%   11.81%
532 nm  total                          100.00%  100.00%  100.00%

Reflected order 1, averaged over the colors, as the stamp loses 10% of its depth
   depth     new    worn  sensitivity
  190 nm  32.43%  33.31%        2.73%
131.5 nm  30.38%  28.00%        7.83%
  210 nm  30.20%  32.50%        7.63%
  164 nm  33.27%  32.39%        2.66%  chosen

Life in steps of 5% up to 30%, with at most 5% drift and at least 30% brightness
   depth  life  drift
  190 nm   25%  2.73%  ends at 30%: drifts 5.63%; longest
131.5 nm    0%  0.00%  ends at 5%: only 29.28% bright
  210 nm    5%  4.33%  ends at 10%: drifts 7.63%
  164 nm   10%  2.66%  ends at 15%: drifts 5.37%

Least sensitive to wear: 164 nm
Longest life: 190 nm, to 25% wear
