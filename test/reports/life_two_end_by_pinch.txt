# Pinches end two lives at different stages, and the longer is named. A skipped depth isn't
# followed.
arguments: -
input: {"period_nm": 600, "profile": "square", "coatings": [{"material": "silver", "thickness_nm": 62}], "depths_nm": {"from": 60, "to": 100, "step": 20}, "wavelengths_nm": [532], "life": {"tolerance_percent": 100, "step_percent": 10, "limit_percent": 65}}
exit code: 0

Cells of 4.000 nm, and time steps of 9.318 as.
Along and across are the electric field's direction, relative to the grooves.

Depth 80 nm
 color  light        order   angle  brightness    along   across
532 nm  reflected       -1  -62.5°      21.64%   13.33%   29.95%
532 nm  reflected        0    0.0°      53.29%   69.55%   37.03%
532 nm  reflected        1   62.5°      21.64%   13.33%   29.95%
532 nm  transmitted     -1  -36.2°       0.10%    0.20%    0.01%
532 nm  transmitted      0    0.0°       1.03%    1.45%    0.60%
532 nm  transmitted      1   36.2°       0.10%    0.20%    0.01%
532 nm  absorbed                         2.19%    1.95%    2.44%
532 nm  total                          100.00%  100.00%  100.00%

Depth 100 nm
 color  light        order   angle  brightness    along   across
532 nm  reflected       -1  -62.5°      27.85%   19.13%   36.56%
532 nm  reflected        0    0.0°      40.09%   56.69%   23.48%
532 nm  reflected        1   62.5°      27.85%   19.13%   36.56%
532 nm  transmitted     -1  -36.2°       0.27%    0.52%    0.03%
532 nm  transmitted      0    0.0°       1.37%    1.94%    0.80%
532 nm  transmitted      1   36.2°       0.27%    0.52%    0.03%
532 nm  absorbed                         2.31%    2.08%    2.54%
532 nm  total                          100.00%  100.00%  100.00%

Reflected order 1, averaged over the colors, as the stamp loses 10% of its depth
 depth     new    worn  sensitivity
 60 nm       -       -            -  not run: a wall leaves a neck or a gap of 2 nm when new
 80 nm  21.64%  19.05%       11.96%
100 nm  27.85%  24.78%       10.99%  chosen

Life in steps of 10% up to 65%, with at most 100% drift and at least 0% brightness
 depth  life   drift
 80 nm   10%  11.96%  ends at 20%: a wall leaves a neck or a gap of 2 nm
100 nm   30%  33.98%  ends at 40%: a wall leaves a neck or a gap of 2 nm; longest
Warning: coating 1 is a metal at a wall, which can put a beam off by 20 points or more. Check it on a finer grid.

Least sensitive to wear: 100 nm
Longest life: 100 nm, to 30% wear
