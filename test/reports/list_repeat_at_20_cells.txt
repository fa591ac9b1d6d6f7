# A repeated depth is marked only in its first row of each table. A depth of 20 cells is judged and
# followed, and one that's a picometer less isn't.
arguments: -
input: {"period_nm": 600, "profile": "sine", "coatings": [{"material": "aluminum", "thickness_nm": 30}], "depths_nm": [171.5, 119.999, 171.5, 120], "wavelengths_nm": [532], "grid_nm": 6, "life": {"tolerance_percent": 12, "step_percent": 10, "limit_percent": 20}}
exit code: 0

Cells of 6.000 nm, and time steps of 13.817 as.
Along and across are the electric field's direction, relative to the grooves.

Depth 171.5 nm
 color  light        order   angle  brightness    along   across
532 nm  reflected       -1  -62.5°      33.32%   26.20%   40.43%
532 nm  reflected        0    0.0°      21.22%   36.73%    5.71%
532 nm  reflected        1   62.5°      33.32%   26.20%   40.43%
532 nm  transmitted     -1  -36.2°       0.16%    0.24%    0.08%
532 nm  transmitted      0    0.0°       0.93%    0.57%    1.30%
532 nm  transmitted      1   36.2°       0.16%    0.24%    0.08%
532 nm  absorbed                        10.89%    9.81%   11.97%
532 nm  total                          100.00%  100.00%  100.00%

Depth 119.999 nm
 color  light        order   angle  brightness    along   across
532 nm  reflected       -1  -62.5°      28.26%   16.64%   39.88%
532 nm  reflected        0    0.0°      32.52%   56.68%    8.35%
532 nm  reflected        1   62.5°      28.26%   16.64%   39.88%
532 nm  transmitted     -1  -36.2°       0.06%    0.09%    0.03%
532 nm  transmitted      0    0.0°       0.81%    0.58%    1.03%
532 nm  transmitted      1   36.2°       0.06%    0.09%    0.03%
532 nm  absorbed                        10.04%    9.29%   10.79%
532 nm  total                          100.00%  100.00%  100.00%

Depth 171.5 nm
 color  light        order   angle  brightness    along   across
532 nm  reflected       -1  -62.5°      33.32%   26.20%   40.43%
532 nm  reflected        0    0.0°      21.22%   36.73%    5.71%
532 nm  reflected        1   62.5°      33.32%   26.20%   40.43%
532 nm  transmitted     -1  -36.2°       0.16%    0.24%    0.08%
532 nm  transmitted      0    0.0°       0.93%    0.57%    1.30%
532 nm  transmitted      1   36.2°       0.16%    0.24%    0.08%
532 nm  absorbed                        10.89%    9.81%   11.97%
532 nm  total                          100.00%  100.00%  100.00%

Depth 120 nm
 color  light        order   angle  brightness    along   across
532 nm  reflected       -1  -62.5°      28.28%   16.64%   39.93%
532 nm  reflected        0    0.0°      32.45%   56.68%    8.22%
532 nm  reflected        1   62.5°      28.28%   16.64%   39.93%
532 nm  transmitted     -1  -36.2°       0.06%    0.09%    0.03%
532 nm  transmitted      0    0.0°       0.81%    0.58%    1.04%
532 nm  transmitted      1   36.2°       0.06%    0.09%    0.03%
532 nm  absorbed                        10.05%    9.29%   10.82%
532 nm  total                          100.00%  100.00%  100.00%

Reflected order 1, averaged over the colors, as the stamp loses 10% of its depth
     depth     new    worn  sensitivity
  171.5 nm  33.32%  32.89%        1.30%  chosen
119.999 nm  28.26%  25.53%            -  too shallow to judge: that takes a grid_nm of at most 5.999
  171.5 nm  33.32%  32.89%        1.30%
    120 nm  28.28%  25.56%        9.62%

Life in steps of 10% up to 20%, with at most 12% drift and at least 0% brightness
   depth  life  drift
171.5 nm   20%  6.31%  lasts to the limit; longest
171.5 nm   20%  6.31%  lasts to the limit
  120 nm   10%  9.62%  ends at 20%: drifts 20.89%

Least sensitive to wear: 171.5 nm
Longest life: 171.5 nm, to 20% wear
