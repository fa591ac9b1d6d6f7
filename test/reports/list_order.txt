# The tables follow the order of a list.
arguments: -
input: {"period_nm": 600, "profile": "sine", "coatings": [{"material": "aluminum", "thickness_nm": 30}], "depths_nm": [171.5, 120, 148.25], "wavelengths_nm": [532], "grid_nm": 6}
exit code: 0

Cells of 6.000 nm, and time steps of 13.817 as.
Along and across are the electric field's direction, relative to the grooves.

Depth 171.5 nm
 color  light        order   angle  brightness    along   across
532 nm  reflected       -1  -62.5°      33.32%   26.20%   40.43%
532 nm  reflected        0    0.0°      21.22%   36.73%    5.71%
532 nm  reflected        1   62.5°      33.32%   26.20%   40.43%
532 nm  transmitted     -1  -36.2°       0.16%    0.24%    0.08%
532 nm  transmitted      0    0.0°       0.93%    0.57%    1.30%
532 nm  transmitted      1   36.2°       0.16%    0.24%    0.08%
532 nm  absorbed                        10.89%    9.81%   11.97%
532 nm  total                          100.00%  100.00%  100.00%

Depth 120 nm
 color  light        order   angle  brightness    along   across
532 nm  reflected       -1  -62.5°      28.28%   16.64%   39.93%
532 nm  reflected        0    0.0°      32.45%   56.68%    8.22%
532 nm  reflected        1   62.5°      28.28%   16.64%   39.93%
532 nm  transmitted     -1  -36.2°       0.06%    0.09%    0.03%
532 nm  transmitted      0    0.0°       0.81%    0.58%    1.04%
532 nm  transmitted      1   36.2°       0.06%    0.09%    0.03%
532 nm  absorbed                        10.05%    9.29%   10.82%
532 nm  total                          100.00%  100.00%  100.00%

Depth 148.25 nm
 color  light        order   angle  brightness    along   across
532 nm  reflected       -1  -62.5°      32.44%   22.26%   42.63%
532 nm  reflected        0    0.0°      23.52%   45.05%    1.98%
532 nm  reflected        1   62.5°      32.44%   22.26%   42.63%
532 nm  transmitted     -1  -36.2°       0.11%    0.16%    0.05%
532 nm  transmitted      0    0.0°       0.91%    0.58%    1.25%
532 nm  transmitted      1   36.2°       0.11%    0.16%    0.05%
532 nm  absorbed                        10.47%    9.53%   11.41%
532 nm  total                          100.00%  100.00%  100.00%

Reflected order 1, averaged over the colors, as the stamp loses 10% of its depth
    depth     new    worn  sensitivity
 171.5 nm  33.32%  32.89%        1.30%  chosen
   120 nm  28.28%  25.56%        9.62%
148.25 nm  32.44%  30.67%        5.47%

Least sensitive to wear: 171.5 nm
