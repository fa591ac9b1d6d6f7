# Every depth lasts to the last stage, which is short of the limit. The tie goes to the smallest
# drift.
arguments: -
input: {"period_nm": 700, "profile": "sine", "coatings": [{"material": "aluminum", "thickness_nm": 30}], "depths_nm": {"from": 140, "to": 200, "step": 20}, "wavelengths_nm": [532], "grid_nm": 6, "life": {"tolerance_percent": 20, "step_percent": 6, "limit_percent": 20}}
exit code: 0

Cells of 5.983 nm, and time steps of 13.778 as.
Along and across are the electric field's direction, relative to the grooves.

Depth 140 nm
 color  light        order   angle  brightness    along   across
532 nm  reflected       -1  -49.5°      35.07%   27.81%   42.33%
532 nm  reflected        0    0.0°      19.15%   34.51%    3.79%
532 nm  reflected        1   49.5°      35.07%   27.81%   42.33%
532 nm  transmitted     -1  -30.4°       0.05%    0.08%    0.03%
532 nm  transmitted      0    0.0°       0.59%    0.54%    0.65%
532 nm  transmitted      1   30.4°       0.05%    0.08%    0.03%
532 nm  absorbed                        10.01%    9.18%   10.85%
532 nm  total                          100.00%  100.00%  100.00%

Depth 160 nm
 color  light        order   angle  brightness    along   across
532 nm  reflected       -1  -49.5°      37.91%   32.31%   43.50%
532 nm  reflected        0    0.0°      13.02%   25.31%    0.72%
532 nm  reflected        1   49.5°      37.91%   32.31%   43.50%
532 nm  transmitted     -1  -30.4°       0.08%    0.12%    0.04%
532 nm  transmitted      0    0.0°       0.59%    0.52%    0.66%
532 nm  transmitted      1   30.4°       0.08%    0.12%    0.04%
532 nm  absorbed                        10.43%    9.31%   11.54%
532 nm  total                          100.00%  100.00%  100.00%

Depth 180 nm
 color  light        order   angle  brightness    along   across
532 nm  reflected       -1  -49.5°      38.59%   35.81%   41.37%
532 nm  reflected        0    0.0°      11.00%   18.06%    3.94%
532 nm  reflected        1   49.5°      38.59%   35.81%   41.37%
532 nm  transmitted     -1  -30.4°       0.11%    0.16%    0.06%
532 nm  transmitted      0    0.0°       0.59%    0.49%    0.68%
532 nm  transmitted      1   30.4°       0.11%    0.16%    0.06%
532 nm  absorbed                        11.02%    9.51%   12.52%
532 nm  total                          100.00%  100.00%  100.01%

Depth 200 nm
 color  light        order   angle  brightness    along   across
532 nm  reflected       -1  -49.5°      37.05%   38.09%   36.00%
532 nm  reflected        0    0.0°      13.24%   13.12%   13.35%
532 nm  reflected        1   49.5°      37.05%   38.09%   36.00%
532 nm  transmitted     -1  -30.4°       0.14%    0.21%    0.07%
532 nm  transmitted      0    0.0°       0.60%    0.45%    0.74%
532 nm  transmitted      1   30.4°       0.14%    0.21%    0.07%
532 nm  absorbed                        11.79%    9.82%   13.76%
532 nm  total                          100.01%  100.00%  100.01%

Reflected order 1, averaged over the colors, as the stamp loses 10% of its depth
 depth     new    worn  sensitivity
140 nm  35.07%  31.90%        9.04%
160 nm  37.91%  35.78%        5.62%
180 nm  38.59%  38.07%        1.36%  chosen
200 nm  37.05%  38.59%        4.16%

Life in steps of 6% up to 20%, with at most 20% drift and at least 0% brightness
 depth  life   drift
140 nm   18%  17.73%  lasts to the limit
160 nm   18%  12.50%  lasts to the limit
180 nm   18%   5.70%  lasts to the limit
200 nm   18%   4.21%  lasts to the limit; longest

Least sensitive to wear: 180 nm
Longest life: 200 nm, to 18% wear
