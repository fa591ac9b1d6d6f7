# A depth is skipped for its worn stamp alone, and the depths on both sides of it are judged.
arguments: -
input: {"period_nm": 600, "profile": "square", "coatings": [{"material": "aluminum", "thickness_nm": 92}], "depths_nm": {"from": 80, "to": 140, "step": 20}, "wavelengths_nm": [532]}
exit code: 0

Cells of 4.000 nm, and time steps of 9.282 as.
Along and across are the electric field's direction, relative to the grooves.

Depth 80 nm
 color  light        order   angle  brightness    along   across
532 nm  reflected       -1  -62.5°      22.37%   11.74%   33.01%
532 nm  reflected        0    0.0°      44.44%   66.88%   22.01%
532 nm  reflected        1   62.5°      22.37%   11.74%   33.01%
532 nm  transmitted     -1  -36.2°       0.03%    0.00%    0.05%
532 nm  transmitted      0    0.0°       0.06%    0.00%    0.12%
532 nm  transmitted      1   36.2°       0.03%    0.00%    0.05%
532 nm  absorbed                        10.70%    9.65%   11.75%
532 nm  total                          100.00%  100.00%  100.00%

Depth 120 nm
 color  light        order   angle  brightness    along   across
532 nm  reflected       -1  -62.5°      29.94%   21.05%   38.83%
532 nm  reflected        0    0.0°      28.68%   47.08%   10.29%
532 nm  reflected        1   62.5°      29.94%   21.05%   38.83%
532 nm  transmitted     -1  -36.2°       0.20%    0.01%    0.39%
532 nm  transmitted      0    0.0°       0.30%    0.02%    0.59%
532 nm  transmitted      1   36.2°       0.20%    0.01%    0.39%
532 nm  absorbed                        10.73%   10.79%   10.68%
532 nm  total                          100.00%  100.00%  100.00%

Depth 140 nm
 color  light        order   angle  brightness    along   across
532 nm  reflected       -1  -62.5°      32.77%   25.53%   40.01%
532 nm  reflected        0    0.0°      22.51%   37.17%    7.85%
532 nm  reflected        1   62.5°      32.77%   25.53%   40.01%
532 nm  transmitted     -1  -36.2°       0.22%    0.04%    0.40%
532 nm  transmitted      0    0.0°       0.31%    0.08%    0.53%
532 nm  transmitted      1   36.2°       0.22%    0.04%    0.40%
532 nm  absorbed                        11.20%   11.62%   10.78%
532 nm  total                          100.00%  100.00%  100.00%

Reflected order 1, averaged over the colors, as the stamp loses 10% of its depth
 depth     new    worn  sensitivity
 80 nm  22.37%  20.09%       10.18%
100 nm       -       -            -  not run: a wall leaves a neck or a gap of 2 nm when worn
120 nm  29.94%  27.87%        6.92%
140 nm  32.77%  31.02%        5.34%  chosen

Least sensitive to wear: 140 nm
