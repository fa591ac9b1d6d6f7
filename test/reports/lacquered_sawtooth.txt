# A sawtooth under a lacquer, with its own base_index and time_step_as, is judged by its bright
# order, which is -1.
arguments: -
input: {"period_nm": 700, "profile": "sawtooth", "coatings": [{"material": "aluminum", "thickness_nm": 30}], "cover_index": 1.5, "base_index": 1.58, "depths_nm": [130, 180], "wavelengths_nm": [532], "beam_order": -1, "time_step_as": 9}
exit code: 0

Cells of 4.000 nm, and time steps of 9.000 as.
Along and across are the electric field's direction, relative to the grooves.

Depth 130 nm
 color  light        order   angle  brightness   along   across
532 nm  reflected       -1  -30.4°      55.94%  45.39%   66.49%
532 nm  reflected        0    0.0°      15.55%  22.60%    8.49%
532 nm  reflected        1   30.4°       7.69%  14.69%    0.70%
532 nm  transmitted     -2  -74.2°       1.66%   0.30%    3.02%
532 nm  transmitted     -1  -28.8°       0.56%   0.75%    0.37%
532 nm  transmitted      0    0.0°       1.67%   1.95%    1.39%
532 nm  transmitted      1   28.8°       0.05%   0.05%    0.06%
532 nm  transmitted      2   74.2°       0.07%   0.03%    0.10%
532 nm  absorbed                        16.81%  14.24%   19.38%
532 nm  total                           99.99%  99.99%  100.00%

Depth 180 nm
 color  light        order   angle  brightness    along   across
532 nm  reflected       -1  -30.4°      77.72%   73.09%   82.35%
532 nm  reflected        0    0.0°       0.85%    1.23%    0.46%
532 nm  reflected        1   30.4°       2.17%    3.91%    0.43%
532 nm  transmitted     -2  -74.2°       1.21%    1.83%    0.59%
532 nm  transmitted     -1  -28.8°       2.56%    4.58%    0.54%
532 nm  transmitted      0    0.0°       1.98%    2.75%    1.21%
532 nm  transmitted      1   28.8°       0.29%    0.25%    0.33%
532 nm  transmitted      2   74.2°       0.30%    0.09%    0.50%
532 nm  absorbed                        12.94%   12.28%   13.59%
532 nm  total                          100.00%  100.00%  100.01%

Reflected order -1, averaged over the colors, as the stamp loses 10% of its depth
 depth     new    worn  sensitivity
130 nm  55.94%  48.32%       13.63%
180 nm  77.72%  72.34%        6.91%  chosen

Least sensitive to wear: 180 nm
