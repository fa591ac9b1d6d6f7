# A depth of 75 nm is too shallow on the default grid, but a grid_nm of a twentieth of it judges it.
arguments: -
input: {"period_nm": 700, "profile": "square", "coatings": [{"material": "aluminum", "thickness_nm": 30}], "depths_nm": [18, 75], "grid_nm": 3.75}
exit code: 0

Cells of 3.743 nm, and time steps of 8.693 as.
Along and across are the electric field's direction, relative to the grooves.

Depth 18 nm
 color  light        order   angle  brightness    along   across
457 nm  reflected       -1  -40.8°       2.36%    1.70%    3.02%
457 nm  reflected        0    0.0°      84.89%   86.76%   83.03%
457 nm  reflected        1   40.8°       2.36%    1.70%    3.02%
457 nm  transmitted     -2  -60.5°       0.03%    0.00%    0.06%
457 nm  transmitted     -1  -25.8°       0.00%    0.00%    0.00%
457 nm  transmitted      0    0.0°       0.84%    0.67%    1.01%
457 nm  transmitted      1   25.8°       0.00%    0.00%    0.00%
457 nm  transmitted      2   60.5°       0.03%    0.00%    0.06%
457 nm  absorbed                         9.48%    9.17%    9.79%
457 nm  total                          100.00%  100.00%  100.00%
532 nm  reflected       -1  -49.5°       1.81%    1.09%    2.53%
532 nm  reflected        0    0.0°      86.44%   88.17%   84.72%
532 nm  reflected        1   49.5°       1.81%    1.09%    2.53%
532 nm  transmitted     -1  -30.4°       0.00%    0.00%    0.00%
532 nm  transmitted      0    0.0°       0.60%    0.51%    0.69%
532 nm  transmitted      1   30.4°       0.00%    0.00%    0.00%
532 nm  absorbed                         9.34%    9.14%    9.53%
532 nm  total                          100.00%  100.00%  100.00%
633 nm  reflected       -1  -64.7°       1.50%    0.51%    2.50%
633 nm  reflected        0    0.0°      87.17%   89.48%   84.86%
633 nm  reflected        1   64.7°       1.50%    0.51%    2.50%
633 nm  transmitted     -1  -37.1°       0.00%    0.00%    0.00%
633 nm  transmitted      0    0.0°       0.47%    0.39%    0.55%
633 nm  transmitted      1   37.1°       0.00%    0.00%    0.00%
633 nm  absorbed                         9.35%    9.10%    9.59%
633 nm  total                          100.00%  100.00%  100.00%

Depth 75 nm
 color  light        order   angle  brightness    along   across
457 nm  reflected       -1  -40.8°      25.57%   22.53%   28.61%
457 nm  reflected        0    0.0°      30.93%   43.42%   18.44%
457 nm  reflected        1   40.8°      25.57%   22.53%   28.61%
457 nm  transmitted     -2  -60.5°       2.46%    0.02%    4.91%
457 nm  transmitted     -1  -25.8°       0.23%    0.09%    0.36%
457 nm  transmitted      0    0.0°       0.91%    0.94%    0.88%
457 nm  transmitted      1   25.8°       0.23%    0.09%    0.36%
457 nm  transmitted      2   60.5°       2.46%    0.02%    4.91%
457 nm  absorbed                        11.65%   10.38%   12.92%
457 nm  total                          100.00%  100.00%  100.00%
532 nm  reflected       -1  -49.5°      22.04%   15.07%   29.01%
532 nm  reflected        0    0.0°      41.90%   58.53%   25.27%
532 nm  reflected        1   49.5°      22.04%   15.07%   29.01%
532 nm  transmitted     -1  -30.4°       0.18%    0.06%    0.30%
532 nm  transmitted      0    0.0°       1.31%    0.72%    1.90%
532 nm  transmitted      1   30.4°       0.18%    0.06%    0.30%
532 nm  absorbed                        12.35%   10.50%   14.21%
532 nm  total                          100.00%  100.00%  100.00%
633 nm  reflected       -1  -64.7°      13.80%    7.39%   20.21%
633 nm  reflected        0    0.0°      60.25%   73.91%   46.59%
633 nm  reflected        1   64.7°      13.80%    7.39%   20.21%
633 nm  transmitted     -1  -37.1°       0.21%    0.03%    0.39%
633 nm  transmitted      0    0.0°       0.46%    0.55%    0.36%
633 nm  transmitted      1   37.1°       0.21%    0.03%    0.39%
633 nm  absorbed                        11.27%   10.69%   11.86%
633 nm  total                          100.00%  100.00%  100.00%

Reflected order 1, averaged over the colors, as the stamp loses 10% of its depth
depth     new    worn  sensitivity
18 nm   1.89%   1.63%            -  too shallow to judge: that takes a grid_nm of at most 0.9
75 nm  20.47%  17.71%       13.47%  chosen

Least sensitive to wear: 75 nm
