# Under aluminum, depths of under 20 cells are shown but not judged, even one that's only a
# picometer short.
arguments: -
input: {"period_nm": 1000, "profile": "sine", "coatings": [{"material": "aluminum", "thickness_nm": 30}], "depths_nm": [10, 79.999, 100]}
exit code: 0

Cells of 4.000 nm, and time steps of 9.282 as.
Along and across are the electric field's direction, relative to the grooves.

Depth 10 nm
 color  light        order   angle  brightness    along   across
457 nm  reflected       -2  -66.1°       0.00%    0.00%    0.00%
457 nm  reflected       -1  -27.2°       0.39%    0.37%    0.41%
457 nm  reflected        0    0.0°      89.55%   89.52%   89.58%
457 nm  reflected        1   27.2°       0.39%    0.37%    0.41%
457 nm  reflected        2   66.1°       0.00%    0.00%    0.00%
457 nm  transmitted     -3  -66.1°       0.00%    0.00%    0.00%
457 nm  transmitted     -2  -37.5°       0.00%    0.00%    0.00%
457 nm  transmitted     -1  -17.7°       0.00%    0.00%    0.00%
457 nm  transmitted      0    0.0°       0.67%    0.66%    0.69%
457 nm  transmitted      1   17.7°       0.00%    0.00%    0.00%
457 nm  transmitted      2   37.5°       0.00%    0.00%    0.00%
457 nm  transmitted      3   66.1°       0.00%    0.00%    0.00%
457 nm  absorbed                         8.99%    9.07%    8.91%
457 nm  total                          100.00%  100.00%  100.00%
532 nm  reflected       -1  -32.1°       0.29%    0.26%    0.32%
532 nm  reflected        0    0.0°      89.93%   89.92%   89.94%
532 nm  reflected        1   32.1°       0.29%    0.26%    0.32%
532 nm  transmitted     -2  -45.2°       0.00%    0.00%    0.00%
532 nm  transmitted     -1  -20.8°       0.00%    0.00%    0.00%
532 nm  transmitted      0    0.0°       0.52%    0.51%    0.53%
532 nm  transmitted      1   20.8°       0.00%    0.00%    0.00%
532 nm  transmitted      2   45.2°       0.00%    0.00%    0.00%
532 nm  absorbed                         8.97%    9.04%    8.89%
532 nm  total                          100.00%  100.00%  100.00%
633 nm  reflected       -1  -39.3°       0.21%    0.17%    0.24%
633 nm  reflected        0    0.0°      90.26%   90.27%   90.25%
633 nm  reflected        1   39.3°       0.21%    0.17%    0.24%
633 nm  transmitted     -2  -57.6°       0.00%    0.00%    0.00%
633 nm  transmitted     -1  -25.0°       0.00%    0.00%    0.00%
633 nm  transmitted      0    0.0°       0.40%    0.39%    0.40%
633 nm  transmitted      1   25.0°       0.00%    0.00%    0.00%
633 nm  transmitted      2   57.6°       0.00%    0.00%    0.00%
633 nm  absorbed                         8.93%    9.00%    8.86%
633 nm  total                          100.00%  100.00%  100.00%

Depth 79.999 nm
 color  light        order   angle  brightness    along   across
457 nm  reflected       -2  -66.1°       1.09%    0.60%    1.59%
457 nm  reflected       -1  -27.2°      20.63%   19.50%   21.77%
457 nm  reflected        0    0.0°      46.75%   50.10%   43.39%
457 nm  reflected        1   27.2°      20.63%   19.50%   21.77%
457 nm  reflected        2   66.1°       1.09%    0.60%    1.59%
457 nm  transmitted     -3  -66.1°       0.00%    0.00%    0.00%
457 nm  transmitted     -2  -37.5°       0.00%    0.00%    0.00%
457 nm  transmitted     -1  -17.7°       0.01%    0.02%    0.01%
457 nm  transmitted      0    0.0°       0.69%    0.66%    0.73%
457 nm  transmitted      1   17.7°       0.01%    0.02%    0.01%
457 nm  transmitted      2   37.5°       0.00%    0.00%    0.00%
457 nm  transmitted      3   66.1°       0.00%    0.00%    0.00%
457 nm  absorbed                         9.08%    9.01%    9.16%
457 nm  total                          100.00%  100.00%  100.00%
532 nm  reflected       -1  -32.1°      17.30%   15.16%   19.43%
532 nm  reflected        0    0.0°      55.50%   60.14%   50.85%
532 nm  reflected        1   32.1°      17.30%   15.16%   19.43%
532 nm  transmitted     -2  -45.2°       0.01%    0.00%    0.02%
532 nm  transmitted     -1  -20.8°       0.01%    0.01%    0.00%
532 nm  transmitted      0    0.0°       0.55%    0.52%    0.58%
532 nm  transmitted      1   20.8°       0.01%    0.01%    0.00%
532 nm  transmitted      2   45.2°       0.01%    0.00%    0.02%
532 nm  absorbed                         9.33%    9.00%    9.67%
532 nm  total                          100.00%  100.00%  100.00%
633 nm  reflected       -1  -39.3°      12.99%   10.21%   15.77%
633 nm  reflected        0    0.0°      64.55%   70.20%   58.89%
633 nm  reflected        1   39.3°      12.99%   10.21%   15.77%
633 nm  transmitted     -2  -57.6°       0.00%    0.00%    0.00%
633 nm  transmitted     -1  -25.0°       0.00%    0.01%    0.00%
633 nm  transmitted      0    0.0°       0.41%    0.40%    0.43%
633 nm  transmitted      1   25.0°       0.00%    0.01%    0.00%
633 nm  transmitted      2   57.6°       0.00%    0.00%    0.00%
633 nm  absorbed                         9.05%    8.96%    9.14%
633 nm  total                          100.00%  100.00%  100.00%

Depth 100 nm
 color  light        order   angle  brightness    along   across
457 nm  reflected       -2  -66.1°       2.45%    1.37%    3.53%
457 nm  reflected       -1  -27.2°      27.35%   26.74%   27.97%
457 nm  reflected        0    0.0°      30.51%   34.10%   26.92%
457 nm  reflected        1   27.2°      27.35%   26.74%   27.97%
457 nm  reflected        2   66.1°       2.45%    1.37%    3.53%
457 nm  transmitted     -3  -66.1°       0.00%    0.00%    0.00%
457 nm  transmitted     -2  -37.5°       0.00%    0.00%    0.00%
457 nm  transmitted     -1  -17.7°       0.02%    0.03%    0.02%
457 nm  transmitted      0    0.0°       0.71%    0.66%    0.75%
457 nm  transmitted      1   17.7°       0.02%    0.03%    0.02%
457 nm  transmitted      2   37.5°       0.00%    0.00%    0.00%
457 nm  transmitted      3   66.1°       0.00%    0.00%    0.00%
457 nm  absorbed                         9.13%    8.97%    9.29%
457 nm  total                          100.00%  100.00%  100.00%
532 nm  reflected       -1  -32.1°      24.34%   22.00%   26.68%
532 nm  reflected        0    0.0°      40.87%   46.47%   35.28%
532 nm  reflected        1   32.1°      24.34%   22.00%   26.68%
532 nm  transmitted     -2  -45.2°       0.03%    0.00%    0.06%
532 nm  transmitted     -1  -20.8°       0.01%    0.02%    0.00%
532 nm  transmitted      0    0.0°       0.57%    0.52%    0.63%
532 nm  transmitted      1   20.8°       0.01%    0.02%    0.00%
532 nm  transmitted      2   45.2°       0.03%    0.00%    0.06%
532 nm  absorbed                         9.79%    8.98%   10.61%
532 nm  total                          100.00%  100.00%  100.00%
633 nm  reflected       -1  -39.3°      18.94%   15.15%   22.72%
633 nm  reflected        0    0.0°      52.56%   60.32%   44.79%
633 nm  reflected        1   39.3°      18.94%   15.15%   22.72%
633 nm  transmitted     -2  -57.6°       0.00%    0.00%    0.00%
633 nm  transmitted     -1  -25.0°       0.01%    0.01%    0.00%
633 nm  transmitted      0    0.0°       0.42%    0.40%    0.45%
633 nm  transmitted      1   25.0°       0.01%    0.01%    0.00%
633 nm  transmitted      2   57.6°       0.00%    0.00%    0.00%
633 nm  absorbed                         9.13%    8.95%    9.31%
633 nm  total                          100.00%  100.00%  100.00%

Reflected order 1, averaged over the colors, as the stamp loses 10% of its depth
    depth     new    worn  sensitivity
    10 nm   0.30%   0.26%            -  too shallow to judge: that takes a grid_nm of at most 0.5
79.999 nm  16.97%  14.31%            -  too shallow to judge: that takes a grid_nm of at most 3.999
   100 nm  23.54%  20.29%       13.84%  chosen

Least sensitive to wear: 100 nm
