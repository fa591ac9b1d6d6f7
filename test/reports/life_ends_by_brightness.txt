# In three colors, one life ends by dimming and two by drifting, one of them after a drift just
# within the tolerance. A depth that's too shallow to judge isn't followed.
arguments: -
input: {"period_nm": 750, "profile": "sine", "coatings": [{"material": "aluminum", "thickness_nm": 30}], "depths_nm": {"from": 100, "to": 190, "step": 30}, "grid_nm": 6, "life": {"tolerance_percent": 10, "least_brightness_percent": 30, "step_percent": 2.5}}
exit code: 0

Cells of 6.000 nm, and time steps of 13.817 as.
Along and across are the electric field's direction, relative to the grooves.

Depth 100 nm
 color  light        order   angle  brightness    along   across
457 nm  reflected       -1  -37.5°      30.33%   25.99%   34.67%
457 nm  reflected        0    0.0°      28.95%   38.20%   19.69%
457 nm  reflected        1   37.5°      30.33%   25.99%   34.67%
457 nm  transmitted     -2  -54.3°       0.02%    0.00%    0.03%
457 nm  transmitted     -1  -24.0°       0.03%    0.04%    0.01%
457 nm  transmitted      0    0.0°       0.77%    0.69%    0.85%
457 nm  transmitted      1   24.0°       0.03%    0.04%    0.01%
457 nm  transmitted      2   54.3°       0.02%    0.00%    0.03%
457 nm  absorbed                         9.54%    9.04%   10.04%
457 nm  total                          100.00%  100.00%  100.00%
532 nm  reflected       -1  -45.2°      24.47%   18.48%   30.45%
532 nm  reflected        0    0.0°      41.09%   53.40%   28.79%
532 nm  reflected        1   45.2°      24.47%   18.48%   30.45%
532 nm  transmitted     -2  -71.0°       0.00%    0.00%    0.01%
532 nm  transmitted     -1  -28.2°       0.02%    0.03%    0.01%
532 nm  transmitted      0    0.0°       0.61%    0.54%    0.67%
532 nm  transmitted      1   28.2°       0.02%    0.03%    0.01%
532 nm  transmitted      2   71.0°       0.00%    0.00%    0.01%
532 nm  absorbed                         9.32%    9.03%    9.61%
532 nm  total                          100.00%  100.00%  100.00%
633 nm  reflected       -1  -57.6°      19.06%   10.71%   27.40%
633 nm  reflected        0    0.0°      51.97%   69.05%   34.88%
633 nm  reflected        1   57.6°      19.06%   10.71%   27.40%
633 nm  transmitted     -1  -34.2°       0.01%    0.02%    0.01%
633 nm  transmitted      0    0.0°       0.49%    0.41%    0.56%
633 nm  transmitted      1   34.2°       0.01%    0.02%    0.01%
633 nm  absorbed                         9.40%    9.07%    9.74%
633 nm  total                          100.00%  100.00%  100.00%

Depth 130 nm
 color  light        order   angle  brightness    along   across
457 nm  reflected       -1  -37.5°      38.91%   36.06%   41.75%
457 nm  reflected        0    0.0°      10.80%   17.94%    3.66%
457 nm  reflected        1   37.5°      38.91%   36.06%   41.75%
457 nm  transmitted     -2  -54.3°       0.05%    0.01%    0.10%
457 nm  transmitted     -1  -24.0°       0.05%    0.07%    0.03%
457 nm  transmitted      0    0.0°       0.81%    0.70%    0.93%
457 nm  transmitted      1   24.0°       0.05%    0.07%    0.03%
457 nm  transmitted      2   54.3°       0.05%    0.01%    0.10%
457 nm  absorbed                        10.36%    9.08%   11.64%
457 nm  total                          100.00%  100.00%  100.00%
532 nm  reflected       -1  -45.2°      33.61%   27.19%   40.03%
532 nm  reflected        0    0.0°      22.39%   35.89%    8.90%
532 nm  reflected        1   45.2°      33.61%   27.19%   40.03%
532 nm  transmitted     -2  -71.0°       0.01%    0.00%    0.02%
532 nm  transmitted     -1  -28.2°       0.03%    0.05%    0.01%
532 nm  transmitted      0    0.0°       0.64%    0.55%    0.73%
532 nm  transmitted      1   28.2°       0.03%    0.05%    0.01%
532 nm  transmitted      2   71.0°       0.01%    0.00%    0.02%
532 nm  absorbed                         9.66%    9.07%   10.26%
532 nm  total                          100.00%  100.00%  100.00%
633 nm  reflected       -1  -57.6°      26.70%   16.51%   36.90%
633 nm  reflected        0    0.0°      36.32%   57.34%   15.31%
633 nm  reflected        1   57.6°      26.70%   16.51%   36.90%
633 nm  transmitted     -1  -34.2°       0.03%    0.05%    0.01%
633 nm  transmitted      0    0.0°       0.54%    0.42%    0.66%
633 nm  transmitted      1   34.2°       0.03%    0.05%    0.01%
633 nm  absorbed                         9.67%    9.13%   10.21%
633 nm  total                          100.00%  100.00%  100.00%

Depth 160 nm
 color  light        order   angle  brightness    along   across
457 nm  reflected       -1  -37.5°      40.05%   42.17%   37.93%
457 nm  reflected        0    0.0°       6.51%    5.46%    7.56%
457 nm  reflected        1   37.5°      40.05%   42.17%   37.93%
457 nm  transmitted     -2  -54.3°       0.13%    0.02%    0.24%
457 nm  transmitted     -1  -24.0°       0.09%    0.10%    0.07%
457 nm  transmitted      0    0.0°       0.97%    0.72%    1.21%
457 nm  transmitted      1   24.0°       0.09%    0.10%    0.07%
457 nm  transmitted      2   54.3°       0.13%    0.02%    0.24%
457 nm  absorbed                        11.98%    9.24%   14.73%
457 nm  total                          100.00%  100.00%  100.00%
532 nm  reflected       -1  -45.2°      39.04%   34.56%   43.51%
532 nm  reflected        0    0.0°      10.85%   20.93%    0.78%
532 nm  reflected        1   45.2°      39.04%   34.56%   43.51%
532 nm  transmitted     -2  -71.0°       0.02%    0.01%    0.04%
532 nm  transmitted     -1  -28.2°       0.06%    0.08%    0.03%
532 nm  transmitted      0    0.0°       0.66%    0.56%    0.77%
532 nm  transmitted      1   28.2°       0.06%    0.08%    0.03%
532 nm  transmitted      2   71.0°       0.02%    0.01%    0.04%
532 nm  absorbed                        10.25%    9.21%   11.29%
532 nm  total                          100.00%  100.00%  100.00%
633 nm  reflected       -1  -57.6°      32.40%   22.32%   42.48%
633 nm  reflected        0    0.0°      24.52%   45.53%    3.51%
633 nm  reflected        1   57.6°      32.40%   22.32%   42.48%
633 nm  transmitted     -1  -34.2°       0.05%    0.08%    0.02%
633 nm  transmitted      0    0.0°       0.59%    0.42%    0.75%
633 nm  transmitted      1   34.2°       0.05%    0.08%    0.02%
633 nm  absorbed                        10.00%    9.26%   10.73%
633 nm  total                          100.00%  100.00%  100.01%

Depth 190 nm
 color  light        order   angle  brightness    along   across
457 nm  reflected       -1  -37.5°      33.27%   42.68%   23.86%
457 nm  reflected        0    0.0°      16.70%    3.97%   29.43%
457 nm  reflected        1   37.5°      33.27%   42.68%   23.86%
457 nm  transmitted     -2  -54.3°       0.23%    0.05%    0.41%
457 nm  transmitted     -1  -24.0°       0.12%    0.14%    0.10%
457 nm  transmitted      0    0.0°       1.66%    0.75%    2.56%
457 nm  transmitted      1   24.0°       0.12%    0.14%    0.10%
457 nm  transmitted      2   54.3°       0.23%    0.05%    0.41%
457 nm  absorbed                        14.42%    9.55%   19.29%
457 nm  total                          100.00%  100.00%  100.00%
532 nm  reflected       -1  -45.2°      39.35%   39.33%   39.37%
532 nm  reflected        0    0.0°       9.16%   11.01%    7.31%
532 nm  reflected        1   45.2°      39.35%   39.33%   39.37%
532 nm  transmitted     -2  -71.0°       0.05%    0.02%    0.07%
532 nm  transmitted     -1  -28.2°       0.10%    0.13%    0.07%
532 nm  transmitted      0    0.0°       0.66%    0.55%    0.77%
532 nm  transmitted      1   28.2°       0.10%    0.13%    0.07%
532 nm  transmitted      2   71.0°       0.05%    0.02%    0.07%
532 nm  absorbed                        11.19%    9.48%   12.90%
532 nm  total                          100.00%  100.00%  100.00%
633 nm  reflected       -1  -57.6°      35.40%   27.49%   43.30%
633 nm  reflected        0    0.0°      18.03%   34.87%    1.20%
633 nm  reflected        1   57.6°      35.40%   27.49%   43.30%
633 nm  transmitted     -1  -34.2°       0.09%    0.13%    0.04%
633 nm  transmitted      0    0.0°       0.58%    0.40%    0.76%
633 nm  transmitted      1   34.2°       0.09%    0.13%    0.04%
633 nm  absorbed                        10.42%    9.49%   11.35%
633 nm  total                          100.00%  100.00%  100.00%

Reflected order 1, averaged over the colors, as the stamp loses 10% of its depth
 depth     new    worn  sensitivity
100 nm  24.62%  21.08%            -  too shallow to judge: that takes a grid_nm of at most 5
130 nm  33.07%  29.83%        9.82%
160 nm  37.16%  35.59%        5.06%  chosen
190 nm  36.00%  37.33%        6.58%

Life in steps of 2.5% up to 30%, with at most 10% drift and at least 30% brightness
 depth   life   drift
130 nm   7.5%   7.32%  ends at 10%: only 29.83% bright
160 nm  17.5%  10.00%  ends at 20%: drifts 12.25%; longest
190 nm    15%   8.92%  ends at 17.5%: drifts 10.46%

Least sensitive to wear: 160 nm
Longest life: 160 nm, to 17.5% wear
