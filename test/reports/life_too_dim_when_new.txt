# A new stamp that's under the least brightness has a life of 0, and the other depth is named.
arguments: -
input: {"period_nm": 750, "profile": "sine", "coatings": [{"material": "aluminum", "thickness_nm": 30}], "depths_nm": {"from": 120, "to": 150, "step": 30}, "grid_nm": 6, "life": {"tolerance_percent": 10, "least_brightness_percent": 33, "step_percent": 5}}
exit code: 0

Cells of 6.000 nm, and time steps of 13.817 as.
Along and across are the electric field's direction, relative to the grooves.

Depth 120 nm
 color  light        order   angle  brightness    along   across
457 nm  reflected       -1  -37.5°      36.69%   33.00%   40.39%
457 nm  reflected        0    0.0°      15.68%   24.14%    7.21%
457 nm  reflected        1   37.5°      36.69%   33.00%   40.39%
457 nm  transmitted     -2  -54.3°       0.04%    0.01%    0.07%
457 nm  transmitted     -1  -24.0°       0.04%    0.06%    0.03%
457 nm  transmitted      0    0.0°       0.80%    0.70%    0.89%
457 nm  transmitted      1   24.0°       0.04%    0.06%    0.03%
457 nm  transmitted      2   54.3°       0.04%    0.01%    0.07%
457 nm  absorbed                         9.99%    9.04%   10.94%
457 nm  total                          100.00%  100.00%  100.00%
532 nm  reflected       -1  -45.2°      30.78%   24.33%   37.23%
532 nm  reflected        0    0.0°      28.25%   41.66%   14.83%
532 nm  reflected        1   45.2°      30.78%   24.33%   37.23%
532 nm  transmitted     -2  -71.0°       0.01%    0.00%    0.01%
532 nm  transmitted     -1  -28.2°       0.03%    0.04%    0.01%
532 nm  transmitted      0    0.0°       0.63%    0.55%    0.70%
532 nm  transmitted      1   28.2°       0.03%    0.04%    0.01%
532 nm  transmitted      2   71.0°       0.01%    0.00%    0.01%
532 nm  absorbed                         9.50%    9.04%    9.97%
532 nm  total                          100.00%  100.00%  100.00%
633 nm  reflected       -1  -57.6°      24.20%   14.52%   33.88%
633 nm  reflected        0    0.0°      41.48%   61.38%   21.58%
633 nm  reflected        1   57.6°      24.20%   14.52%   33.88%
633 nm  transmitted     -1  -34.2°       0.02%    0.04%    0.01%
633 nm  transmitted      0    0.0°       0.52%    0.42%    0.63%
633 nm  transmitted      1   34.2°       0.02%    0.04%    0.01%
633 nm  absorbed                         9.55%    9.09%   10.01%
633 nm  total                          100.00%  100.00%  100.00%

Depth 150 nm
 color  light        order   angle  brightness    along   across
457 nm  reflected       -1  -37.5°      40.65%   40.70%   40.61%
457 nm  reflected        0    0.0°       6.18%    8.53%    3.82%
457 nm  reflected        1   37.5°      40.65%   40.70%   40.61%
457 nm  transmitted     -2  -54.3°       0.10%    0.02%    0.19%
457 nm  transmitted     -1  -24.0°       0.07%    0.09%    0.06%
457 nm  transmitted      0    0.0°       0.88%    0.71%    1.05%
457 nm  transmitted      1   24.0°       0.07%    0.09%    0.06%
457 nm  transmitted      2   54.3°       0.10%    0.02%    0.19%
457 nm  absorbed                        11.29%    9.15%   13.42%
457 nm  total                          100.00%  100.00%  100.00%
532 nm  reflected       -1  -45.2°      37.74%   32.32%   43.15%
532 nm  reflected        0    0.0°      13.77%   25.51%    2.03%
532 nm  reflected        1   45.2°      37.74%   32.32%   43.15%
532 nm  transmitted     -2  -71.0°       0.02%    0.01%    0.03%
532 nm  transmitted     -1  -28.2°       0.05%    0.07%    0.03%
532 nm  transmitted      0    0.0°       0.65%    0.56%    0.75%
532 nm  transmitted      1   28.2°       0.05%    0.07%    0.03%
532 nm  transmitted      2   71.0°       0.02%    0.01%    0.03%
532 nm  absorbed                         9.97%    9.13%   10.81%
532 nm  total                          100.00%  100.00%  100.00%
633 nm  reflected       -1  -57.6°      30.72%   20.40%   41.04%
633 nm  reflected        0    0.0°      28.06%   49.44%    6.69%
633 nm  reflected        1   57.6°      30.72%   20.40%   41.04%
633 nm  transmitted     -1  -34.2°       0.04%    0.07%    0.02%
633 nm  transmitted      0    0.0°       0.57%    0.42%    0.73%
633 nm  transmitted      1   34.2°       0.04%    0.07%    0.02%
633 nm  absorbed                         9.83%    9.20%   10.47%
633 nm  total                          100.00%  100.00%  100.01%

Reflected order 1, averaged over the colors, as the stamp loses 10% of its depth
 depth     new    worn  sensitivity
120 nm  30.56%  27.06%       11.44%
150 nm  36.37%  34.10%        6.25%  chosen

Life in steps of 5% up to 30%, with at most 10% drift and at least 33% brightness
 depth  life  drift
120 nm    0%  0.00%  ends at 0%: only 30.56% bright
150 nm   10%  6.25%  ends at 15%: drifts 10.70%; longest

Least sensitive to wear: 150 nm
Longest life: 150 nm, to 10% wear
