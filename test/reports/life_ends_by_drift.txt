# Every life ends by drifting, and the longest isn't that of the depth that's least sensitive to
# wear.
arguments: -
input: {"period_nm": 700, "profile": "sine", "coatings": [{"material": "aluminum", "thickness_nm": 30}], "depths_nm": {"from": 170, "to": 210, "step": 20}, "wavelengths_nm": [532], "wear_percent": 30, "grid_nm": 6, "life": {"tolerance_percent": 5}}
exit code: 0

Cells of 5.983 nm, and time steps of 13.778 as.
Along and across are the electric field's direction, relative to the grooves.

Depth 170 nm
 color  light        order   angle  brightness    along   across
532 nm  reflected       -1  -49.5°      38.51%   34.20%   42.83%
532 nm  reflected        0    0.0°      11.49%   21.41%    1.57%
532 nm  reflected        1   49.5°      38.51%   34.20%   42.83%
532 nm  transmitted     -1  -30.4°       0.09%    0.14%    0.05%
532 nm  transmitted      0    0.0°       0.59%    0.51%    0.67%
532 nm  transmitted      1   30.4°       0.09%    0.14%    0.05%
532 nm  absorbed                        10.71%    9.41%   12.02%
532 nm  total                          100.00%  100.00%  100.00%

Depth 190 nm
 color  light        order   angle  brightness    along   across
532 nm  reflected       -1  -49.5°      38.09%   37.12%   39.07%
532 nm  reflected        0    0.0°      11.60%   15.27%    7.94%
532 nm  reflected        1   49.5°      38.09%   37.12%   39.07%
532 nm  transmitted     -1  -30.4°       0.12%    0.18%    0.06%
532 nm  transmitted      0    0.0°       0.59%    0.47%    0.71%
532 nm  transmitted      1   30.4°       0.12%    0.18%    0.06%
532 nm  absorbed                        11.38%    9.66%   13.10%
532 nm  total                          100.01%  100.00%  100.01%

Depth 210 nm
 color  light        order   angle  brightness    along   across
532 nm  reflected       -1  -49.5°      35.55%   38.75%   32.35%
532 nm  reflected        0    0.0°      15.71%   11.62%   19.81%
532 nm  reflected        1   49.5°      35.55%   38.75%   32.35%
532 nm  transmitted     -1  -30.4°       0.16%    0.24%    0.08%
532 nm  transmitted      0    0.0°       0.61%    0.43%    0.80%
532 nm  transmitted      1   30.4°       0.16%    0.24%    0.08%
532 nm  absorbed                        12.26%    9.99%   14.54%
532 nm  total                          100.01%  100.00%  100.01%

Reflected order 1, averaged over the colors, as the stamp loses 30% of its depth
 depth     new    worn  sensitivity
170 nm  38.51%  30.03%       22.02%
190 nm  38.09%  33.60%       11.80%
210 nm  35.55%  36.29%        2.10%  chosen

Life in steps of 2% up to 30%, with at most 5% drift and at least 0% brightness
 depth  life  drift
170 nm   12%  4.77%  ends at 14%: drifts 6.09%
190 nm   22%  4.23%  ends at 24%: drifts 5.89%; longest
210 nm    4%  3.65%  ends at 6%: drifts 5.27%

Least sensitive to wear: 210 nm
Longest life: 190 nm, to 22% wear
