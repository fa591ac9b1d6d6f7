# A depth is chosen, but every life ends at its first step, so none is named and the exit code is 1.
arguments: -
input: {"period_nm": 600, "profile": "triangle", "coatings": [{"material": "aluminum", "thickness_nm": 30}], "depths_nm": {"from": 120, "to": 140, "step": 20}, "wavelengths_nm": [532], "grid_nm": 6, "life": {"tolerance_percent": 1}}
exit code: 1

Cells of 6.000 nm, and time steps of 13.817 as.
Along and across are the electric field's direction, relative to the grooves.

Depth 120 nm
 color  light        order   angle  brightness    along   across
532 nm  reflected       -1  -62.5°      22.91%   11.95%   33.87%
532 nm  reflected        0    0.0°      43.26%   66.18%   20.34%
532 nm  reflected        1   62.5°      22.91%   11.95%   33.87%
532 nm  transmitted     -1  -36.2°       0.05%    0.05%    0.05%
532 nm  transmitted      0    0.0°       0.76%    0.56%    0.97%
532 nm  transmitted      1   36.2°       0.05%    0.05%    0.05%
532 nm  absorbed                        10.06%    9.26%   10.85%
532 nm  total                          100.00%  100.00%  100.00%

Depth 140 nm
 color  light        order   angle  brightness    along   across
532 nm  reflected       -1  -62.5°      26.94%   15.29%   38.59%
532 nm  reflected        0    0.0°      34.78%   59.38%   10.19%
532 nm  reflected        1   62.5°      26.94%   15.29%   38.59%
532 nm  transmitted     -1  -36.2°       0.08%    0.07%    0.08%
532 nm  transmitted      0    0.0°       0.83%    0.56%    1.09%
532 nm  transmitted      1   36.2°       0.08%    0.07%    0.08%
532 nm  absorbed                        10.37%    9.34%   11.39%
532 nm  total                          100.00%  100.00%  100.00%

Reflected order 1, averaged over the colors, as the stamp loses 10% of its depth
 depth     new    worn  sensitivity
120 nm  22.91%  20.10%       12.26%
140 nm  26.94%  24.22%       10.08%  chosen

Life in steps of 2% up to 30%, with at most 1% drift and at least 0% brightness
 depth  life  drift
120 nm    0%  0.00%  ends at 2%: drifts 2.30%
140 nm    0%  0.00%  ends at 2%: drifts 1.87%

Least sensitive to wear: 140 nm
No depth lasts one step.
