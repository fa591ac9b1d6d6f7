# With no metal, depths of under 20 cells are judged, and a dim beam gets no warning.
arguments: -
input: {"period_nm": 600, "profile": "sine", "coatings": [{"material": "zinc_sulfide", "thickness_nm": 50}], "depths_nm": [30, 60], "wavelengths_nm": [532]}
exit code: 0

Cells of 4.000 nm, and time steps of 9.339 as.
Along and across are the electric field's direction, relative to the grooves.

Depth 30 nm
 color  light        order   angle  brightness    along   across
532 nm  reflected       -1  -62.5°       0.95%    0.66%    1.24%
532 nm  reflected        0    0.0°      31.02%   31.95%   30.10%
532 nm  reflected        1   62.5°       0.95%    0.66%    1.24%
532 nm  transmitted     -1  -36.2°       0.17%    0.33%    0.00%
532 nm  transmitted      0    0.0°      66.75%   66.08%   67.43%
532 nm  transmitted      1   36.2°       0.17%    0.33%    0.00%
532 nm  absorbed                         0.00%    0.00%    0.00%
532 nm  total                          100.00%  100.00%  100.00%

Depth 60 nm
 color  light        order   angle  brightness    along   across
532 nm  reflected       -1  -62.5°       3.41%    2.53%    4.29%
532 nm  reflected        0    0.0°      25.27%   28.27%   22.27%
532 nm  reflected        1   62.5°       3.41%    2.53%    4.29%
532 nm  transmitted     -1  -36.2°       0.53%    1.04%    0.02%
532 nm  transmitted      0    0.0°      66.85%   64.60%   69.10%
532 nm  transmitted      1   36.2°       0.53%    1.04%    0.02%
532 nm  absorbed                         0.00%    0.00%    0.00%
532 nm  total                          100.00%  100.00%  100.00%

Reflected order 1, averaged over the colors, as the stamp loses 10% of its depth
depth    new   worn  sensitivity
30 nm  0.95%  0.77%       18.63%
60 nm  3.41%  2.84%       16.78%  chosen

Least sensitive to wear: 60 nm
