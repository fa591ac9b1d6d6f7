# A list of one depth, with three decimals, is enough.
arguments: -
input: {"period_nm": 600, "profile": "sine", "coatings": [{"material": "aluminum", "thickness_nm": 30}], "depths_nm": [133.333], "wavelengths_nm": [532], "grid_nm": 6}
exit code: 0

Cells of 6.000 nm, and time steps of 13.817 as.
Along and across are the electric field's direction, relative to the grooves.

Depth 133.333 nm
 color  light        order   angle  brightness    along   across
532 nm  reflected       -1  -62.5°      30.65%   19.36%   41.94%
532 nm  reflected        0    0.0°      27.38%   51.07%    3.69%
532 nm  reflected        1   62.5°      30.65%   19.36%   41.94%
532 nm  transmitted     -1  -36.2°       0.08%    0.12%    0.04%
532 nm  transmitted      0    0.0°       0.86%    0.58%    1.15%
532 nm  transmitted      1   36.2°       0.08%    0.12%    0.04%
532 nm  absorbed                        10.29%    9.39%   11.20%
532 nm  total                          100.00%  100.00%  100.00%

Reflected order 1, averaged over the colors, as the stamp loses 10% of its depth
     depth     new    worn  sensitivity
133.333 nm  30.65%  28.26%        7.81%  chosen

Least sensitive to wear: 133.333 nm
