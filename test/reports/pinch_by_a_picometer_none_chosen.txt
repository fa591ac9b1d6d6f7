# A picometer more depth pinches a neck of two cells. The depth that runs is too shallow to judge,
# so none is chosen, though the foil isn't refused.
arguments: -
input: {"period_nm": 600, "profile": "square", "coatings": [{"material": "aluminum", "thickness_nm": 30}], "depths_nm": {"from": 22, "to": 22.001, "step": 0.001}, "wavelengths_nm": [532]}
exit code: 1

Cells of 4.000 nm, and time steps of 9.282 as.
Along and across are the electric field's direction, relative to the grooves.

Depth 22 nm
 color  light        order   angle  brightness    along   across
532 nm  reflected       -1  -62.5°       2.80%    1.11%    4.48%
532 nm  reflected        0    0.0°      83.49%   88.01%   78.97%
532 nm  reflected        1   62.5°       2.80%    1.11%    4.48%
532 nm  transmitted     -1  -36.2°       0.01%    0.00%    0.02%
532 nm  transmitted      0    0.0°       0.80%    0.51%    1.10%
532 nm  transmitted      1   36.2°       0.01%    0.00%    0.02%
532 nm  absorbed                        10.10%    9.26%   10.93%
532 nm  total                          100.00%  100.00%  100.00%

Reflected order 1, averaged over the colors, as the stamp loses 10% of its depth
    depth    new   worn  sensitivity
    22 nm  2.80%  2.45%            -  too shallow to judge: that takes a grid_nm of at most 1.1
22.001 nm      -      -            -  not run: a wall leaves a neck or a gap of 7.999 nm when new

No depth can be chosen.
