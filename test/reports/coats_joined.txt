# Two coats of aluminum are one layer. A wall as high as the lower coat pinches nothing, and one as
# high as both does.
arguments: -
input: {"period_nm": 600, "profile": "square", "coatings": [{"material": "aluminum", "thickness_nm": 90}, {"material": "aluminum", "thickness_nm": 30}], "depths_nm": [90, 120, 150], "wavelengths_nm": [532]}
exit code: 0

Cells of 4.000 nm, and time steps of 9.282 as.
Along and across are the electric field's direction, relative to the grooves.

Depth 90 nm
 color  light        order   angle  brightness    along   across
532 nm  reflected       -1  -62.5°      25.47%   14.12%   36.83%
532 nm  reflected        0    0.0°      38.61%   61.80%   15.43%
532 nm  reflected        1   62.5°      25.47%   14.12%   36.83%
532 nm  transmitted     -1  -36.2°       0.00%    0.00%    0.00%
532 nm  transmitted      0    0.0°       0.00%    0.00%    0.01%
532 nm  transmitted      1   36.2°       0.00%    0.00%    0.00%
532 nm  absorbed                        10.43%    9.96%   10.90%
532 nm  total                          100.00%  100.00%  100.00%

Depth 150 nm
 color  light        order   angle  brightness    along   across
532 nm  reflected       -1  -62.5°      33.70%   27.43%   39.97%
532 nm  reflected        0    0.0°      20.82%   33.32%    8.32%
532 nm  reflected        1   62.5°      33.70%   27.43%   39.97%
532 nm  transmitted     -1  -36.2°       0.18%    0.01%    0.36%
532 nm  transmitted      0    0.0°       0.25%    0.02%    0.49%
532 nm  transmitted      1   36.2°       0.18%    0.01%    0.36%
532 nm  absorbed                        11.16%   11.80%   10.53%
532 nm  total                          100.00%  100.00%  100.00%

Reflected order 1, averaged over the colors, as the stamp loses 10% of its depth
 depth     new    worn  sensitivity
 90 nm  25.47%  23.06%        9.49%
120 nm       -       -            -  not run: a wall leaves a neck or a gap of 0 nm when new
150 nm  33.70%  32.43%        3.77%  chosen

Least sensitive to wear: 150 nm
