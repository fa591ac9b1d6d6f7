# Two coats of silver are pinched as one layer, but each gets its own warnings.
arguments: -
input: {"period_nm": 600, "profile": "square", "coatings": [{"material": "silver", "thickness_nm": 25}, {"material": "silver", "thickness_nm": 15}], "depths_nm": [44, 100, 60], "wavelengths_nm": [532, 720]}
exit code: 0

Cells of 4.000 nm, and time steps of 9.318 as.
Along and across are the electric field's direction, relative to the grooves.

Depth 100 nm
 color  light        order   angle  brightness    along   across
532 nm  reflected       -1  -62.5°      26.51%   18.68%   34.35%
532 nm  reflected        0    0.0°      34.67%   48.00%   21.33%
532 nm  reflected        1   62.5°      26.51%   18.68%   34.35%
532 nm  transmitted     -1  -36.2°       1.20%    1.95%    0.44%
532 nm  transmitted      0    0.0°       7.23%    8.41%    6.05%
532 nm  transmitted      1   36.2°       1.20%    1.95%    0.44%
532 nm  absorbed                         2.68%    2.31%    3.05%
532 nm  total                          100.00%  100.00%  100.00%
720 nm  reflected        0    0.0°      69.05%   92.47%   45.63%
720 nm  transmitted     -1  -53.1°       9.00%    0.56%   17.44%
720 nm  transmitted      0    0.0°       9.69%    4.25%   15.13%
720 nm  transmitted      1   53.1°       9.00%    0.56%   17.44%
720 nm  absorbed                         3.26%    2.17%    4.36%
720 nm  total                          100.00%  100.00%  100.00%

Depth 60 nm
 color  light        order   angle  brightness    along   across
532 nm  reflected       -1  -62.5°      13.41%    7.90%   18.92%
532 nm  reflected        0    0.0°      64.36%   74.72%   53.99%
532 nm  reflected        1   62.5°      13.41%    7.90%   18.92%
532 nm  transmitted     -1  -36.2°       0.21%    0.36%    0.05%
532 nm  transmitted      0    0.0°       5.93%    6.67%    5.19%
532 nm  transmitted      1   36.2°       0.21%    0.36%    0.05%
532 nm  absorbed                         2.49%    2.09%    2.88%
532 nm  total                          100.00%  100.01%  100.00%
720 nm  reflected        0    0.0°      90.75%   95.13%   86.37%
720 nm  transmitted     -1  -53.1°       2.42%    0.13%    4.71%
720 nm  transmitted      0    0.0°       2.17%    2.80%    1.53%
720 nm  transmitted      1   53.1°       2.42%    0.13%    4.71%
720 nm  absorbed                         2.25%    1.81%    2.69%
720 nm  total                          100.00%   99.99%  100.00%

Reflected order 1, averaged over the colors, as the stamp loses 10% of its depth
 depth     new    worn  sensitivity
 44 nm       -       -            -  not run: a wall leaves a neck or a gap of 0.4 nm when worn
100 nm  13.26%  11.72%       11.60%  chosen
 60 nm   6.70%   5.72%            -  too shallow to judge: that takes a grid_nm of at most 3
Warning: coating 1 is a metal at a wall, which can put a beam off by 20 points or more. Check it on a finer grid.
Warning: coating 1 is silver, which is only fitted from 400 to 700 nm.
Warning: coating 2 is a metal at a wall, which can put a beam off by 20 points or more. Check it on a finer grid.
Warning: coating 2 is silver, which is only fitted from 400 to 700 nm.

Least sensitive to wear: 100 nm
