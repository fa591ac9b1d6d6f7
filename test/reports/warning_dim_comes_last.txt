# The default beam_order judges a sawtooth by a dim beam. That warning comes after the coating's.
arguments: -
input: {"period_nm": 1000, "profile": "sawtooth", "coatings": [{"material": "aluminum", "thickness_nm": 30}], "depths_nm": [140], "wavelengths_nm": [532, 720]}
exit code: 0

Cells of 4.000 nm, and time steps of 9.282 as.
Along and across are the electric field's direction, relative to the grooves.

Depth 140 nm
 color  light        order   angle  brightness    along   across
532 nm  reflected       -1  -32.1°      33.75%   24.62%   42.89%
532 nm  reflected        0    0.0°      39.96%   50.79%   29.14%
532 nm  reflected        1   32.1°       7.28%   12.66%    1.90%
532 nm  transmitted     -2  -45.2°       2.30%    0.40%    4.21%
532 nm  transmitted     -1  -20.8°       0.71%    0.27%    1.15%
532 nm  transmitted      0    0.0°       0.97%    0.96%    0.99%
532 nm  transmitted      1   20.8°       0.07%    0.01%    0.13%
532 nm  transmitted      2   45.2°       0.04%    0.02%    0.06%
532 nm  absorbed                        14.90%   10.28%   19.53%
532 nm  total                          100.00%  100.00%  100.00%
720 nm  reflected       -1  -46.1°      19.22%   10.89%   27.55%
720 nm  reflected        0    0.0°      59.20%   70.92%   47.49%
720 nm  reflected        1   46.1°       4.82%    7.30%    2.34%
720 nm  transmitted     -2  -73.7°       4.60%    0.03%    9.16%
720 nm  transmitted     -1  -28.7°       0.81%    0.09%    1.53%
720 nm  transmitted      0    0.0°       0.48%    0.51%    0.44%
720 nm  transmitted      1   28.7°       0.21%    0.00%    0.42%
720 nm  transmitted      2   73.7°       0.27%    0.00%    0.54%
720 nm  absorbed                        10.40%   10.26%   10.55%
720 nm  total                          100.00%  100.00%  100.00%

Reflected order 1, averaged over the colors, as the stamp loses 10% of its depth
 depth    new   worn  sensitivity
140 nm  6.05%  5.29%       12.50%  chosen
Warning: coating 1 is aluminum, which is only fitted from 400 to 700 nm.
Warning: the chosen beam is only 6.05% bright, so its sensitivity can be several points off. Check beam_order, and try a finer grid.

Least sensitive to wear: 140 nm
