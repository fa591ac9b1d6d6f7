# A narrow V's beam is dim, and its sensitivity is about six points off, so it gets the warning.
# README.md quotes these figures.
arguments: -
input: {"period_nm": 1006, "profile": {"points": [[0, 1], [0.1, 0], [0.2, 1]]}, "coatings": [{"material": "aluminum", "thickness_nm": 30}], "depths_nm": [97.4]}
exit code: 0

Cells of 3.992 nm, and time steps of 9.263 as.
Along and across are the electric field's direction, relative to the grooves.

Depth 97.4 nm
 color  light        order   angle  brightness    along   across
457 nm  reflected       -2  -65.3°       5.20%    0.88%    9.52%
457 nm  reflected       -1  -27.0°       5.07%    2.43%    7.72%
457 nm  reflected        0    0.0°      67.55%   82.94%   52.17%
457 nm  reflected        1   27.0°       5.07%    2.43%    7.72%
457 nm  reflected        2   65.3°       5.20%    0.88%    9.52%
457 nm  transmitted     -3  -65.3°       0.11%    0.02%    0.21%
457 nm  transmitted     -2  -37.3°       0.02%    0.02%    0.01%
457 nm  transmitted     -1  -17.6°       0.03%    0.01%    0.04%
457 nm  transmitted      0    0.0°       0.92%    0.73%    1.11%
457 nm  transmitted      1   17.6°       0.03%    0.01%    0.05%
457 nm  transmitted      2   37.3°       0.02%    0.02%    0.02%
457 nm  transmitted      3   65.3°       0.12%    0.02%    0.21%
457 nm  absorbed                        10.66%    9.61%   11.71%
457 nm  total                          100.00%  100.00%  100.00%
532 nm  reflected       -1  -31.9°       8.31%    1.53%   15.09%
532 nm  reflected        0    0.0°      63.09%   86.77%   39.42%
532 nm  reflected        1   31.9°       8.31%    1.53%   15.09%
532 nm  transmitted     -2  -44.8°       0.28%    0.02%    0.54%
532 nm  transmitted     -1  -20.6°       0.01%    0.01%    0.01%
532 nm  transmitted      0    0.0°       0.59%    0.55%    0.64%
532 nm  transmitted      1   20.6°       0.01%    0.01%    0.01%
532 nm  transmitted      2   44.8°       0.28%    0.02%    0.54%
532 nm  absorbed                        19.12%    9.58%   28.66%
532 nm  total                          100.00%  100.00%  100.00%
633 nm  reflected       -1  -39.0°       5.79%    0.89%   10.70%
633 nm  reflected        0    0.0°      76.04%   88.33%   63.76%
633 nm  reflected        1   39.0°       5.79%    0.89%   10.70%
633 nm  transmitted     -2  -57.0°       0.13%    0.01%    0.26%
633 nm  transmitted     -1  -24.8°       0.03%    0.01%    0.06%
633 nm  transmitted      0    0.0°       0.60%    0.40%    0.80%
633 nm  transmitted      1   24.8°       0.03%    0.01%    0.06%
633 nm  transmitted      2   57.0°       0.13%    0.01%    0.26%
633 nm  absorbed                        11.44%    9.47%   13.41%
633 nm  total                          100.00%  100.00%  100.00%

Reflected order 1, averaged over the colors, as the stamp loses 10% of its depth
  depth    new   worn  sensitivity
97.4 nm  6.39%  6.45%       21.90%  chosen
Warning: the chosen beam is only 6.39% bright, so its sensitivity can be several points off. Check beam_order, and try a finer grid.

Least sensitive to wear: 97.4 nm
