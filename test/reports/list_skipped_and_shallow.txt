# A skipped depth and one that's too shallow to judge each keep their place in a list.
arguments: -
input: {"period_nm": 600, "profile": "square", "coatings": [{"material": "aluminum", "thickness_nm": 30}], "depths_nm": [80, 30, 104.5, 60], "wavelengths_nm": [532]}
exit code: 0

Cells of 4.000 nm, and time steps of 9.282 as.
Along and across are the electric field's direction, relative to the grooves.

Depth 80 nm
 color  light        order   angle  brightness    along   across
532 nm  reflected       -1  -62.5°      19.51%   12.01%   27.00%
532 nm  reflected        0    0.0°      48.27%   63.48%   33.07%
532 nm  reflected        1   62.5°      19.51%   12.01%   27.00%
532 nm  transmitted     -1  -36.2°       0.20%    0.11%    0.29%
532 nm  transmitted      0    0.0°       0.51%    0.91%    0.10%
532 nm  transmitted      1   36.2°       0.20%    0.11%    0.29%
532 nm  absorbed                        11.80%   11.37%   12.24%
532 nm  total                          100.00%  100.00%  100.00%

Depth 104.5 nm
 color  light        order   angle  brightness    along   across
532 nm  reflected       -1  -62.5°      26.33%   18.29%   34.37%
532 nm  reflected        0    0.0°      33.27%   48.29%   18.25%
532 nm  reflected        1   62.5°      26.33%   18.29%   34.37%
532 nm  transmitted     -1  -36.2°       0.30%    0.45%    0.15%
532 nm  transmitted      0    0.0°       0.87%    1.68%    0.06%
532 nm  transmitted      1   36.2°       0.30%    0.45%    0.15%
532 nm  absorbed                        12.60%   12.56%   12.64%
532 nm  total                          100.00%  100.00%  100.00%

Depth 60 nm
 color  light        order   angle  brightness    along   across
532 nm  reflected       -1  -62.5°      13.33%    7.37%   19.29%
532 nm  reflected        0    0.0°      61.70%   74.06%   49.34%
532 nm  reflected        1   62.5°      13.33%    7.37%   19.29%
532 nm  transmitted     -1  -36.2°       0.14%    0.03%    0.26%
532 nm  transmitted      0    0.0°       0.37%    0.64%    0.11%
532 nm  transmitted      1   36.2°       0.14%    0.03%    0.26%
532 nm  absorbed                        10.98%   10.50%   11.46%
532 nm  total                          100.00%  100.00%  100.00%

Reflected order 1, averaged over the colors, as the stamp loses 10% of its depth
   depth     new    worn  sensitivity
   80 nm  19.51%  17.08%       12.46%
   30 nm       -       -            -  not run: a wall leaves a neck or a gap of 0 nm when new
104.5 nm  26.33%  23.23%       11.78%  chosen
   60 nm  13.33%  11.06%            -  too shallow to judge: that takes a grid_nm of at most 3

Least sensitive to wear: 104.5 nm
