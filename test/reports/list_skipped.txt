# A skipped depth keeps its place in a list, among three that are judged.
arguments: -
input: {"period_nm": 600, "profile": "square", "coatings": [{"material": "aluminum", "thickness_nm": 30}], "depths_nm": [90, 30, 104.5, 80], "wavelengths_nm": [532]}
exit code: 0

Cells of 4.000 nm, and time steps of 9.282 as.
Along and across are the electric field's direction, relative to the grooves.

Depth 90 nm
 color  light        order   angle  brightness    along   across
532 nm  reflected       -1  -62.5°      22.06%   14.46%   29.66%
532 nm  reflected        0    0.0°      42.61%   57.78%   27.44%
532 nm  reflected        1   62.5°      22.06%   14.46%   29.66%
532 nm  transmitted     -1  -36.2°       0.23%    0.20%    0.25%
532 nm  transmitted      0    0.0°       0.62%    1.14%    0.09%
532 nm  transmitted      1   36.2°       0.23%    0.20%    0.25%
532 nm  absorbed                        12.20%   11.76%   12.64%
532 nm  total                          100.00%  100.00%  100.00%

Depth 104.5 nm
 color  light        order   angle  brightness    along   across
532 nm  reflected       -1  -62.5°      26.33%   18.29%   34.37%
532 nm  reflected        0    0.0°      33.27%   48.29%   18.25%
532 nm  reflected        1   62.5°      26.33%   18.29%   34.37%
532 nm  transmitted     -1  -36.2°       0.30%    0.45%    0.15%
532 nm  transmitted      0    0.0°       0.87%    1.68%    0.06%
532 nm  transmitted      1   36.2°       0.30%    0.45%    0.15%
532 nm  absorbed                        12.60%   12.56%   12.64%
532 nm  total                          100.00%  100.00%  100.00%

Depth 80 nm
 color  light        order   angle  brightness    along   across
532 nm  reflected       -1  -62.5°      19.51%   12.01%   27.00%
532 nm  reflected        0    0.0°      48.27%   63.48%   33.07%
532 nm  reflected        1   62.5°      19.51%   12.01%   27.00%
532 nm  transmitted     -1  -36.2°       0.20%    0.11%    0.29%
532 nm  transmitted      0    0.0°       0.51%    0.91%    0.10%
532 nm  transmitted      1   36.2°       0.20%    0.11%    0.29%
532 nm  absorbed                        11.80%   11.37%   12.24%
532 nm  total                          100.00%  100.00%  100.00%

Reflected order 1, averaged over the colors, as the stamp loses 10% of its depth
   depth     new    worn  sensitivity
   90 nm  22.06%  19.61%       11.10%  chosen
   30 nm       -       -            -  not run: a wall leaves a neck or a gap of 0 nm when new
104.5 nm  26.33%  23.23%       11.78%
   80 nm  19.51%  17.08%       12.46%

Least sensitive to wear: 90 nm
