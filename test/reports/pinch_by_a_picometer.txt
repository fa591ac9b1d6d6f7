# A picometer more depth pinches a neck of two cells. That depth is skipped, and the other is
# chosen.
arguments: -
input: {"period_nm": 600, "profile": "square", "coatings": [{"material": "aluminum", "thickness_nm": 90}], "depths_nm": {"from": 82, "to": 82.001, "step": 0.001}, "wavelengths_nm": [532]}
exit code: 0

Cells of 4.000 nm, and time steps of 9.282 as.
Along and across are the electric field's direction, relative to the grooves.

Depth 82 nm
 color  light        order   angle  brightness    along   across
532 nm  reflected       -1  -62.5°      22.60%   12.12%   33.08%
532 nm  reflected        0    0.0°      43.41%   66.00%   20.82%
532 nm  reflected        1   62.5°      22.60%   12.12%   33.08%
532 nm  transmitted     -1  -36.2°       0.06%    0.00%    0.12%
532 nm  transmitted      0    0.0°       0.13%    0.00%    0.25%
532 nm  transmitted      1   36.2°       0.06%    0.00%    0.12%
532 nm  absorbed                        11.14%    9.75%   12.53%
532 nm  total                          100.00%  100.00%  100.00%

Reflected order 1, averaged over the colors, as the stamp loses 10% of its depth
    depth     new    worn  sensitivity
    82 nm  22.60%  20.33%       10.04%  chosen
82.001 nm       -       -            -  not run: a wall leaves a neck or a gap of 7.999 nm when new

Least sensitive to wear: 82 nm
