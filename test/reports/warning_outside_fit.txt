# In 750 nm light, each named material gets a warning about its fit. The silver's warning about a
# wall comes before its other one.
arguments: -
input: {"period_nm": 400, "profile": "sawtooth", "coatings": [{"material": "zinc_sulfide", "thickness_nm": 50}, {"material": "silver", "thickness_nm": 40}], "depths_nm": {"from": 120, "to": 120, "step": 1}, "wavelengths_nm": [750], "beam_order": 0}
exit code: 0

Cells of 4.000 nm, and time steps of 9.318 as.
Along and across are the electric field's direction, relative to the grooves.

Depth 120 nm
 color  light        order  angle  brightness    along   across
750 nm  reflected        0   0.0°      69.15%   91.45%   46.84%
750 nm  transmitted      0   0.0°      25.38%    6.29%   44.46%
750 nm  absorbed                        5.48%    2.26%    8.69%
750 nm  total                         100.00%  100.00%  100.00%

Reflected order 0, averaged over the colors, as the stamp loses 10% of its depth
 depth     new    worn  sensitivity
120 nm  69.15%  71.67%        3.65%  chosen
Warning: coating 1 is zinc_sulfide, which is only fitted from 400 to 700 nm.
Warning: coating 2 is a metal at a wall, which can put a beam off by 20 points or more. Check it on a finer grid.
Warning: coating 2 is silver, which is only fitted from 400 to 700 nm.

Least sensitive to wear: 120 nm
