# A stage that doesn't balance ends each life, and brings the hint about a grazing beam. Runs that
# max_wait_fs stopped are marked.
arguments: -
input: {"period_nm": 600, "profile": "sine", "coatings": [{"material": "aluminum", "thickness_nm": 30}], "depths_nm": {"from": 240, "to": 280, "step": 40}, "wavelengths_nm": [599.5], "beam_order": 0, "grid_nm": 6, "max_wait_fs": 150, "life": {"tolerance_percent": 100, "step_percent": 10}}
exit code: 0

Cells of 6.000 nm, and time steps of 13.817 as.
Along and across are the electric field's direction, relative to the grooves.

Depth 240 nm
   color  light        order   angle  brightness    along   across
599.5 nm  reflected       -1  -87.7°       4.30%    3.81%    4.78%
599.5 nm  reflected        0    0.0°      73.68%   76.39%   70.96%
599.5 nm  reflected        1   87.7°       4.30%    3.81%    4.78%
599.5 nm  transmitted     -1  -41.8°       0.38%    0.69%    0.07%
599.5 nm  transmitted      0    0.0°       2.02%    1.18%    2.86%
599.5 nm  transmitted      1   41.8°       0.38%    0.69%    0.07%
599.5 nm  absorbed                        15.44%   13.83%   17.06%
599.5 nm  total                          100.50%  100.42%  100.58%

Depth 280 nm
   color  light        order   angle  brightness    along   across
599.5 nm  reflected       -1  -87.7°       3.12%    4.18%    2.05%
599.5 nm  reflected        0    0.0°      74.72%   72.78%   76.66%
599.5 nm  reflected        1   87.7°       3.12%    4.18%    2.05%
599.5 nm  transmitted     -1  -41.8°       0.64%    1.06%    0.21%
599.5 nm  transmitted      0    0.0°       1.89%    1.78%    2.01%
599.5 nm  transmitted      1   41.8°       0.64%    1.06%    0.21%
599.5 nm  absorbed                        16.23%   15.41%   17.04%
599.5 nm  total                          100.35%  100.46%  100.24%

Reflected order 0, averaged over the colors, as the stamp loses 10% of its depth
 depth     new    worn  sensitivity
240 nm  73.68%  72.36%        1.78%  stopped by max_wait_fs
280 nm  74.72%  74.18%        0.73%  chosen; stopped by max_wait_fs

Life in steps of 10% up to 30%, with at most 100% drift and at least 0% brightness
 depth  life  drift
240 nm   10%  1.78%  ends at 20%: doesn't balance; stopped by max_wait_fs
280 nm   20%  2.54%  ends at 30%: doesn't balance; longest; stopped by max_wait_fs
At 599.5 nm, reflected order 1 grazes the foil, which can upset the balance. Try a wavelength 1% away.

Least sensitive to wear: 280 nm
Longest life: 280 nm, to 20% wear
