# Silver with no wall, in colors at the very ends of its fit, gets no warning. The JSON still has
# both empty lists.
arguments: --json -
input: {"period_nm": 240, "profile": "sine", "coatings": [{"material": "silver", "thickness_nm": 40}], "depths_nm": {"from": 80, "to": 80, "step": 1}, "wavelengths_nm": [400, 700], "beam_order": 0}
exit code: 0

{"cell_nm":4,"time_step_as":9.318,"beam_order":0,"chosen_depth_nm":80.000,"depths":[{"status":"usable","sensitivity":0.048652,"new":{"depth_nm":80.000,"is_balanced":true,"has_settled":true,"colors":[{"wavelength_nm":400.000,"beams":[{"side":"reflected","order":0,"angle_degrees":0,"brightness":{"unpolarized":0.335876,"along":0.643211,"across":0.028542}},{"side":"transmitted","order":0,"angle_degrees":0,"brightness":{"unpolarized":0.559387,"along":0.322075,"across":0.7967}}],"reflected":{"unpolarized":0.335876,"along":0.643211,"across":0.028542},"transmitted":{"unpolarized":0.559387,"along":0.322075,"across":0.7967},"absorbed":{"unpolarized":0.104728,"along":0.034693,"across":0.174764}},{"wavelength_nm":700.000,"beams":[{"side":"reflected","order":0,"angle_degrees":0,"brightness":{"unpolarized":0.909168,"along":0.952768,"across":0.865569}},{"side":"transmitted","order":0,"angle_degrees":0,"brightness":{"unpolarized":0.069043,"along":0.027114,"across":0.110973}}],"reflected":{"unpolarized":0.909168,"along":0.952768,"across":0.865569},"transmitted":{"unpolarized":0.069043,"along":0.027114,"across":0.110973},"absorbed":{"unpolarized":0.021789,"along":0.020119,"across":0.023459}}]},"worn":{"depth_nm":72.000,"is_balanced":true,"has_settled":true,"colors":[{"wavelength_nm":400.000,"beams":[{"side":"reflected","order":0,"angle_degrees":0,"brightness":{"unpolarized":0.386465,"along":0.67588,"across":0.097051}},{"side":"transmitted","order":0,"angle_degrees":0,"brightness":{"unpolarized":0.528015,"along":0.290971,"across":0.765059}}],"reflected":{"unpolarized":0.386465,"along":0.67588,"across":0.097051},"transmitted":{"unpolarized":0.528015,"along":0.290971,"across":0.765059},"absorbed":{"unpolarized":0.085512,"along":0.033131,"across":0.137893}},{"wavelength_nm":700.000,"beams":[{"side":"reflected","order":0,"angle_degrees":0,"brightness":{"unpolarized":0.919154,"along":0.953413,"across":0.884896}},{"side":"transmitted","order":0,"angle_degrees":0,"brightness":{"unpolarized":0.059973,"along":0.027167,"across":0.09278}}],"reflected":{"unpolarized":0.919154,"along":0.953413,"across":0.884896},"transmitted":{"unpolarized":0.059973,"along":0.027167,"across":0.09278},"absorbed":{"unpolarized":0.020872,"along":0.01942,"across":0.022325}}]}}],"skipped":[],"warnings":[]}
