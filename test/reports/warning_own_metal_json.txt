# The maker's own metal gets the warning about a wall, and none about a fit in 750 nm light. The
# JSON lists a skipped depth too.
arguments: --json -
input: {"period_nm": 400, "profile": "square", "coatings": [{"material": {"metal": {"index": 3, "plasma_ev": 9, "damping_ev": 0.07}}, "thickness_nm": 50}], "depths_nm": {"from": 50, "to": 100, "step": 50}, "wavelengths_nm": [750], "beam_order": 0}
exit code: 0

{"cell_nm":4,"time_step_as":9.320,"beam_order":0,"chosen_depth_nm":100.000,"depths":[{"status":"usable","sensitivity":0.120939,"new":{"depth_nm":100.000,"is_balanced":true,"has_settled":true,"colors":[{"wavelength_nm":750.000,"beams":[{"side":"reflected","order":0,"angle_degrees":0,"brightness":{"unpolarized":0.614085,"along":0.91893,"across":0.309241}},{"side":"transmitted","order":0,"angle_degrees":0,"brightness":{"unpolarized":0.276878,"along":0.037862,"across":0.515894}}],"reflected":{"unpolarized":0.614085,"along":0.91893,"across":0.309241},"transmitted":{"unpolarized":0.276878,"along":0.037862,"across":0.515894},"absorbed":{"unpolarized":0.109039,"along":0.043215,"across":0.174863}}]},"worn":{"depth_nm":90.000,"is_balanced":true,"has_settled":true,"colors":[{"wavelength_nm":750.000,"beams":[{"side":"reflected","order":0,"angle_degrees":0,"brightness":{"unpolarized":0.539818,"along":0.92632,"across":0.153316}},{"side":"transmitted","order":0,"angle_degrees":0,"brightness":{"unpolarized":0.341466,"along":0.032974,"across":0.649958}}],"reflected":{"unpolarized":0.539818,"along":0.92632,"across":0.153316},"transmitted":{"unpolarized":0.341466,"along":0.032974,"across":0.649958},"absorbed":{"unpolarized":0.118719,"along":0.04071,"across":0.196729}}]}}],"skipped":[{"depth_nm":50.000,"stamp":"new","pinch_nm":0.000}],"warnings":["coating 1 is a metal at a wall, which can put a beam off by 20 points or more. Check it on a finer grid."]}
