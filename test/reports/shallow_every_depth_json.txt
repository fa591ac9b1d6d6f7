# Every depth is too shallow to judge, so the JSON has no sensitivities and no choice.
arguments: --json -
input: {"period_nm": 700, "profile": "square", "coatings": [{"material": "aluminum", "thickness_nm": 30}], "depths_nm": [18, 75], "wavelengths_nm": [532]}
exit code: 1

{"cell_nm":4,"time_step_as":9.282,"beam_order":1,"chosen_depth_nm":null,"depths":[{"status":"too_shallow","sensitivity":null,"new":{"depth_nm":18.000,"is_balanced":true,"has_settled":true,"colors":[{"wavelength_nm":532.000,"beams":[{"side":"reflected","order":-1,"angle_degrees":-49.464197888683444,"brightness":{"unpolarized":0.016453,"along":0.010382,"across":0.022525}},{"side":"reflected","order":0,"angle_degrees":0,"brightness":{"unpolarized":0.867261,"along":0.882519,"across":0.852004}},{"side":"reflected","order":1,"angle_degrees":49.464197888683444,"brightness":{"unpolarized":0.016453,"along":0.010382,"across":0.022525}},{"side":"transmitted","order":-1,"angle_degrees":-30.442052037377138,"brightness":{"unpolarized":0.000013,"along":0.000014,"across":0.000013}},{"side":"transmitted","order":0,"angle_degrees":0,"brightness":{"unpolarized":0.006051,"along":0.005099,"across":0.007003}},{"side":"transmitted","order":1,"angle_degrees":30.442052037377138,"brightness":{"unpolarized":0.000013,"along":0.000014,"across":0.000013}}],"reflected":{"unpolarized":0.900168,"along":0.903283,"across":0.897054},"transmitted":{"unpolarized":0.006078,"along":0.005127,"across":0.007029},"absorbed":{"unpolarized":0.093753,"along":0.091591,"across":0.095916}}]},"worn":{"depth_nm":16.200,"is_balanced":true,"has_settled":true,"colors":[{"wavelength_nm":532.000,"beams":[{"side":"reflected","order":-1,"angle_degrees":-49.464197888683444,"brightness":{"unpolarized":0.014531,"along":0.008716,"across":0.020346}},{"side":"reflected","order":0,"angle_degrees":0,"brightness":{"unpolarized":0.872105,"along":0.885211,"across":0.858999}},{"side":"reflected","order":1,"angle_degrees":49.464197888683444,"brightness":{"unpolarized":0.014531,"along":0.008716,"across":0.020346}},{"side":"transmitted","order":-1,"angle_degrees":-30.442052037377138,"brightness":{"unpolarized":0.00001,"along":0.000012,"across":0.000009}},{"side":"transmitted","order":0,"angle_degrees":0,"brightness":{"unpolarized":0.005933,"along":0.005097,"across":0.00677}},{"side":"transmitted","order":1,"angle_degrees":30.442052037377138,"brightness":{"unpolarized":0.00001,"along":0.000012,"across":0.000009}}],"reflected":{"unpolarized":0.901167,"along":0.902643,"across":0.899691},"transmitted":{"unpolarized":0.005954,"along":0.005121,"across":0.006788},"absorbed":{"unpolarized":0.093027,"along":0.092237,"across":0.093818}}]}},{"status":"too_shallow","sensitivity":null,"new":{"depth_nm":75.000,"is_balanced":true,"has_settled":true,"colors":[{"wavelength_nm":532.000,"beams":[{"side":"reflected","order":-1,"angle_degrees":-49.464197888683444,"brightness":{"unpolarized":0.2196,"along":0.15017,"across":0.28903}},{"side":"reflected","order":0,"angle_degrees":0,"brightness":{"unpolarized":0.420864,"along":0.585365,"across":0.256363}},{"side":"reflected","order":1,"angle_degrees":49.464197888683444,"brightness":{"unpolarized":0.2196,"along":0.15017,"across":0.28903}},{"side":"transmitted","order":-1,"angle_degrees":-30.442052037377138,"brightness":{"unpolarized":0.001743,"along":0.00058,"across":0.002907}},{"side":"transmitted","order":0,"angle_degrees":0,"brightness":{"unpolarized":0.012834,"along":0.007049,"across":0.018619}},{"side":"transmitted","order":1,"angle_degrees":30.442052037377138,"brightness":{"unpolarized":0.001743,"along":0.00058,"across":0.002907}}],"reflected":{"unpolarized":0.860064,"along":0.885705,"across":0.834423},"transmitted":{"unpolarized":0.016321,"along":0.008209,"across":0.024433},"absorbed":{"unpolarized":0.123604,"along":0.106088,"across":0.141121}}]},"worn":{"depth_nm":67.500,"is_balanced":true,"has_settled":true,"colors":[{"wavelength_nm":532.000,"beams":[{"side":"reflected","order":-1,"angle_degrees":-49.464197888683444,"brightness":{"unpolarized":0.190395,"along":0.126076,"across":0.254715}},{"side":"reflected","order":0,"angle_degrees":0,"brightness":{"unpolarized":0.477654,"along":0.636703,"across":0.318605}},{"side":"reflected","order":1,"angle_degrees":49.464197888683444,"brightness":{"unpolarized":0.190395,"along":0.126076,"across":0.254715}},{"side":"transmitted","order":-1,"angle_degrees":-30.442052037377138,"brightness":{"unpolarized":0.001497,"along":0.000381,"across":0.002613}},{"side":"transmitted","order":0,"angle_degrees":0,"brightness":{"unpolarized":0.013294,"along":0.006434,"across":0.020155}},{"side":"transmitted","order":1,"angle_degrees":30.442052037377138,"brightness":{"unpolarized":0.001497,"along":0.000381,"across":0.002613}}],"reflected":{"unpolarized":0.858445,"along":0.888855,"across":0.828035},"transmitted":{"unpolarized":0.016288,"along":0.007196,"across":0.025381},"absorbed":{"unpolarized":0.125258,"along":0.103952,"across":0.146564}}]}}],"skipped":[],"warnings":[]}
