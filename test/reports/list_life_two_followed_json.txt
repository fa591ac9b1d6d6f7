# The JSON follows the order of a list in `depths`, in `skipped` and in its lives. Two lives are as
# long, and the one with the smaller drift is named.
arguments: --json -
input: {"period_nm": 600, "profile": "square", "coatings": [{"material": "aluminum", "thickness_nm": 30}], "depths_nm": [40, 90, 30, 81.5], "wavelengths_nm": [532], "life": {"tolerance_percent": 20, "step_percent": 10, "limit_percent": 20}}
exit code: 0

{"cell_nm":4,"time_step_as":9.282,"beam_order":1,"chosen_depth_nm":90.000,"depths":[{"status":"usable","sensitivity":0.111035,"new":{"depth_nm":90.000,"is_balanced":true,"has_settled":true,"colors":[{"wavelength_nm":532.000,"beams":[{"side":"reflected","order":-1,"angle_degrees":-62.4573248455412,"brightness":{"unpolarized":0.220587,"along":0.144597,"across":0.296578}},{"side":"reflected","order":0,"angle_degrees":0,"brightness":{"unpolarized":0.426084,"along":0.577756,"across":0.274412}},{"side":"reflected","order":1,"angle_degrees":62.4573248455412,"brightness":{"unpolarized":0.220587,"along":0.144597,"across":0.296578}},{"side":"transmitted","order":-1,"angle_degrees":-36.23589572031965,"brightness":{"unpolarized":0.002272,"along":0.001997,"across":0.002547}},{"side":"transmitted","order":0,"angle_degrees":0,"brightness":{"unpolarized":0.00616,"along":0.011421,"across":0.0009}},{"side":"transmitted","order":1,"angle_degrees":36.23589572031965,"brightness":{"unpolarized":0.002272,"along":0.001997,"across":0.002547}}],"reflected":{"unpolarized":0.867259,"along":0.86695,"across":0.867568},"transmitted":{"unpolarized":0.010704,"along":0.015415,"across":0.005994},"absorbed":{"unpolarized":0.122036,"along":0.117645,"across":0.126427}}]},"worn":{"depth_nm":81.000,"is_balanced":true,"has_settled":true,"colors":[{"wavelength_nm":532.000,"beams":[{"side":"reflected","order":-1,"angle_degrees":-62.4573248455412,"brightness":{"unpolarized":0.196094,"along":0.122342,"across":0.269846}},{"side":"reflected","order":0,"angle_degrees":0,"brightness":{"unpolarized":0.480651,"along":0.629856,"across":0.331447}},{"side":"reflected","order":1,"angle_degrees":62.4573248455412,"brightness":{"unpolarized":0.196094,"along":0.122342,"across":0.269846}},{"side":"transmitted","order":-1,"angle_degrees":-36.23589572031965,"brightness":{"unpolarized":0.002012,"along":0.00118,"across":0.002844}},{"side":"transmitted","order":0,"angle_degrees":0,"brightness":{"unpolarized":0.005144,"along":0.009249,"across":0.00104}},{"side":"transmitted","order":1,"angle_degrees":36.23589572031965,"brightness":{"unpolarized":0.002012,"along":0.00118,"across":0.002844}}],"reflected":{"unpolarized":0.872839,"along":0.87454,"across":0.871139},"transmitted":{"unpolarized":0.009168,"along":0.011609,"across":0.006728},"absorbed":{"unpolarized":0.117989,"along":0.113857,"across":0.122122}}]}},{"status":"usable","sensitivity":0.123397,"new":{"depth_nm":81.500,"is_balanced":true,"has_settled":true,"colors":[{"wavelength_nm":532.000,"beams":[{"side":"reflected","order":-1,"angle_degrees":-62.4573248455412,"brightness":{"unpolarized":0.195807,"along":0.123375,"across":0.268239}},{"side":"reflected","order":0,"angle_degrees":0,"brightness":{"unpolarized":0.481441,"along":0.627656,"across":0.335227}},{"side":"reflected","order":1,"angle_degrees":62.4573248455412,"brightness":{"unpolarized":0.195807,"along":0.123375,"across":0.268239}},{"side":"transmitted","order":-1,"angle_degrees":-36.23589572031965,"brightness":{"unpolarized":0.002013,"along":0.001213,"across":0.002814}},{"side":"transmitted","order":0,"angle_degrees":0,"brightness":{"unpolarized":0.005186,"along":0.009347,"across":0.001026}},{"side":"transmitted","order":1,"angle_degrees":36.23589572031965,"brightness":{"unpolarized":0.002013,"along":0.001213,"across":0.002814}}],"reflected":{"unpolarized":0.873055,"along":0.874406,"across":0.871705},"transmitted":{"unpolarized":0.009213,"along":0.011773,"across":0.006654},"absorbed":{"unpolarized":0.117728,"along":0.113828,"across":0.121629}}]},"worn":{"depth_nm":73.350,"is_balanced":true,"has_settled":true,"colors":[{"wavelength_nm":532.000,"beams":[{"side":"reflected","order":-1,"angle_degrees":-62.4573248455412,"brightness":{"unpolarized":0.171645,"along":0.103605,"across":0.239686}},{"side":"reflected","order":0,"angle_degrees":0,"brightness":{"unpolarized":0.533884,"along":0.673271,"across":0.394498}},{"side":"reflected","order":1,"angle_degrees":62.4573248455412,"brightness":{"unpolarized":0.171645,"along":0.103605,"across":0.239686}},{"side":"transmitted","order":-1,"angle_degrees":-36.23589572031965,"brightness":{"unpolarized":0.001829,"along":0.000745,"across":0.002913}},{"side":"transmitted","order":0,"angle_degrees":0,"brightness":{"unpolarized":0.004512,"along":0.007898,"across":0.001126}},{"side":"transmitted","order":1,"angle_degrees":36.23589572031965,"brightness":{"unpolarized":0.001829,"along":0.000745,"across":0.002913}}],"reflected":{"unpolarized":0.877175,"along":0.880481,"across":0.87387},"transmitted":{"unpolarized":0.00817,"along":0.009388,"across":0.006952},"absorbed":{"unpolarized":0.114649,"along":0.110135,"across":0.119164}}]}}],"skipped":[{"depth_nm":40.000,"stamp":"worn","pinch_nm":6.000},{"depth_nm":30.000,"stamp":"new","pinch_nm":0.000}],"warnings":[],"life":{"chosen_depth_nm":90.000,"depths":[{"depth_nm":90.000,"life_percent":10.00,"ended_by":"drift","has_settled":true,"stages":[{"wear_percent":0.00,"drift":0,"brightness":0.220587},{"wear_percent":10.00,"drift":0.111035,"brightness":0.196094},{"wear_percent":20.00,"drift":0.225883,"brightness":0.17076}]},{"depth_nm":81.500,"life_percent":10.00,"ended_by":"drift","has_settled":true,"stages":[{"wear_percent":0.00,"drift":0,"brightness":0.195807},{"wear_percent":10.00,"drift":0.123397,"brightness":0.171645},{"wear_percent":20.00,"drift":0.249899,"brightness":0.146875}]}]}}
