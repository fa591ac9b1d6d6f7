# The JSON follows the order of a list in `depths` and in `skipped`. Of the two depths that ran, the
# one that's too shallow to judge has no life.
arguments: --json -
input: {"period_nm": 600, "profile": "square", "coatings": [{"material": "aluminum", "thickness_nm": 30}], "depths_nm": [40, 90, 30, 61.5], "wavelengths_nm": [532], "life": {"tolerance_percent": 20, "step_percent": 10, "limit_percent": 20}}
exit code: 0

{"cell_nm":4,"time_step_as":9.282,"beam_order":1,"chosen_depth_nm":90.000,"depths":[{"status":"usable","sensitivity":0.111035,"new":{"depth_nm":90.000,"is_balanced":true,"has_settled":true,"colors":[{"wavelength_nm":532.000,"beams":[{"side":"reflected","order":-1,"angle_degrees":-62.4573248455412,"brightness":{"unpolarized":0.220587,"along":0.144597,"across":0.296578}},{"side":"reflected","order":0,"angle_degrees":0,"brightness":{"unpolarized":0.426084,"along":0.577756,"across":0.274412}},{"side":"reflected","order":1,"angle_degrees":62.4573248455412,"brightness":{"unpolarized":0.220587,"along":0.144597,"across":0.296578}},{"side":"transmitted","order":-1,"angle_degrees":-36.23589572031965,"brightness":{"unpolarized":0.002272,"along":0.001997,"across":0.002547}},{"side":"transmitted","order":0,"angle_degrees":0,"brightness":{"unpolarized":0.00616,"along":0.011421,"across":0.0009}},{"side":"transmitted","order":1,"angle_degrees":36.23589572031965,"brightness":{"unpolarized":0.002272,"along":0.001997,"across":0.002547}}],"reflected":{"unpolarized":0.867259,"along":0.86695,"across":0.867568},"transmitted":{"unpolarized":0.010704,"along":0.015415,"across":0.005994},"absorbed":{"unpolarized":0.122036,"along":0.117645,"across":0.126427}}]},"worn":{"depth_nm":81.000,"is_balanced":true,"has_settled":true,"colors":[{"wavelength_nm":532.000,"beams":[{"side":"reflected","order":-1,"angle_degrees":-62.4573248455412,"brightness":{"unpolarized":0.196094,"along":0.122342,"across":0.269846}},{"side":"reflected","order":0,"angle_degrees":0,"brightness":{"unpolarized":0.480651,"along":0.629856,"across":0.331447}},{"side":"reflected","order":1,"angle_degrees":62.4573248455412,"brightness":{"unpolarized":0.196094,"along":0.122342,"across":0.269846}},{"side":"transmitted","order":-1,"angle_degrees":-36.23589572031965,"brightness":{"unpolarized":0.002012,"along":0.00118,"across":0.002844}},{"side":"transmitted","order":0,"angle_degrees":0,"brightness":{"unpolarized":0.005144,"along":0.009249,"across":0.00104}},{"side":"transmitted","order":1,"angle_degrees":36.23589572031965,"brightness":{"unpolarized":0.002012,"along":0.00118,"across":0.002844}}],"reflected":{"unpolarized":0.872839,"along":0.87454,"across":0.871139},"transmitted":{"unpolarized":0.009168,"along":0.011609,"across":0.006728},"absorbed":{"unpolarized":0.117989,"along":0.113857,"across":0.122122}}]}},{"status":"too_shallow","sensitivity":null,"new":{"depth_nm":61.500,"is_balanced":true,"has_settled":true,"colors":[{"wavelength_nm":532.000,"beams":[{"side":"reflected","order":-1,"angle_degrees":-62.4573248455412,"brightness":{"unpolarized":0.13406,"along":0.076516,"across":0.191604}},{"side":"reflected","order":0,"angle_degrees":0,"brightness":{"unpolarized":0.615598,"along":0.734768,"across":0.496428}},{"side":"reflected","order":1,"angle_degrees":62.4573248455412,"brightness":{"unpolarized":0.13406,"along":0.076516,"across":0.191604}},{"side":"transmitted","order":-1,"angle_degrees":-36.23589572031965,"brightness":{"unpolarized":0.001491,"along":0.000366,"across":0.002616}},{"side":"transmitted","order":0,"angle_degrees":0,"brightness":{"unpolarized":0.003792,"along":0.006472,"across":0.001113}},{"side":"transmitted","order":1,"angle_degrees":36.23589572031965,"brightness":{"unpolarized":0.001491,"along":0.000366,"across":0.002616}}],"reflected":{"unpolarized":0.883718,"along":0.8878,"across":0.879636},"transmitted":{"unpolarized":0.006774,"along":0.007204,"across":0.006345},"absorbed":{"unpolarized":0.109508,"along":0.104999,"across":0.114017}}]},"worn":{"depth_nm":55.350,"is_balanced":true,"has_settled":true,"colors":[{"wavelength_nm":532.000,"beams":[{"side":"reflected","order":-1,"angle_degrees":-62.4573248455412,"brightness":{"unpolarized":0.11812,"along":0.06387,"across":0.172371}},{"side":"reflected","order":0,"angle_degrees":0,"brightness":{"unpolarized":0.649555,"along":0.762572,"across":0.536539}},{"side":"reflected","order":1,"angle_degrees":62.4573248455412,"brightness":{"unpolarized":0.11812,"along":0.06387,"across":0.172371}},{"side":"transmitted","order":-1,"angle_degrees":-36.23589572031965,"brightness":{"unpolarized":0.001332,"along":0.000255,"across":0.002409}},{"side":"transmitted","order":0,"angle_degrees":0,"brightness":{"unpolarized":0.003544,"along":0.005967,"across":0.001122}},{"side":"transmitted","order":1,"angle_degrees":36.23589572031965,"brightness":{"unpolarized":0.001332,"along":0.000255,"across":0.002409}}],"reflected":{"unpolarized":0.885796,"along":0.890312,"across":0.881281},"transmitted":{"unpolarized":0.006208,"along":0.006477,"across":0.00594},"absorbed":{"unpolarized":0.107995,"along":0.103214,"across":0.112776}}]}}],"skipped":[{"depth_nm":40.000,"stamp":"worn","pinch_nm":6.000},{"depth_nm":30.000,"stamp":"new","pinch_nm":0.000}],"warnings":[],"life":{"chosen_depth_nm":90.000,"depths":[{"depth_nm":90.000,"life_percent":10.00,"ended_by":"drift","has_settled":true,"stages":[{"wear_percent":0.00,"drift":0,"brightness":0.220587},{"wear_percent":10.00,"drift":0.111035,"brightness":0.196094},{"wear_percent":20.00,"drift":0.225883,"brightness":0.17076}]}]}}
