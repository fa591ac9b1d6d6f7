# In the JSON, a new stamp that's under the least brightness has a life of 0 and just that one
# stage.
arguments: --json -
input: {"period_nm": 600, "profile": "sine", "coatings": [{"material": "aluminum", "thickness_nm": 30}], "depths_nm": {"from": 120, "to": 140, "step": 20}, "wavelengths_nm": [532], "grid_nm": 6, "life": {"tolerance_percent": 20, "least_brightness_percent": 29, "step_percent": 5}}
exit code: 0

{"cell_nm":6,"time_step_as":13.817,"beam_order":1,"chosen_depth_nm":140.000,"depths":[{"status":"usable","sensitivity":0.09623,"new":{"depth_nm":120.000,"is_balanced":true,"has_settled":true,"colors":[{"wavelength_nm":532.000,"beams":[{"side":"reflected","order":-1,"angle_degrees":-62.4573248455412,"brightness":{"unpolarized":0.282841,"along":0.166374,"across":0.399308}},{"side":"reflected","order":0,"angle_degrees":0,"brightness":{"unpolarized":0.324494,"along":0.566832,"across":0.082156}},{"side":"reflected","order":1,"angle_degrees":62.4573248455412,"brightness":{"unpolarized":0.282841,"along":0.166374,"across":0.399308}},{"side":"transmitted","order":-1,"angle_degrees":-36.23589572031965,"brightness":{"unpolarized":0.000616,"along":0.000889,"across":0.000343}},{"side":"transmitted","order":0,"angle_degrees":0,"brightness":{"unpolarized":0.008079,"along":0.005786,"across":0.010372}},{"side":"transmitted","order":1,"angle_degrees":36.23589572031965,"brightness":{"unpolarized":0.000616,"along":0.000889,"across":0.000343}}],"reflected":{"unpolarized":0.890176,"along":0.89958,"across":0.880772},"transmitted":{"unpolarized":0.009311,"along":0.007564,"across":0.011058},"absorbed":{"unpolarized":0.100526,"along":0.092873,"across":0.108179}}]},"worn":{"depth_nm":108.000,"is_balanced":true,"has_settled":true,"colors":[{"wavelength_nm":532.000,"beams":[{"side":"reflected","order":-1,"angle_degrees":-62.4573248455412,"brightness":{"unpolarized":0.255623,"along":0.141431,"across":0.369815}},{"side":"reflected","order":0,"angle_degrees":0,"brightness":{"unpolarized":0.381349,"along":0.61786,"across":0.144839}},{"side":"reflected","order":1,"angle_degrees":62.4573248455412,"brightness":{"unpolarized":0.255623,"along":0.141431,"across":0.369815}},{"side":"transmitted","order":-1,"angle_degrees":-36.23589572031965,"brightness":{"unpolarized":0.000473,"along":0.00067,"across":0.000277}},{"side":"transmitted","order":0,"angle_degrees":0,"brightness":{"unpolarized":0.007558,"along":0.005733,"across":0.009383}},{"side":"transmitted","order":1,"angle_degrees":36.23589572031965,"brightness":{"unpolarized":0.000473,"along":0.00067,"across":0.000277}}],"reflected":{"unpolarized":0.892595,"along":0.900722,"across":0.884469},"transmitted":{"unpolarized":0.008505,"along":0.007073,"across":0.009937},"absorbed":{"unpolarized":0.098908,"along":0.092218,"across":0.105598}}]}},{"status":"usable","sensitivity":0.067784,"new":{"depth_nm":140.000,"is_balanced":true,"has_settled":true,"colors":[{"wavelength_nm":532.000,"beams":[{"side":"reflected","order":-1,"angle_degrees":-62.4573248455412,"brightness":{"unpolarized":0.315737,"along":0.206861,"across":0.424613}},{"side":"reflected","order":0,"angle_degrees":0,"brightness":{"unpolarized":0.2542,"along":0.483311,"across":0.025089}},{"side":"reflected","order":1,"angle_degrees":62.4573248455412,"brightness":{"unpolarized":0.315737,"along":0.206861,"across":0.424613}},{"side":"transmitted","order":-1,"angle_degrees":-36.23589572031965,"brightness":{"unpolarized":0.00092,"along":0.001365,"across":0.000475}},{"side":"transmitted","order":0,"angle_degrees":0,"brightness":{"unpolarized":0.008892,"along":0.005814,"across":0.011971}},{"side":"transmitted","order":1,"angle_degrees":36.23589572031965,"brightness":{"unpolarized":0.00092,"along":0.001365,"across":0.000475}}],"reflected":{"unpolarized":0.885674,"along":0.897033,"across":0.874315},"transmitted":{"unpolarized":0.010732,"along":0.008544,"across":0.012921},"absorbed":{"unpolarized":0.103618,"along":0.094457,"across":0.112779}}]},"worn":{"depth_nm":126.000,"is_balanced":true,"has_settled":true,"colors":[{"wavelength_nm":532.000,"beams":[{"side":"reflected","order":-1,"angle_degrees":-62.4573248455412,"brightness":{"unpolarized":0.294335,"along":0.17873,"across":0.409941}},{"side":"reflected","order":0,"angle_degrees":0,"brightness":{"unpolarized":0.30031,"along":0.541456,"across":0.059165}},{"side":"reflected","order":1,"angle_degrees":62.4573248455412,"brightness":{"unpolarized":0.294335,"along":0.17873,"across":0.409941}},{"side":"transmitted","order":-1,"angle_degrees":-36.23589572031965,"brightness":{"unpolarized":0.000699,"along":0.001017,"across":0.000381}},{"side":"transmitted","order":0,"angle_degrees":0,"brightness":{"unpolarized":0.008334,"along":0.005804,"across":0.010865}},{"side":"transmitted","order":1,"angle_degrees":36.23589572031965,"brightness":{"unpolarized":0.000699,"along":0.001017,"across":0.000381}}],"reflected":{"unpolarized":0.888981,"along":0.898916,"across":0.879047},"transmitted":{"unpolarized":0.009732,"along":0.007838,"across":0.011627},"absorbed":{"unpolarized":0.101303,"along":0.093269,"across":0.109337}}]}}],"skipped":[],"warnings":[],"life":{"chosen_depth_nm":140.000,"depths":[{"depth_nm":120.000,"life_percent":0.00,"ended_by":"brightness","has_settled":true,"stages":[{"wear_percent":0.00,"drift":0,"brightness":0.282841}]},{"depth_nm":140.000,"life_percent":10.00,"ended_by":"brightness","has_settled":true,"stages":[{"wear_percent":0.00,"drift":0,"brightness":0.315737},{"wear_percent":5.00,"drift":0.030835,"brightness":0.306001},{"wear_percent":10.00,"drift":0.067784,"brightness":0.294335},{"wear_percent":15.00,"drift":0.109546,"brightness":0.281149}]}]}}
