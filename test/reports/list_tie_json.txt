# Two depths are equally sensitive, and the shallower is chosen though it's listed later.
arguments: --json -
input: {"period_nm": 600, "profile": "sine", "coatings": [{"material": "aluminum", "thickness_nm": 30}], "depths_nm": [185, 160, 175], "wavelengths_nm": [532], "grid_nm": 6, "wear_percent": 0.01}
exit code: 0

{"cell_nm":6,"time_step_as":13.817,"beam_order":1,"chosen_depth_nm":175.000,"depths":[{"status":"usable","sensitivity":0.000003,"new":{"depth_nm":185.000,"is_balanced":true,"has_settled":true,"colors":[{"wavelength_nm":532.000,"beams":[{"side":"reflected","order":-1,"angle_degrees":-62.4573248455412,"brightness":{"unpolarized":0.328365,"along":0.280773,"across":0.375958}},{"side":"reflected","order":0,"angle_degrees":0,"brightness":{"unpolarized":0.218484,"along":0.326709,"across":0.110259}},{"side":"reflected","order":1,"angle_degrees":62.4573248455412,"brightness":{"unpolarized":0.328365,"along":0.280773,"across":0.375958}},{"side":"transmitted","order":-1,"angle_degrees":-36.23589572031965,"brightness":{"unpolarized":0.001994,"along":0.003025,"across":0.000963}},{"side":"transmitted","order":0,"angle_degrees":0,"brightness":{"unpolarized":0.009053,"along":0.005555,"across":0.012551}},{"side":"transmitted","order":1,"angle_degrees":36.23589572031965,"brightness":{"unpolarized":0.001994,"along":0.003025,"across":0.000963}}],"reflected":{"unpolarized":0.875215,"along":0.888255,"across":0.862175},"transmitted":{"unpolarized":0.013041,"along":0.011605,"across":0.014477},"absorbed":{"unpolarized":0.111765,"along":0.100173,"across":0.123358}}]},"worn":{"depth_nm":184.981,"is_balanced":true,"has_settled":true,"colors":[{"wavelength_nm":532.000,"beams":[{"side":"reflected","order":-1,"angle_degrees":-62.4573248455412,"brightness":{"unpolarized":0.328364,"along":0.28075,"across":0.375979}},{"side":"reflected","order":0,"angle_degrees":0,"brightness":{"unpolarized":0.218482,"along":0.32676,"across":0.110204}},{"side":"reflected","order":1,"angle_degrees":62.4573248455412,"brightness":{"unpolarized":0.328364,"along":0.28075,"across":0.375979}},{"side":"transmitted","order":-1,"angle_degrees":-36.23589572031965,"brightness":{"unpolarized":0.001993,"along":0.003024,"across":0.000962}},{"side":"transmitted","order":0,"angle_degrees":0,"brightness":{"unpolarized":0.009053,"along":0.005555,"across":0.012551}},{"side":"transmitted","order":1,"angle_degrees":36.23589572031965,"brightness":{"unpolarized":0.001993,"along":0.003024,"across":0.000962}}],"reflected":{"unpolarized":0.875211,"along":0.88826,"across":0.862162},"transmitted":{"unpolarized":0.013039,"along":0.011603,"across":0.014475},"absorbed":{"unpolarized":0.111771,"along":0.100171,"across":0.123372}}]}},{"status":"usable","sensitivity":0.000024,"new":{"depth_nm":160.000,"is_balanced":true,"has_settled":true,"colors":[{"wavelength_nm":532.000,"beams":[{"side":"reflected","order":-1,"angle_degrees":-62.4573248455412,"brightness":{"unpolarized":0.331544,"along":0.243528,"across":0.419561}},{"side":"reflected","order":0,"angle_degrees":0,"brightness":{"unpolarized":0.217985,"along":0.406656,"across":0.029315}},{"side":"reflected","order":1,"angle_degrees":62.4573248455412,"brightness":{"unpolarized":0.331544,"along":0.243528,"across":0.419561}},{"side":"transmitted","order":-1,"angle_degrees":-36.23589572031965,"brightness":{"unpolarized":0.001324,"along":0.001998,"across":0.00065}},{"side":"transmitted","order":0,"angle_degrees":0,"brightness":{"unpolarized":0.009334,"along":0.005753,"across":0.012915}},{"side":"transmitted","order":1,"angle_degrees":36.23589572031965,"brightness":{"unpolarized":0.001324,"along":0.001998,"across":0.00065}}],"reflected":{"unpolarized":0.881074,"along":0.893712,"across":0.868437},"transmitted":{"unpolarized":0.011982,"along":0.009749,"across":0.014215},"absorbed":{"unpolarized":0.10697,"along":0.096594,"across":0.117347}}]},"worn":{"depth_nm":159.984,"is_balanced":true,"has_settled":true,"colors":[{"wavelength_nm":532.000,"beams":[{"side":"reflected","order":-1,"angle_degrees":-62.4573248455412,"brightness":{"unpolarized":0.331536,"along":0.243501,"across":0.419572}},{"side":"reflected","order":0,"angle_degrees":0,"brightness":{"unpolarized":0.217998,"along":0.406713,"across":0.029284}},{"side":"reflected","order":1,"angle_degrees":62.4573248455412,"brightness":{"unpolarized":0.331536,"along":0.243501,"across":0.419572}},{"side":"transmitted","order":-1,"angle_degrees":-36.23589572031965,"brightness":{"unpolarized":0.001323,"along":0.001997,"across":0.00065}},{"side":"transmitted","order":0,"angle_degrees":0,"brightness":{"unpolarized":0.009333,"along":0.005753,"across":0.012914}},{"side":"transmitted","order":1,"angle_degrees":36.23589572031965,"brightness":{"unpolarized":0.001323,"along":0.001997,"across":0.00065}}],"reflected":{"unpolarized":0.881071,"along":0.893715,"across":0.868428},"transmitted":{"unpolarized":0.01198,"along":0.009747,"across":0.014214},"absorbed":{"unpolarized":0.106976,"along":0.096593,"across":0.117359}}]}},{"status":"usable","sensitivity":0.000003,"new":{"depth_nm":175.000,"is_balanced":true,"has_settled":true,"colors":[{"wavelength_nm":532.000,"beams":[{"side":"reflected","order":-1,"angle_degrees":-62.4573248455412,"brightness":{"unpolarized":0.332623,"along":0.267124,"across":0.398123}},{"side":"reflected","order":0,"angle_degrees":0,"brightness":{"unpolarized":0.212418,"along":0.356386,"across":0.068451}},{"side":"reflected","order":1,"angle_degrees":62.4573248455412,"brightness":{"unpolarized":0.332623,"along":0.267124,"across":0.398123}},{"side":"transmitted","order":-1,"angle_degrees":-36.23589572031965,"brightness":{"unpolarized":0.001705,"along":0.002584,"across":0.000826}},{"side":"transmitted","order":0,"angle_degrees":0,"brightness":{"unpolarized":0.009283,"along":0.005661,"across":0.012905}},{"side":"transmitted","order":1,"angle_degrees":36.23589572031965,"brightness":{"unpolarized":0.001705,"along":0.002584,"across":0.000826}}],"reflected":{"unpolarized":0.877665,"along":0.890634,"across":0.864697},"transmitted":{"unpolarized":0.012693,"along":0.010829,"across":0.014557},"absorbed":{"unpolarized":0.109662,"along":0.098567,"across":0.120757}}]},"worn":{"depth_nm":174.982,"is_balanced":true,"has_settled":true,"colors":[{"wavelength_nm":532.000,"beams":[{"side":"reflected","order":-1,"angle_degrees":-62.4573248455412,"brightness":{"unpolarized":0.332624,"along":0.267097,"across":0.398151}},{"side":"reflected","order":0,"angle_degrees":0,"brightness":{"unpolarized":0.212415,"along":0.356444,"across":0.068386}},{"side":"reflected","order":1,"angle_degrees":62.4573248455412,"brightness":{"unpolarized":0.332624,"along":0.267097,"across":0.398151}},{"side":"transmitted","order":-1,"angle_degrees":-36.23589572031965,"brightness":{"unpolarized":0.001704,"along":0.002583,"across":0.000826}},{"side":"transmitted","order":0,"angle_degrees":0,"brightness":{"unpolarized":0.009283,"along":0.005662,"across":0.012904}},{"side":"transmitted","order":1,"angle_degrees":36.23589572031965,"brightness":{"unpolarized":0.001704,"along":0.002583,"across":0.000826}}],"reflected":{"unpolarized":0.877663,"along":0.890638,"across":0.864688},"transmitted":{"unpolarized":0.012692,"along":0.010828,"across":0.014556},"absorbed":{"unpolarized":0.109665,"along":0.098564,"across":0.120767}}]}}],"skipped":[],"warnings":[]}
