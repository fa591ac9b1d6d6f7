# The JSON lists a life's stages through the failing one. A stage that's exactly at the least
# brightness passes, and a depth that's too shallow to judge isn't followed.
arguments: --json -
input: {"period_nm": 600, "profile": "sine", "coatings": [{"material": "aluminum", "thickness_nm": 30}], "depths_nm": {"from": 102, "to": 122, "step": 20}, "wavelengths_nm": [532], "grid_nm": 6, "life": {"tolerance_percent": 20, "least_brightness_percent": 26.05, "step_percent": 5}}
exit code: 0

{"cell_nm":6,"time_step_as":13.817,"beam_order":1,"chosen_depth_nm":122.000,"depths":[{"status":"too_shallow","sensitivity":null,"new":{"depth_nm":102.000,"is_balanced":true,"has_settled":true,"colors":[{"wavelength_nm":532.000,"beams":[{"side":"reflected","order":-1,"angle_degrees":-62.4573248455412,"brightness":{"unpolarized":0.240299,"along":0.128999,"across":0.3516}},{"side":"reflected","order":0,"angle_degrees":0,"brightness":{"unpolarized":0.413143,"along":0.643206,"across":0.183081}},{"side":"reflected","order":1,"angle_degrees":62.4573248455412,"brightness":{"unpolarized":0.240299,"along":0.128999,"across":0.3516}},{"side":"transmitted","order":-1,"angle_degrees":-36.23589572031965,"brightness":{"unpolarized":0.000412,"along":0.000577,"across":0.000248}},{"side":"transmitted","order":0,"angle_degrees":0,"brightness":{"unpolarized":0.007307,"along":0.005699,"across":0.008916}},{"side":"transmitted","order":1,"angle_degrees":36.23589572031965,"brightness":{"unpolarized":0.000412,"along":0.000577,"across":0.000248}}],"reflected":{"unpolarized":0.893742,"along":0.901204,"across":0.886281},"transmitted":{"unpolarized":0.008132,"along":0.006853,"across":0.009412},"absorbed":{"unpolarized":0.098133,"along":0.091953,"across":0.104313}}]},"worn":{"depth_nm":91.800,"is_balanced":true,"has_settled":true,"colors":[{"wavelength_nm":532.000,"beams":[{"side":"reflected","order":-1,"angle_degrees":-62.4573248455412,"brightness":{"unpolarized":0.21252,"along":0.108371,"across":0.316669}},{"side":"reflected","order":0,"angle_degrees":0,"brightness":{"unpolarized":0.470106,"along":0.685082,"across":0.255131}},{"side":"reflected","order":1,"angle_degrees":62.4573248455412,"brightness":{"unpolarized":0.21252,"along":0.108371,"across":0.316669}},{"side":"transmitted","order":-1,"angle_degrees":-36.23589572031965,"brightness":{"unpolarized":0.000322,"along":0.000441,"across":0.000204}},{"side":"transmitted","order":0,"angle_degrees":0,"brightness":{"unpolarized":0.006918,"along":0.005629,"across":0.008208}},{"side":"transmitted","order":1,"angle_degrees":36.23589572031965,"brightness":{"unpolarized":0.000322,"along":0.000441,"across":0.000204}}],"reflected":{"unpolarized":0.895146,"along":0.901824,"across":0.888469},"transmitted":{"unpolarized":0.007563,"along":0.006511,"across":0.008616},"absorbed":{"unpolarized":0.097297,"along":0.091674,"across":0.10292}}]}},{"status":"usable","sensitivity":0.093058,"new":{"depth_nm":122.000,"is_balanced":true,"has_settled":true,"colors":[{"wavelength_nm":532.000,"beams":[{"side":"reflected","order":-1,"angle_degrees":-62.4573248455412,"brightness":{"unpolarized":0.287229,"along":0.170643,"across":0.403815}},{"side":"reflected","order":0,"angle_degrees":0,"brightness":{"unpolarized":0.31475,"along":0.558009,"across":0.071491}},{"side":"reflected","order":1,"angle_degrees":62.4573248455412,"brightness":{"unpolarized":0.287229,"along":0.170643,"across":0.403815}},{"side":"transmitted","order":-1,"angle_degrees":-36.23589572031965,"brightness":{"unpolarized":0.000641,"along":0.00093,"across":0.000353}},{"side":"transmitted","order":0,"angle_degrees":0,"brightness":{"unpolarized":0.008162,"along":0.005785,"across":0.010539}},{"side":"transmitted","order":1,"angle_degrees":36.23589572031965,"brightness":{"unpolarized":0.000641,"along":0.00093,"across":0.000353}}],"reflected":{"unpolarized":0.889208,"along":0.899295,"across":0.879121},"transmitted":{"unpolarized":0.009445,"along":0.007645,"across":0.011245},"absorbed":{"unpolarized":0.101363,"along":0.093079,"across":0.109648}}]},"worn":{"depth_nm":109.800,"is_balanced":true,"has_settled":true,"colors":[{"wavelength_nm":532.000,"beams":[{"side":"reflected","order":-1,"angle_degrees":-62.4573248455412,"brightness":{"unpolarized":0.2605,"along":0.145298,"across":0.375703}},{"side":"reflected","order":0,"angle_degrees":0,"brightness":{"unpolarized":0.370762,"along":0.609896,"across":0.131629}},{"side":"reflected","order":1,"angle_degrees":62.4573248455412,"brightness":{"unpolarized":0.2605,"along":0.145298,"across":0.375703}},{"side":"transmitted","order":-1,"angle_degrees":-36.23589572031965,"brightness":{"unpolarized":0.000493,"along":0.0007,"across":0.000286}},{"side":"transmitted","order":0,"angle_degrees":0,"brightness":{"unpolarized":0.007631,"along":0.005736,"across":0.009527}},{"side":"transmitted","order":1,"angle_degrees":36.23589572031965,"brightness":{"unpolarized":0.000493,"along":0.0007,"across":0.000286}}],"reflected":{"unpolarized":0.891763,"along":0.900492,"across":0.883035},"transmitted":{"unpolarized":0.008617,"along":0.007136,"across":0.010099},"absorbed":{"unpolarized":0.09963,"along":0.092387,"across":0.106874}}]}}],"skipped":[],"warnings":[],"life":{"chosen_depth_nm":122.000,"depths":[{"depth_nm":122.000,"life_percent":10.00,"ended_by":"brightness","has_settled":true,"stages":[{"wear_percent":0.00,"drift":0,"brightness":0.287229},{"wear_percent":5.00,"drift":0.043839,"brightness":0.274637},{"wear_percent":10.00,"drift":0.093058,"brightness":0.2605},{"wear_percent":15.00,"drift":0.145587,"brightness":0.245412}]}]}}
