# By order 2, one depth is too dim, which comes before being too shallow. One is only too shallow,
# and one is usable with the warning about a dim beam.
arguments: --json -
input: {"period_nm": 1200, "profile": "sine", "coatings": [{"material": "aluminum", "thickness_nm": 30}], "depths_nm": [20, 100, 130], "wavelengths_nm": [532], "beam_order": 2, "grid_nm": 6}
exit code: 0

{"cell_nm":6,"time_step_as":13.817,"beam_order":2,"chosen_depth_nm":130.000,"depths":[{"status":"too_dim","sensitivity":null,"new":{"depth_nm":20.000,"is_balanced":true,"has_settled":true,"colors":[{"wavelength_nm":532.000,"beams":[{"side":"reflected","order":-2,"angle_degrees":-62.4573248455412,"brightness":{"unpolarized":0.000033,"along":0.000017,"across":0.00005}},{"side":"reflected","order":-1,"angle_degrees":-26.31675512821712,"brightness":{"unpolarized":0.012628,"along":0.011379,"across":0.013877}},{"side":"reflected","order":0,"angle_degrees":0,"brightness":{"unpolarized":0.879195,"along":0.881123,"across":0.877267}},{"side":"reflected","order":1,"angle_degrees":26.31675512821712,"brightness":{"unpolarized":0.012628,"along":0.011379,"across":0.013877}},{"side":"reflected","order":2,"angle_degrees":62.4573248455412,"brightness":{"unpolarized":0.000033,"along":0.000017,"across":0.00005}},{"side":"transmitted","order":-3,"angle_degrees":-62.4573248455412,"brightness":{"unpolarized":0,"along":0,"across":0}},{"side":"transmitted","order":-2,"angle_degrees":-36.23589572031965,"brightness":{"unpolarized":0,"along":0,"across":0}},{"side":"transmitted","order":-1,"angle_degrees":-17.190853896510344,"brightness":{"unpolarized":0.000004,"along":0.000006,"across":0.000003}},{"side":"transmitted","order":0,"angle_degrees":0,"brightness":{"unpolarized":0.00534,"along":0.005209,"across":0.005471}},{"side":"transmitted","order":1,"angle_degrees":17.190853896510344,"brightness":{"unpolarized":0.000004,"along":0.000006,"across":0.000003}},{"side":"transmitted","order":2,"angle_degrees":36.23589572031965,"brightness":{"unpolarized":0,"along":0,"across":0}},{"side":"transmitted","order":3,"angle_degrees":62.4573248455412,"brightness":{"unpolarized":0,"along":0,"across":0}}],"reflected":{"unpolarized":0.904518,"along":0.903915,"across":0.905121},"transmitted":{"unpolarized":0.005349,"along":0.005221,"across":0.005477},"absorbed":{"unpolarized":0.090133,"along":0.090862,"across":0.089404}}]},"worn":{"depth_nm":18.000,"is_balanced":true,"has_settled":true,"colors":[{"wavelength_nm":532.000,"beams":[{"side":"reflected","order":-2,"angle_degrees":-62.4573248455412,"brightness":{"unpolarized":0.000044,"along":0.000011,"across":0.000078}},{"side":"reflected","order":-1,"angle_degrees":-26.31675512821712,"brightness":{"unpolarized":0.009634,"along":0.009086,"across":0.010183}},{"side":"reflected","order":0,"angle_degrees":0,"brightness":{"unpolarized":0.885771,"along":0.886028,"across":0.885515}},{"side":"reflected","order":1,"angle_degrees":26.31675512821712,"brightness":{"unpolarized":0.009634,"along":0.009086,"across":0.010183}},{"side":"reflected","order":2,"angle_degrees":62.4573248455412,"brightness":{"unpolarized":0.000044,"along":0.000011,"across":0.000078}},{"side":"transmitted","order":-3,"angle_degrees":-62.4573248455412,"brightness":{"unpolarized":0,"along":0,"across":0}},{"side":"transmitted","order":-2,"angle_degrees":-36.23589572031965,"brightness":{"unpolarized":0,"along":0,"across":0}},{"side":"transmitted","order":-1,"angle_degrees":-17.190853896510344,"brightness":{"unpolarized":0.000004,"along":0.000005,"across":0.000003}},{"side":"transmitted","order":0,"angle_degrees":0,"brightness":{"unpolarized":0.005356,"along":0.005233,"across":0.005479}},{"side":"transmitted","order":1,"angle_degrees":17.190853896510344,"brightness":{"unpolarized":0.000004,"along":0.000005,"across":0.000003}},{"side":"transmitted","order":2,"angle_degrees":36.23589572031965,"brightness":{"unpolarized":0,"along":0,"across":0}},{"side":"transmitted","order":3,"angle_degrees":62.4573248455412,"brightness":{"unpolarized":0,"along":0,"across":0}}],"reflected":{"unpolarized":0.905129,"along":0.904222,"across":0.906037},"transmitted":{"unpolarized":0.005364,"along":0.005243,"across":0.005485},"absorbed":{"unpolarized":0.089506,"along":0.090534,"across":0.088478}}]}},{"status":"too_shallow","sensitivity":null,"new":{"depth_nm":100.000,"is_balanced":true,"has_settled":true,"colors":[{"wavelength_nm":532.000,"beams":[{"side":"reflected","order":-2,"angle_degrees":-62.4573248455412,"brightness":{"unpolarized":0.014951,"along":0.009082,"across":0.02082}},{"side":"reflected","order":-1,"angle_degrees":-26.31675512821712,"brightness":{"unpolarized":0.227731,"along":0.217304,"across":0.238158}},{"side":"reflected","order":0,"angle_degrees":0,"brightness":{"unpolarized":0.418315,"along":0.451624,"across":0.385007}},{"side":"reflected","order":1,"angle_degrees":26.31675512821712,"brightness":{"unpolarized":0.227731,"along":0.217304,"across":0.238158}},{"side":"reflected","order":2,"angle_degrees":62.4573248455412,"brightness":{"unpolarized":0.014951,"along":0.009082,"across":0.02082}},{"side":"transmitted","order":-3,"angle_degrees":-62.4573248455412,"brightness":{"unpolarized":0.000002,"along":0,"across":0.000004}},{"side":"transmitted","order":-2,"angle_degrees":-36.23589572031965,"brightness":{"unpolarized":0.000006,"along":0.000001,"across":0.000012}},{"side":"transmitted","order":-1,"angle_degrees":-17.190853896510344,"brightness":{"unpolarized":0.000122,"along":0.00016,"across":0.000084}},{"side":"transmitted","order":0,"angle_degrees":0,"brightness":{"unpolarized":0.005527,"along":0.005134,"across":0.00592}},{"side":"transmitted","order":1,"angle_degrees":17.190853896510344,"brightness":{"unpolarized":0.000122,"along":0.00016,"across":0.000084}},{"side":"transmitted","order":2,"angle_degrees":36.23589572031965,"brightness":{"unpolarized":0.000006,"along":0.000001,"across":0.000012}},{"side":"transmitted","order":3,"angle_degrees":62.4573248455412,"brightness":{"unpolarized":0.000002,"along":0,"across":0.000004}}],"reflected":{"unpolarized":0.903679,"along":0.904396,"across":0.902963},"transmitted":{"unpolarized":0.005788,"along":0.005456,"across":0.00612},"absorbed":{"unpolarized":0.090493,"along":0.090156,"across":0.090831}}]},"worn":{"depth_nm":90.000,"is_balanced":true,"has_settled":true,"colors":[{"wavelength_nm":532.000,"beams":[{"side":"reflected","order":-2,"angle_degrees":-62.4573248455412,"brightness":{"unpolarized":0.009804,"along":0.006063,"across":0.013546}},{"side":"reflected","order":-1,"angle_degrees":-26.31675512821712,"brightness":{"unpolarized":0.196029,"along":0.18519,"across":0.206869}},{"side":"reflected","order":0,"angle_degrees":0,"brightness":{"unpolarized":0.492547,"along":0.521961,"across":0.463133}},{"side":"reflected","order":1,"angle_degrees":26.31675512821712,"brightness":{"unpolarized":0.196029,"along":0.18519,"across":0.206869}},{"side":"reflected","order":2,"angle_degrees":62.4573248455412,"brightness":{"unpolarized":0.009804,"along":0.006063,"across":0.013546}},{"side":"transmitted","order":-3,"angle_degrees":-62.4573248455412,"brightness":{"unpolarized":0.000001,"along":0,"across":0.000002}},{"side":"transmitted","order":-2,"angle_degrees":-36.23589572031965,"brightness":{"unpolarized":0.000004,"along":0,"across":0.000008}},{"side":"transmitted","order":-1,"angle_degrees":-17.190853896510344,"brightness":{"unpolarized":0.000099,"along":0.00013,"across":0.000069}},{"side":"transmitted","order":0,"angle_degrees":0,"brightness":{"unpolarized":0.005503,"along":0.005166,"across":0.005841}},{"side":"transmitted","order":1,"angle_degrees":17.190853896510344,"brightness":{"unpolarized":0.000099,"along":0.00013,"across":0.000069}},{"side":"transmitted","order":2,"angle_degrees":36.23589572031965,"brightness":{"unpolarized":0.000004,"along":0,"across":0.000008}},{"side":"transmitted","order":3,"angle_degrees":62.4573248455412,"brightness":{"unpolarized":0.000001,"along":0,"across":0.000002}}],"reflected":{"unpolarized":0.904215,"along":0.904467,"across":0.903963},"transmitted":{"unpolarized":0.005712,"along":0.005426,"across":0.005999},"absorbed":{"unpolarized":0.090045,"along":0.090114,"across":0.089977}}]}},{"status":"usable","sensitivity":0.306084,"new":{"depth_nm":130.000,"is_balanced":true,"has_settled":true,"colors":[{"wavelength_nm":532.000,"beams":[{"side":"reflected","order":-2,"angle_degrees":-62.4573248455412,"brightness":{"unpolarized":0.037983,"along":0.023438,"across":0.052528}},{"side":"reflected","order":-1,"angle_degrees":-26.31675512821712,"brightness":{"unpolarized":0.303406,"along":0.302726,"across":0.304086}},{"side":"reflected","order":0,"angle_degrees":0,"brightness":{"unpolarized":0.22008,"along":0.252347,"across":0.187814}},{"side":"reflected","order":1,"angle_degrees":26.31675512821712,"brightness":{"unpolarized":0.303406,"along":0.302726,"across":0.304086}},{"side":"reflected","order":2,"angle_degrees":62.4573248455412,"brightness":{"unpolarized":0.037983,"along":0.023438,"across":0.052528}},{"side":"transmitted","order":-3,"angle_degrees":-62.4573248455412,"brightness":{"unpolarized":0.000008,"along":0.000001,"across":0.000016}},{"side":"transmitted","order":-2,"angle_degrees":-36.23589572031965,"brightness":{"unpolarized":0.000013,"along":0.000002,"across":0.000025}},{"side":"transmitted","order":-1,"angle_degrees":-17.190853896510344,"brightness":{"unpolarized":0.000212,"along":0.000273,"across":0.000152}},{"side":"transmitted","order":0,"angle_degrees":0,"brightness":{"unpolarized":0.005637,"along":0.005091,"across":0.006184}},{"side":"transmitted","order":1,"angle_degrees":17.190853896510344,"brightness":{"unpolarized":0.000212,"along":0.000273,"across":0.000152}},{"side":"transmitted","order":2,"angle_degrees":36.23589572031965,"brightness":{"unpolarized":0.000013,"along":0.000002,"across":0.000025}},{"side":"transmitted","order":3,"angle_degrees":62.4573248455412,"brightness":{"unpolarized":0.000008,"along":0.000001,"across":0.000016}}],"reflected":{"unpolarized":0.902858,"along":0.904675,"across":0.901042},"transmitted":{"unpolarized":0.006106,"along":0.005643,"across":0.00657},"absorbed":{"unpolarized":0.091021,"along":0.089686,"across":0.092357}}]},"worn":{"depth_nm":117.000,"is_balanced":true,"has_settled":true,"colors":[{"wavelength_nm":532.000,"beams":[{"side":"reflected","order":-2,"angle_degrees":-62.4573248455412,"brightness":{"unpolarized":0.026357,"along":0.016113,"across":0.036602}},{"side":"reflected","order":-1,"angle_degrees":-26.31675512821712,"brightness":{"unpolarized":0.274656,"along":0.268435,"across":0.280878}},{"side":"reflected","order":0,"angle_degrees":0,"brightness":{"unpolarized":0.301222,"along":0.335446,"across":0.266998}},{"side":"reflected","order":1,"angle_degrees":26.31675512821712,"brightness":{"unpolarized":0.274656,"along":0.268435,"across":0.280878}},{"side":"reflected","order":2,"angle_degrees":62.4573248455412,"brightness":{"unpolarized":0.026357,"along":0.016113,"across":0.036602}},{"side":"transmitted","order":-3,"angle_degrees":-62.4573248455412,"brightness":{"unpolarized":0.000004,"along":0,"across":0.000009}},{"side":"transmitted","order":-2,"angle_degrees":-36.23589572031965,"brightness":{"unpolarized":0.00001,"along":0.000002,"across":0.000019}},{"side":"transmitted","order":-1,"angle_degrees":-17.190853896510344,"brightness":{"unpolarized":0.000169,"along":0.00022,"across":0.000119}},{"side":"transmitted","order":0,"angle_degrees":0,"brightness":{"unpolarized":0.00559,"along":0.005115,"across":0.006066}},{"side":"transmitted","order":1,"angle_degrees":17.190853896510344,"brightness":{"unpolarized":0.000169,"along":0.00022,"across":0.000119}},{"side":"transmitted","order":2,"angle_degrees":36.23589572031965,"brightness":{"unpolarized":0.00001,"along":0.000002,"across":0.000019}},{"side":"transmitted","order":3,"angle_degrees":62.4573248455412,"brightness":{"unpolarized":0.000004,"along":0,"across":0.000009}}],"reflected":{"unpolarized":0.90325,"along":0.904542,"across":0.901958},"transmitted":{"unpolarized":0.005959,"along":0.005559,"across":0.00636},"absorbed":{"unpolarized":0.090777,"along":0.089901,"across":0.091654}}]}}],"skipped":[],"warnings":["the chosen beam is only 3.80% bright, so its sensitivity can be several points off. Check beam_order, and try a finer grid."]}
