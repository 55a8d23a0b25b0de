{"type":"header","format":1,"variables":["x","y","z"],"order":5}
{"type":"counterexample","box":[{"low":"1","high":"1"},{"low":"1/3","high":"1/3"},{"low":"-2","high":"-2"}],"center":[1,0.3333333333333333,-2],"radius":[2.2204460492503136e-16,5.551115123125784e-17,4.440892098500627e-16]}
{"type":"step","from":"0","to":"0.079","enclosure":[{"low":0.9197656249999889,"high":1.001234375000011},{"low":0.0926302083333293,"high":0.3370364583333369},{"low":-2.001645833333355,"high":-1.8930208333333114}],"end":{"center":[0.9408027869875941,0.10530953955700836,-1.9042585177675024],"linear":[[2.1887101861087904e-16,-8.45332233770888e-18,4.908535351079789e-18],[-3.348608191366446e-17,5.632506912408279e-17,3.458018305508649e-17],[2.5100141589305576e-18,4.201517789073158e-18,4.45454029914244e-16]],"frame":[[0.9884343557133122,0.1498423637923739,-0.02334074674733686],[-0.15122510970966416,0.9854289890485414,-0.07785032906847311],[0.01133537114123203,0.08047964684243707,0.9966917957950727]],"errors":[4.964983628614486e-7,5.598259076069113e-7,4.538003665283443e-7]}}
{"type":"step","from":"0.079","to":"0.125","enclosure":[{"low":0.9167822508668786,"high":0.9411729279344655},{"low":-0.02500702317784894,"high":0.10731508201898525},{"low":-1.905048997480984,"high":-1.8529105331838591}],"end":{"center":[0.9228886039180118,-0.0210301689759035,-1.8564586734906177],"linear":[[2.1921967340969847e-16,-1.3195786707861231e-17,1.8512640608128043e-18],[-5.214431001170918e-17,5.750059377949395e-17,5.4792356778564497e-17],[1.0980045143451698e-18,6.6182136803726865e-18,4.473735519266825e-16]],"frame":[[0.0640278190905605,0.997369419280683,0.03398058072222111],[0.9902205353111377,-0.06772442901079359,0.12197005027172049],[0.12395051363600922,0.02583879251967683,-0.9919519277517911]],"errors":[6.8716935612789e-7,5.088086454054176e-7,4.5494600902922545e-7]}}
{"type":"verdict","verdict":"disproved"}
