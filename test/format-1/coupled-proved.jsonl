{"type":"header","format":1,"variables":["x","y","z"],"order":5}
{"type":"piece","box":[{"low":"1","high":"1.01"},{"low":"1/3","high":"0.35"},{"low":"-2","high":"-1.995"}],"center":[1.005,0.3416666666666667,-1.9975],"radius":[0.005000000000000338,0.008333333333333416,0.0025000000000003912]}
{"type":"step","from":"0","to":"0.079","enclosure":[{"low":0.9166674479166552,"high":1.0114358854166776},{"low":0.09075708072916248,"high":0.35398835260417044},{"low":-2.001748851562522,"high":-1.886324648437478}],"end":{"center":[0.9444919290427412,0.11320420447726004,-1.9010608923876051],"linear":[[0.004928761343186387,-0.001266940336338695,0.000029240890988680118],[-0.0007573267301920871,0.008455897112566429,0.00019453421368987022],[0.000059430354567860036,0.0006332163223576395,0.0025077366153303388]],"frame":[[0.988329950476418,0.15041959773645594,-0.024038585817053905],[-0.1518614186462767,0.9853006592605071,-0.0782350329938588],[0.011917152261398892,0.08097256002876949,0.9966450852757797]],"errors":[0.000006325154382187305,0.000008001127776713269,0.000009583857422940997]}}
{"type":"step","from":"0.079","to":"0.125","enclosure":[{"low":0.9123499276736431,"high":0.9513149357721665},{"low":-0.02770063833364658,"high":0.12493420554010455},{"low":-1.9051744250938472,"high":-1.8455847107377554}],"end":{"center":[0.9258577810502449,-0.013265981634557514,-1.8529181185040189],"linear":[[0.00493682651592927,-0.0019773481159010165,0.000012960543740622185],[-0.0011788421778405746,0.008632752136787897,0.0003081372876418242],[0.000029090373225902675,0.000996762176825193,0.0025185833348787883]],"frame":[[-0.01684287662665892,0.06666183307037032,-0.997633458499983],[-0.030929855372182714,0.997262743614266,0.06715924542162799],[0.9993796383525106,0.031987813470830906,-0.014734932499347327]],"errors":[0.000016649688357408613,0.000013818345738011993,0.000010075285601344416]}}
{"type":"verdict","verdict":"proved"}
