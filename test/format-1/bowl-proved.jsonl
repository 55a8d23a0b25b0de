{"type":"header","format":1,"variables":["x","y"],"order":5}
{"type":"split","axis":0,"at":"0"}
{"type":"piece","box":[{"low":"-1","high":"0"},{"low":"0","high":"0"}],"center":[-0.5000000000000001,0],"radius":[0.5000000000000002,2.0000000000000003e-120]}
{"type":"step","from":"0","to":"0.125","enclosure":[{"low":-1.0156250000000115,"high":0.01562500000001059},{"low":-0.001953125000001258,"high":0.12695312500000178}],"end":{"center":[-0.5000000000000001,0.031250000000000014],"linear":[[0.5000000000000002,0],[-0.06250000000000022,2.0000000000000006e-120]],"frame":[[0.9922778767136675,0.12403473458920883],[-0.12403473458920883,0.9922778767136675]],"errors":[0.007752170911826305,0.06201736729460494]}}
{"type":"piece","box":[{"low":"0","high":"1"},{"low":"0","high":"0"}],"center":[0.5000000000000001,0],"radius":[0.5000000000000002,2.0000000000000003e-120]}
{"type":"step","from":"0","to":"0.125","enclosure":[{"low":-0.01562500000001059,"high":1.0156250000000115},{"low":-0.001953125000001258,"high":0.12695312500000178}],"end":{"center":[0.5000000000000001,0.031250000000000014],"linear":[[0.5000000000000002,0],[0.06250000000000022,2.0000000000000006e-120]],"frame":[[0.9922778767136675,-0.12403473458920883],[0.12403473458920883,0.9922778767136675]],"errors":[0.007752170911826305,0.06201736729460494]}}
{"type":"verdict","verdict":"proved"}
