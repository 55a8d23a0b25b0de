{"type":"header","format":1,"variables":["x","y"],"order":5}
{"type":"split","axis":0,"at":"0"}
{"type":"counterexample","box":[{"low":"-1","high":"-1"},{"low":"0","high":"0"}],"center":[-1,0],"radius":[2.2204460492503136e-16,2.0000000000000003e-120]}
{"type":"step","from":"0","to":"0.125","enclosure":[{"low":-1.0000000000000109,"high":-0.9999999999999891},{"low":-0.0019531250000012555,"high":0.1269531250000016}],"end":{"center":[-1,0.125],"linear":[[2.2204460492503136e-16,0],[-5.551115123125784e-17,2.0000000000000006e-120]],"frame":[[0.9701425001453319,0.24253562503633297],[-0.24253562503633297,0.9701425001453319]],"errors":[2.692686352071922e-16,2.692686352071921e-16]}}
{"type":"verdict","verdict":"disproved"}
