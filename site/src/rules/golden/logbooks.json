[
["meadow",{"entries":[
  {"number":1,"plan":{"angle":5,"order":["bruno","ingrid","pip","kofi"],"marks":[22,24,31,33]},"crew":{"places":[{"taken":{"athlete":"bruno","gap":10,"speed":400}},{"taken":{"athlete":"ingrid","gap":33,"speed":409}},{"taken":{"athlete":"pip","gap":6,"speed":426}},{"taken":{"athlete":"kofi","gap":45,"speed":430}}]},"sheet":{"splits":[6.76,6.69,5.09,4.37],"total":22.91}},
  {"number":2,"plan":{"angle":0,"order":["bruno","ingrid","kofi","pip"],"marks":[20,36,38,40]},"crew":{"places":[{"taken":{"athlete":"bruno","gap":1,"speed":383}},{"missed":{"athlete":"ingrid","gap":194,"speed":441}},{"missed":{"athlete":"kofi","gap":80,"speed":443}},{"taken":{"athlete":"pip","gap":45,"speed":445}}]},"sheet":{"splits":[6.75,6.86,5.29,4.56],"total":23.46}}
],"runs_made":2}],
["gorge",{"entries":[
  {"number":1,"plan":{"angle":-24,"order":["ingrid","bruno","kofi","pip"],"marks":[19,25,34,45]},"crew":{"places":[{"taken":{"athlete":"ingrid","gap":1,"speed":375}},{"taken":{"athlete":"bruno","gap":22,"speed":404}},{"taken":{"athlete":"kofi","gap":33,"speed":427}},{"taken":{"athlete":"pip","gap":60,"speed":445}}]},"sheet":{"splits":[6.79,8.18,5.96,5.16],"total":26.09}},
  {"number":2,"plan":{"angle":50,"order":["bruno","ingrid","kofi","pip"],"marks":[10,12,54,56]},"crew":{"places":[{"taken":{"athlete":"bruno","gap":0,"speed":283}},{"taken":{"athlete":"ingrid","gap":0,"speed":294}},{"taken":{"athlete":"kofi","gap":9,"speed":414}},{"taken":{"athlete":"pip","gap":1,"speed":417}}]},"sheet":{"splits":[7.44,8.61,6.05,5.22],"total":27.32}}
],"runs_made":2}],
["glacier",{"entries":[
  {"number":1,"plan":{"angle":27,"order":["bruno","ingrid","kofi","pip"],"marks":[22,26,33,35]},"crew":{"places":[{"taken":{"athlete":"bruno","gap":8,"speed":398}},{"taken":{"athlete":"ingrid","gap":52,"speed":414}},{"taken":{"athlete":"kofi","gap":40,"speed":430}},{"taken":{"athlete":"pip","gap":17,"speed":433}}]},"sheet":{"splits":[6.77,9.92,7.03,6.13],"total":29.85}},
  {"number":2,"plan":{"angle":0,"order":["pip","ingrid","kofi","bruno"],"marks":[14,18,22,26]},"crew":{"places":[{"taken":{"athlete":"pip","gap":0,"speed":329}},{"taken":{"athlete":"ingrid","gap":0,"speed":353}},{"taken":{"athlete":"kofi","gap":0,"speed":368}},{"taken":{"athlete":"bruno","gap":1,"speed":378}}]},"sheet":{"splits":[7.08,10.27,7.38,6.58],"total":31.31}},
  {"number":3,"plan":{"angle":8,"order":["pip","kofi","ingrid","bruno"],"marks":[20,22,24,26]},"crew":{"places":[{"taken":{"athlete":"pip","gap":0,"speed":383}},{"taken":{"athlete":"kofi","gap":0,"speed":394}},{"taken":{"athlete":"ingrid","gap":27,"speed":401}},{"taken":{"athlete":"bruno","gap":34,"speed":405}}]},"sheet":{"splits":[6.85,10.00],"total":16.85}}
],"runs_made":3}]
]
