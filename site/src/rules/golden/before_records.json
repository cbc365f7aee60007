[["glacier",{"entries":[
  {"number":1,"plan":{"angle":0,"order":["bruno","ingrid","kofi","pip"],"marks":[22,26,30,34]},"crew":{"places":[{"taken":{"athlete":"bruno","gap":10,"speed":400}},{"taken":{"athlete":"ingrid","gap":56,"speed":418}},{"taken":{"athlete":"kofi","gap":28,"speed":426}},{"taken":{"athlete":"pip","gap":18,"speed":432}}],"tiredness":{"bruno":0,"ingrid":0,"kofi":0,"pip":0}},"sheet":{"splits":[6.75,10.01,7.08,6.14],"total":29.98}},
  {"number":2,"plan":{"angle":45,"order":["bruno","ingrid","kofi","pip"],"marks":[22,26,30,34]},"crew":{"places":[{"taken":{"athlete":"bruno","gap":6,"speed":393}},{"taken":{"athlete":"ingrid","gap":43,"speed":408}},{"taken":{"athlete":"kofi","gap":12,"speed":416}},{"taken":{"athlete":"pip","gap":4,"speed":423}}],"tiredness":{"bruno":0,"ingrid":0,"kofi":0,"pip":0}},"sheet":{"splits":[6.84,10.00,7.01,6.11],"total":29.96}},
  {"number":3,"plan":{"angle":25,"order":["pip","bruno","ingrid","kofi"],"marks":[21,23,29,32]},"crew":{"places":[{"taken":{"athlete":"pip","gap":0,"speed":390}},{"taken":{"athlete":"bruno","gap":14,"speed":400}},{"taken":{"athlete":"ingrid","gap":81,"speed":417}},{"taken":{"athlete":"kofi","gap":24,"speed":421}}],"tiredness":{"bruno":0,"ingrid":0,"kofi":0,"pip":0}},"sheet":{"splits":[6.81,9.93,7.24,6.45],"total":30.43}}
],"runs_made":3}]]
