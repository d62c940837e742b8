{"benches":[["sandbox",{"original":{"group":["any_of",[{"group":["all_of",[{"text_test":["price",true,"open"]},{"compare":["fourth","greater",1050]}]]},{"group":["all_of",[{"text_test":["price",true,"open"]},{"compare":["fourth","greater",2000]}]]}]]},"earlier":[{"cause":"start","filter":{"group":["any_of",[{"group":["all_of",[{"text_test":["price",true,"open"]},{"compare":["fourth","greater",1050]}]]},{"group":["all_of",[{"text_test":["price",true,"open"]},{"compare":["fourth","greater",2000]}]]}]]}},{"cause":{"law":"Factor out status = 'open'"},"filter":{"group":["all_of",[{"text_test":["price",true,"open"]},{"group":["any_of",[{"compare":["fourth","greater",1050]},{"compare":["fourth","greater",2000]}]]}]]}},{"cause":{"law":"Combine the tests of salary"},"filter":{"group":["all_of",[{"text_test":["price",true,"open"]},{"compare":["fourth","greater",1050]}]]}}],"latest":{"cause":{"law":"Typed SQL"},"filter":{"group":["all_of",[{"compare":["fourth","greater",1050]},{"text_test":["price",true,"open"]}]]}},"is_detached":true,"is_in_run":false,"own_table":{"definitions":[{"name":"status","kind":"text","is_required":false},{"name":"age","kind":"whole","is_required":true,"lowest":18,"highest":120},{"name":"weight","kind":"one_decimal","is_required":false},{"name":"salary","kind":"two_decimals","is_required":false}]}}]],"solved":[]}