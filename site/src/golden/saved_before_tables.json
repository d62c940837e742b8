{"benches":[["factoring",{"original":{"group":["any_of",[{"group":["all_of",[{"compare":["stock","greater",0]},{"compare":["price","less",1500]}]]},{"group":["all_of",[{"compare":["rating","at_least",45]},{"compare":["stock","greater",0]}]]}]]},"earlier":[{"cause":"start","filter":{"group":["any_of",[{"group":["all_of",[{"compare":["stock","greater",0]},{"compare":["price","less",1500]}]]},{"group":["all_of",[{"compare":["rating","at_least",45]},{"compare":["stock","greater",0]}]]}]]}}],"latest":{"cause":{"law":"Factor out stock > 0"},"filter":{"group":["all_of",[{"compare":["stock","greater",0]},{"group":["any_of",[{"compare":["price","less",1500]},{"compare":["rating","at_least",45]}]]}]]}},"is_detached":false,"is_in_run":false}],["sandbox",{"original":{"group":["any_of",[{"group":["all_of",[{"compare":["stock","greater",0]},{"compare":["price","less",1500]}]]},{"group":["all_of",[{"compare":["rating","at_least",45]},{"compare":["stock","greater",0]}]]}]]},"earlier":[{"cause":"start","filter":{"group":["any_of",[{"group":["all_of",[{"compare":["stock","greater",0]},{"compare":["price","less",1500]}]]},{"group":["all_of",[{"compare":["rating","at_least",45]},{"compare":["stock","greater",0]}]]}]]}},{"cause":{"law":"Factor out stock > 0"},"filter":{"group":["all_of",[{"compare":["stock","greater",0]},{"group":["any_of",[{"compare":["price","less",1500]},{"compare":["rating","at_least",45]}]]}]]}}],"latest":{"cause":{"law":"Distribute over (price < 15 OR rating >= 4.5)"},"filter":{"group":["any_of",[{"group":["all_of",[{"compare":["stock","greater",0]},{"compare":["price","less",1500]}]]},{"group":["all_of",[{"compare":["stock","greater",0]},{"compare":["rating","at_least",45]}]]}]]}},"is_detached":false,"is_in_run":false}]],"solved":["factoring"]}