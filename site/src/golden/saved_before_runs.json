{"benches":[["every_price",{"original":{"group":["all_of",[{"compare":["rating","at_least",40]},{"group":["any_of",[{"compare":["price","at_most",2000]},{"compare":["price","greater",2000]}]]}]]},"earlier":[{"cause":"start","filter":{"compare":["rating","at_least",40]}}],"latest":{"cause":"by_hand","filter":{"negation":{"compare":["rating","at_least",40]}}},"is_detached":true}],["de_morgan",{"original":{"negation":{"group":["any_of",[{"compare":["price","greater",5000]},{"group":["all_of",[{"compare":["rating","less",30]},{"negation":{"compare":["stock","equal",0]}}]]}]]}},"earlier":[{"cause":"start","filter":{"negation":{"group":["any_of",[{"compare":["price","greater",5000]},{"group":["all_of",[{"compare":["rating","less",30]},{"negation":{"compare":["stock","equal",0]}}]]}]]}}}],"latest":{"cause":{"law":"Push every NOT all the way in"},"filter":{"group":["all_of",[{"compare":["price","at_most",5000]},{"group":["any_of",[{"compare":["rating","at_least",30]},{"compare":["stock","equal",0]}]]}]]}},"is_detached":false}],["sandbox",{"original":{"negation":{"group":["all_of",[{"compare":["price","greater",2000]},{"group":["any_of",[{"compare":["rating","less",30]},{"compare":["stock","equal",0]}]]}]]}},"earlier":[{"cause":"start","filter":{"negation":{"group":["all_of",[{"compare":["price","greater",2000]},{"group":["any_of",[{"compare":["rating","less",30]},{"compare":["stock","equal",0]}]]}]]}}}],"latest":{"cause":"by_hand","filter":{"group":["all_of",[{"compare":["price","greater",2000]},{"group":["any_of",[{"compare":["rating","less",30]},{"compare":["stock","equal",0]}]]}]]}},"is_detached":true}]],"solved":["de_morgan"]}