{"top":295,"plates":[{"name":"50 K plate","kelvin":45,"capacity":30,"other_load":9,"length":200},{"name":"4 K plate","kelvin":3.5,"capacity":0.7,"other_load":0.25,"length":290},{"name":"Still","kelvin":0.9,"capacity":0.007,"other_load":0.0012,"length":250},{"name":"Cold plate","kelvin":0.1,"capacity":0.00025,"other_load":0.00002,"length":170},{"name":"Mixing chamber","kelvin":0.02,"capacity":0.000019,"other_load":0.000003,"length":140}],"lines":[{"name":"Drive","count":24,"cables":[0,0,0,0,0],"attenuators":[{"decibels":20.0,"plate":1},{"decibels":10.0,"plate":3},{"decibels":10.0,"plate":3},{"decibels":20.0,"plate":4}],"signal":-5,"frequency":6},{"name":"Flux","count":16,"cables":[1,1,1,1,1],"attenuators":[{"decibels":20.0,"plate":1},{"decibels":10.0,"plate":2}],"signal":-7,"frequency":0.5},{"name":"Readout","count":4,"cables":[1,1,2,2,2],"attenuators":[],"frequency":6},{"name":"DC bias","count":4,"cables":[3,3,3,3,3],"attenuators":[],"frequency":0.001}],"cables":[{"name":"Steel coax, 2.19 mm","strands":1,"layers":[{"material":0,"diameter":0.51},{"material":4,"diameter":1.67},{"material":0,"diameter":2.19}]},{"name":"Cupronickel coax, 1.19 mm","strands":1,"layers":[{"material":1,"diameter":0.29},{"material":4,"diameter":0.94},{"material":1,"diameter":1.19}]},{"name":"NbTi coax, 2.19 mm","strands":1,"layers":[{"material":2,"diameter":0.51},{"material":4,"diameter":1.67},{"material":2,"diameter":2.19}]},{"name":"Bronze loom, 24 wires","strands":24,"layers":[{"material":3,"diameter":0.127}]}],"materials":[{"name":"Stainless steel","table":{"points":[{"kelvin":0.1,"conductivity":0.008},{"kelvin":1,"conductivity":0.06},{"kelvin":4,"conductivity":0.27},{"kelvin":10,"conductivity":0.9},{"kelvin":20,"conductivity":2.2},{"kelvin":40,"conductivity":4.7},{"kelvin":77,"conductivity":7.9},{"kelvin":150,"conductivity":11.2},{"kelvin":300,"conductivity":15.3}]}},{"name":"Cupronickel","table":{"points":[{"kelvin":0.05,"conductivity":0.0032},{"kelvin":1,"conductivity":0.09},{"kelvin":4,"conductivity":0.5},{"kelvin":10,"conductivity":2},{"kelvin":20,"conductivity":5},{"kelvin":40,"conductivity":11},{"kelvin":77,"conductivity":17},{"kelvin":150,"conductivity":21},{"kelvin":300,"conductivity":29}]}},{"name":"Niobium-titanium","table":{"points":[{"kelvin":0.05,"conductivity":0.00004},{"kelvin":1,"conductivity":0.015},{"kelvin":4,"conductivity":0.2},{"kelvin":10,"conductivity":0.7},{"kelvin":20,"conductivity":1.7},{"kelvin":40,"conductivity":3.3},{"kelvin":77,"conductivity":5},{"kelvin":150,"conductivity":7},{"kelvin":300,"conductivity":9.5}]}},{"name":"Phosphor bronze","table":{"points":[{"kelvin":0.1,"conductivity":0.02},{"kelvin":1,"conductivity":0.22},{"kelvin":4,"conductivity":1.6},{"kelvin":10,"conductivity":4.6},{"kelvin":20,"conductivity":10},{"kelvin":40,"conductivity":16},{"kelvin":77,"conductivity":25},{"kelvin":150,"conductivity":34},{"kelvin":300,"conductivity":48}]}},{"name":"PTFE","table":{"points":[{"kelvin":0.1,"conductivity":0.00003},{"kelvin":1,"conductivity":0.003},{"kelvin":4,"conductivity":0.046},{"kelvin":10,"conductivity":0.095},{"kelvin":20,"conductivity":0.14},{"kelvin":40,"conductivity":0.2},{"kelvin":77,"conductivity":0.23},{"kelvin":150,"conductivity":0.26},{"kelvin":300,"conductivity":0.27}]}}]}
