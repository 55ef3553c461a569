name,tension_kn,rope_kg_per_m,cabin_kg,spacing_m,drop_m
Empty cabins,460,11,800,60,4.2
Full cabins,400,11,1600,60,4.3
Full and slack,320,11,1600,60,4.3
Bare and taut,500,11,0,60,4.2
