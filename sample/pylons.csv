name,distance_m,rope_elevation_m
Mercado,0,3629.4
P1,170,3657.8
P2,350,3692.2
P3,530,3722.3
P4,820,3703.2
P5,1010,3751.7
P6,1190,3805.3
P7,1390,3880.0
P8,1690,4020.8
P9,1775,4037.8
Mirador,1900,4036.7
