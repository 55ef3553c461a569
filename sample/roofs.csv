name,from_m,to_m,elevation_m
Illampu 131,30.0,43.2,3617.27
Illampu 147,46.2,63.7,3618.05
Illampu 173,72.7,82.9,3618.64
Illampu 192,91.9,103.7,3619.64
Illampu 207,106.7,121.1,3622.95
Illampu 222,121.1,137.3,3625.64
Illampu 247,146.3,156.9,3631.23
Illampu 297,196.2,212.8,3634.07
Illampu 313,212.8,222.4,3643.65
Illampu 323,222.4,235.2,3639.72
Tumusla 105,244.2,254.7,3642.64
Colegio Ayacucho,264.0,291.0,3662.89
Tumusla 163,302.7,320.0,3659.12
Tumusla 180,320.0,336.1,3659.74
Tumusla 240,379.3,393.9,3671.75
Tumusla 257,396.9,413.5,3675.55
Tumusla 275,414.5,427.4,3683.98
Tumusla 288,427.4,445.5,3681.81
Tumusla 306,445.5,462.0,3689.76
Tumusla 325,465.0,485.3,3694.31
Los Andes 109,488.3,501.1,3689.96
Los Andes 122,501.1,516.7,3695.26
Los Andes 167,546.2,565.1,3696.65
Los Andes 187,566.1,579.6,3693.55
Los Andes 209,588.6,604.0,3699.55
Los Andes 228,607.0,616.9,3689.08
Power line,612.0,612.0,3704.69
Los Andes 238,617.9,633.1,3694.40
Los Andes 254,633.1,642.9,3694.24
Entre Ríos 220,839.4,859.6,3673.76
Entre Ríos 243,862.6,884.4,3683.90
Entre Ríos 268,887.4,908.9,3688.86
Entre Ríos 289,908.9,920.2,3693.45
Entre Ríos 301,920.2,929.3,3702.81
Entre Ríos 319,938.3,949.7,3702.47
Entre Ríos 330,949.7,960.6,3708.72
Kollasuyo 102,961.6,978.5,3712.14
Kollasuyo 119,978.5,996.5,3719.90
Kollasuyo 164,1023.0,1038.0,3736.28
Kollasuyo 187,1047.0,1061.1,3738.16
Kollasuyo 205,1064.1,1074.4,3745.62
Radio mast,1097.4,1097.7,3772.63
Kollasuyo 265,1124.1,1140.9,3762.13
Kollasuyo 281,1140.9,1157.3,3772.87
Kollasuyo 298,1157.3,1178.6,3777.32
Chorolque 106,1205.5,1222.8,3786.98
Chorolque 132,1231.8,1245.5,3788.82
Chorolque 146,1245.5,1265.5,3798.07
Chorolque 169,1268.5,1283.8,3799.49
Chorolque 184,1283.8,1294.2,3804.29
Chorolque 196,1295.2,1310.4,3811.94
Chorolque 211,1310.4,1326.1,3815.78
Chorolque 236,1335.1,1348.8,3827.51
Chorolque 258,1357.8,1378.7,3843.57
Chorolque 301,1400.6,1418.6,3850.11
Chorolque 328,1427.6,1441.4,3861.63
Panorámica 121,1700.3,1712.3,4003.37
Panorámica 134,1713.3,1724.9,4011.71
Panorámica 154,1733.9,1753.8,4017.13
Panorámica 215,1794.1,1814.9,4017.37
Panorámica 238,1817.9,1838.5,4019.32
Panorámica 260,1839.5,1849.6,4020.01
Panorámica 273,1852.6,1866.8,4019.55
