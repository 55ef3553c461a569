distance_m,elevation_m
-20,3610.67
-10,3611.19
0,3612.43
10,3613.70
20,3614.33
30,3614.27
40,3614.09
50,3614.30
60,3614.74
70,3615.46
80,3615.65
90,3615.65
100,3616.20
110,3617.67
120,3619.71
130,3621.60
140,3622.98
150,3624.19
160,3625.79
170,3627.84
180,3629.76
190,3630.86
200,3631.08
210,3631.03
220,3631.36
230,3632.81
240,3634.53
250,3636.01
260,3637.39
270,3639.32
280,3642.15
290,3645.55
300,3648.71
310,3651.15
320,3653.13
330,3655.24
340,3657.75
350,3660.22
360,3662.02
370,3663.03
380,3663.83
390,3665.09
400,3666.89
410,3668.86
420,3670.74
430,3672.43
440,3674.42
450,3677.10
460,3680.17
470,3682.88
480,3684.68
490,3685.77
500,3686.82
510,3688.24
520,3689.70
530,3689.29
540,3688.33
550,3687.28
560,3686.82
570,3687.10
580,3687.56
590,3687.49
600,3686.74
610,3685.83
620,3685.34
630,3685.27
640,3685.04
650,3683.18
660,3680.54
670,3677.91
680,3675.89
690,3674.35
720,
760,3663.68
770,3663.52
780,3663.16
790,3663.28
800,3664.01
810,3664.85
820,3665.24
830,3665.24
840,3665.45
850,3666.38
860,3667.82
870,3670.87
880,3673.71
890,3676.42
900,3679.52
910,3683.31
920,3687.38
930,3691.03
940,3693.95
950,3696.55
960,3699.53
970,3703.06
980,3706.64
990,3709.52
1000,3711.51
1010,3713.66
1020,3716.86
1030,3720.92
1040,3725.10
1050,3728.73
1060,3731.84
1070,3735.04
1080,3738.80
1090,3742.90
1100,3746.70
1110,3749.80
1120,3752.50
1130,3755.43
1140,3758.81
1150,3762.10
1160,3764.48
1170,3766.54
1180,3768.63
1190,3771.29
1200,3774.53
1210,3777.77
1220,3780.38
1230,3782.39
1240,3784.44
1250,3787.11
1260,3790.31
1270,3793.37
1280,3795.75
1290,3797.57
1300,3799.37
1310,3802.78
1320,3807.09
1330,3811.43
1340,3815.29
1350,3818.96
1360,3823.00
1370,3827.57
1380,3832.15
1390,3836.04
1400,3839.08
1410,3841.73
1420,3844.51
1430,3849.21
1440,3854.83
1450,3860.58
1460,3866.34
1470,3872.53
1480,3879.45
1490,3886.74
1540,3915.32
1550,3920.45
1560,3924.53
1570,3928.09
1580,3932.53
1590,3938.27
1600,3945.16
1610,3952.38
1620,3959.09
1630,3965.02
1640,3970.61
1650,3976.26
1660,3981.79
1670,3986.44
1680,3989.63
1690,3990.78
1700,3992.98
1710,3996.45
1720,4000.66
1730,4004.67
1740,4007.85
1750,4010.30
1760,4012.40
1770,4013.27
1780,4014.18
1790,4014.48
1800,4014.07
1810,4013.57
1820,4013.68
1830,4014.48
1840,4015.45
1850,4016.03
1860,4016.27
1870,4016.78
1880,4017.95
1890,4019.53
1900,4020.74
1910,4021.08
1920,4020.78
