R0,6,2
R1,3.13,2.24,R0
R2,3.06,2.30,R0
R3,2.90,2.64,R1
R4,3.05,2.33,R0
R5,2.78,2.52,R1
R6,3.11,2.78,R2;R3
R7,2.99,2.35,R6
R8,2.75,2.66,R2
R9,2.95,2.37,R6;R7
R10,2.80,2.42,R5;R7
R11,3.14,2.22,R6;R9
R12,3.26,2.68,R9
R13,3.15,2.52,R12
R14,2.91,2.74,R10
R15,2.79,2.47,R13
R16,3.05,2.53,R15
R17,2.78,2.51,R16
R18,3.15,2.36,R14
R19,2.72,2.25,R14;R15
R20,2.82,2.36,R16
R21,2.88,2.34,R20
R22,2.75,2.62,R16;R18
R23,3.09,2.66,R21
R24,2.96,2.31,R20;R21
R25,3.05,2.39,R20
R26,3.17,2.35,R21;R24
R27,2.81,2.56,R26
R28,2.73,2.50,R25
R29,3.08,2.33,R27
R30,3.22,2.53,R29
R31,3.17,2.60,R28
R32,2.90,2.42,R26;R28
R33,2.95,2.47,R28;R30
R34,2.84,2.55,R30
R35,3.21,2.70,R32
R36,2.85,2.34,R30
R37,2.75,2.41,R36
R38,3.23,2.54,R34
R39,2.70,2.50,R38
R40,2.79,2.23,R34;R35
R41,3.14,2.24,R35
R42,3.23,2.59,R37
R43,2.95,2.31,R37
R44,3.20,2.45,R39;R41
R45,3.21,2.23,R43;R44
R46,3.02,2.63,R40
R47,2.79,2.37,R42;R44
R48,3.05,2.57,R43
R49,3.27,2.65,R47
R50,2.75,2.66,R44;R45
R51,3.07,2.27,R48
R52,2.87,2.35,R50
R53,3.30,2.80,R48
R54,2.93,2.77,R48;R52
R55,3.28,2.38,R49;R53
R56,3.19,2.68,R55
R57,3.16,2.26,R52
R58,2.79,2.23,R55
R59,2.78,2.73,R56
R60,2.78,2.75,R56;R58
R61,3.03,2.71,R57;R60
R62,3.21,2.48,R56
R63,3.20,2.47,R61
R64,3.28,2.66,R63
R65,2.71,2.52,R61;R62
R66,3.11,2.21,R65
R67,3.29,2.39,R63
R68,3.21,2.61,R65
R69,2.84,2.45,R63
R70,3.13,2.35,R65
R71,3.27,2.51,R66
R72,2.90,2.67,R71
R73,3.23,2.28,R72
R74,2.92,2.22,R68;R69
R75,2.90,2.63,R73
R76,2.70,2.64,R73
R77,2.86,2.76,R72
R78,2.90,2.32,R75;R76
R79,3.30,2.79,R73
R80,3.22,2.58,R77
R81,2.78,2.32,R75
R82,2.77,2.38,R76;R81
R83,2.93,2.34,R81
R84,3.22,2.63,R80
R85,3.25,2.23,R82
R86,2.72,2.62,R80;R81
R87,2.91,2.68,R86
R88,2.81,2.65,R83
R89,3.22,2.71,R86
R90,2.94,2.51,R85
R91,2.81,2.60,R86
R92,2.92,2.33,R89
R93,3.10,2.43,R92
R94,3.10,2.46,R91;R93
R95,3.21,2.70,R94
R96,2.93,2.48,R91
R97,3.26,2.58,R92
R98,2.72,2.69,R93;R94
R99,2.88,2.29,R95;R97
R100,3.06,2.53,R96
R101,2.82,2.79,R97
R102,2.87,2.32,R98
R103,3.01,2.52,R102
R104,2.93,2.60,R98
R105,2.94,2.66,R102
R106,2.71,2.51,R100
R107,3.17,2.65,R101
R108,3.27,2.65,R105
R109,2.72,2.23,R103
R110,3.27,2.50,R104;R108
R111,2.73,2.28,R110
R112,3.15,2.56,R106
R113,3.09,2.45,R111
R114,3.30,2.44,R113
R115,2.88,2.22,R114
R116,2.94,2.33,R115
R117,2.81,2.78,R112;R115
R118,2.77,2.38,R113;R117
R119,2.71,2.75,R114
R120,2.89,2.78,R114
R121,3.14,2.64,R117;R119
R122,3.19,2.65,R119
R123,2.82,2.60,R117
R124,3.22,2.31,R118
R125,3.25,2.77,R124
R126,2.90,2.24,R123
R127,3.10,2.47,R124
R128,3.18,2.27,R125
R129,2.74,2.22,R125;R128
R130,2.86,2.49,R124
R131,3.17,2.70,R125;R130
R132,3.17,2.26,R127
R133,2.74,2.21,R132
R134,3.11,2.29,R128
R135,3.19,2.26,R130
R136,2.96,2.45,R132
R137,3.01,2.30,R131
R138,3.25,2.75,R133
R139,3.23,2.43,R134
R140,3.22,2.61,R134;R138
R141,2.77,2.57,R140
R142,3.08,2.58,R138
R143,2.91,2.72,R138
R144,3.18,2.71,R139
R145,2.95,2.35,R142
R146,3.14,2.80,R142
R147,2.89,2.68,R143
R148,2.76,2.21,R143
R149,3.14,2.68,R147
