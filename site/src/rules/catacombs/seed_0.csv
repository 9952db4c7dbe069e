R0,6,2
R1,2.95,2.36,R0
R2,3.17,2.38,R0
R3,3.24,2.50,R0
R4,2.85,2.75,R0
R5,3.24,2.39,R0
R6,3.11,2.48,R0
R7,3.25,2.78,R3;R4
R8,2.86,2.68,R2
R9,3.13,2.44,R8
R10,2.70,2.50,R5
R11,2.90,2.72,R9
R12,3.28,2.68,R8;R10
R13,2.89,2.50,R12
R14,3.03,2.62,R13
R15,3.02,2.78,R10
R16,2.97,2.56,R12
R17,2.87,2.31,R13
R18,2.99,2.25,R14
R19,3.25,2.71,R13
R20,3.02,2.43,R14
R21,3.19,2.71,R19
R22,3.27,2.55,R18
R23,3.30,2.75,R19
R24,3.07,2.49,R23
R25,2.85,2.64,R19
R26,2.90,2.69,R21;R24
R27,2.73,2.54,R22;R26
R28,3.11,2.22,R24
R29,3.05,2.43,R25
R30,2.72,2.21,R24
R31,2.77,2.33,R29
R32,2.71,2.46,R26
R33,3.09,2.41,R31
R34,2.76,2.79,R30;R33
R35,3.20,2.75,R30;R32
R36,2.73,2.61,R30;R31
R37,2.85,2.56,R34
R38,2.98,2.45,R36
R39,2.89,2.41,R35
R40,3.04,2.21,R38
R41,2.73,2.37,R38
R42,2.87,2.42,R36;R39
R43,3.07,2.63,R39
R44,3.09,2.20,R41
R45,3.08,2.43,R42;R43
R46,2.95,2.44,R42
R47,3.10,2.23,R44
R48,2.79,2.52,R46
R49,3.15,2.73,R45
R50,2.98,2.69,R48
R51,2.81,2.80,R46
R52,3.14,2.79,R51
R53,2.89,2.33,R48
R54,3.19,2.52,R53
R55,3.22,2.37,R51;R54
R56,3.21,2.44,R55
R57,3.18,2.72,R54;R55
R58,2.91,2.72,R54
R59,3.11,2.54,R58
R60,3.25,2.23,R54
R61,3.09,2.63,R56
R62,2.92,2.52,R58
R63,2.79,2.40,R59;R62
R64,2.90,2.57,R59
R65,2.87,2.44,R59;R64
R66,2.99,2.34,R64
R67,2.74,2.44,R63;R65
R68,2.76,2.75,R65
R69,3.29,2.41,R63
R70,2.96,2.38,R65
R71,3.25,2.58,R65
R72,3.08,2.24,R66
R73,2.70,2.44,R68;R72
R74,2.99,2.55,R71
R75,2.92,2.79,R72
R76,2.92,2.24,R71;R73
R77,3.24,2.47,R72
R78,2.94,2.32,R77
R79,2.79,2.32,R73;R77
R80,2.79,2.79,R76
R81,2.94,2.61,R80
R82,3.25,2.39,R79
R83,3.10,2.32,R80
R84,2.90,2.78,R82
R85,2.72,2.29,R80
R86,3.05,2.63,R80;R81
R87,2.75,2.72,R86
R88,2.71,2.71,R86;R87
R89,2.79,2.59,R88
R90,3.24,2.50,R86
R91,3.18,2.65,R86
R92,3.24,2.32,R87
R93,3.20,2.49,R89
R94,3.05,2.71,R91
R95,2.70,2.31,R91
R96,2.74,2.72,R94
R97,2.94,2.69,R95
R98,2.87,2.70,R94;R97
R99,3.00,2.72,R96;R98
R100,2.79,2.79,R95
R101,2.93,2.23,R97
R102,2.72,2.57,R101
R103,3.03,2.41,R102
R104,2.99,2.73,R99
R105,3.08,2.40,R102
R106,3.17,2.28,R101;R102
R107,3.25,2.72,R102
R108,3.01,2.67,R103
R109,3.15,2.47,R104;R106
R110,2.73,2.76,R109
R111,3.27,2.60,R105
R112,2.76,2.69,R110
R113,3.12,2.45,R108
R114,2.96,2.54,R113
R115,2.95,2.26,R109
R116,2.72,2.47,R111
R117,3.25,2.78,R116
R118,2.74,2.42,R117
R119,3.28,2.69,R116;R118
R120,2.82,2.60,R114;R118
R121,2.70,2.42,R120
R122,2.81,2.27,R116;R118
R123,2.78,2.78,R117
R124,2.88,2.76,R121
R125,2.81,2.80,R121
R126,3.24,2.77,R122;R125
R127,2.85,2.65,R125
R128,2.78,2.21,R125;R127
R129,3.03,2.64,R126;R128
R130,2.75,2.47,R126;R127
R131,2.73,2.45,R125
R132,2.89,2.32,R127
R133,3.18,2.37,R127;R130
R134,3.18,2.47,R129
R135,2.96,2.35,R130
R136,2.79,2.48,R130
R137,2.82,2.20,R134
R138,2.70,2.38,R134
R139,3.03,2.29,R135
R140,3.11,2.66,R137
R141,3.29,2.27,R136;R139
R142,2.85,2.52,R141
R143,2.76,2.35,R140
R144,3.06,2.22,R138;R139
R145,2.90,2.52,R143
R146,2.95,2.37,R140;R145
R147,3.08,2.52,R143
R148,2.94,2.67,R144
R149,2.92,2.58,R147
