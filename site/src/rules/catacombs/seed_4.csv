R0,6,2
R1,2.79,2.24,R0
R2,3.18,2.66,R0
R3,2.80,2.26,R0;R1
R4,3.18,2.68,R0
R5,3.14,2.71,R1;R3
R6,3.06,2.60,R5
R7,2.98,2.25,R5
R8,3.03,2.38,R2
R9,3.23,2.71,R5
R10,3.06,2.46,R7
R11,2.73,2.23,R6;R9
R12,3.02,2.48,R10
R13,2.82,2.45,R7
R14,2.91,2.65,R10;R12
R15,3.24,2.26,R11
R16,3.07,2.34,R11;R14
R17,2.98,2.23,R15
R18,3.27,2.64,R12
R19,2.87,2.78,R18
R20,3.27,2.57,R17
R21,2.81,2.47,R19
R22,2.90,2.21,R16;R19
R23,2.92,2.37,R18;R21
R24,2.82,2.24,R18;R21
R25,2.79,2.22,R20;R23
R26,3.30,2.27,R24
R27,2.95,2.79,R22
R28,2.95,2.22,R26
R29,3.23,2.70,R27
R30,2.85,2.35,R29
R31,2.79,2.23,R25;R29
R32,3.29,2.44,R28
R33,3.17,2.65,R29
R34,2.83,2.72,R33
R35,2.90,2.59,R29
R36,3.19,2.52,R32
R37,2.86,2.75,R32
R38,3.28,2.78,R37
R39,3.24,2.28,R38
R40,2.74,2.30,R35
R41,3.15,2.76,R37
R42,2.71,2.73,R36;R41
R43,3.23,2.53,R38
R44,3.10,2.40,R42
R45,2.98,2.52,R40
R46,2.99,2.72,R42;R45
R47,2.92,2.66,R46
R48,3.20,2.70,R47
R49,3.17,2.39,R45;R46
R50,2.76,2.27,R44;R47
R51,3.01,2.46,R45
R52,2.74,2.73,R47
R53,2.95,2.68,R47;R51
R54,2.79,2.50,R48;R52
R55,3.24,2.63,R51
R56,2.99,2.63,R52;R54
R57,2.85,2.71,R56
R58,3.29,2.58,R53
R59,2.89,2.75,R55
R60,2.88,2.72,R54
R61,2.97,2.28,R57
R62,3.10,2.28,R59
R63,2.81,2.74,R58;R62
R64,2.91,2.57,R60
R65,2.81,2.59,R59;R62
R66,2.71,2.21,R64
R67,3.18,2.68,R62
R68,3.05,2.50,R67
R69,3.16,2.78,R63
R70,3.15,2.57,R65;R66
R71,3.26,2.44,R69
R72,3.12,2.39,R66
R73,3.30,2.74,R69;R71
R74,3.19,2.37,R71
R75,2.81,2.52,R74
R76,2.92,2.77,R72
R77,2.74,2.78,R76
R78,3.06,2.39,R72
R79,3.26,2.74,R77
R80,2.84,2.38,R79
R81,3.17,2.61,R80
R82,2.86,2.51,R76
R83,2.89,2.27,R82
R84,3.23,2.62,R78;R82
R85,3.27,2.73,R81
R86,3.12,2.63,R82
R87,2.79,2.71,R83
R88,2.80,2.72,R87
R89,3.22,2.40,R84;R86
R90,2.72,2.73,R87
R91,2.79,2.71,R85;R90
R92,3.03,2.49,R90
R93,3.20,2.80,R91
R94,3.26,2.43,R88
R95,3.05,2.26,R89
R96,2.88,2.59,R90
R97,2.72,2.58,R93
R98,2.88,2.74,R92;R94
R99,3.20,2.73,R96
R100,3.10,2.62,R94
R101,3.29,2.41,R97
R102,3.03,2.56,R97;R99
R103,3.17,2.75,R101;R102
R104,3.29,2.70,R103
R105,3.21,2.57,R104
R106,3.14,2.22,R105
R107,2.92,2.73,R106
R108,2.88,2.43,R103
R109,2.95,2.78,R108
R110,2.88,2.61,R104
R111,2.96,2.30,R106
R112,2.87,2.65,R106
R113,3.21,2.39,R109
R114,3.01,2.22,R112
R115,2.78,2.65,R109;R113
R116,2.76,2.33,R110;R115
R117,3.23,2.50,R112
R118,3.29,2.30,R115
R119,3.28,2.38,R113;R118
R120,3.24,2.25,R116
R121,3.13,2.22,R119
R122,2.82,2.22,R120
R123,3.29,2.56,R121
R124,2.80,2.33,R118
R125,3.11,2.79,R119
R126,3.10,2.71,R120;R121
R127,2.99,2.53,R125;R126
R128,3.15,2.70,R125
R129,2.79,2.33,R128
R130,3.07,2.41,R126;R128
R131,3.27,2.31,R126
R132,2.83,2.22,R126
R133,3.26,2.50,R128
R134,2.94,2.28,R129;R132
R135,2.91,2.47,R132
R136,3.14,2.45,R131;R135
R137,3.24,2.49,R133;R135
R138,2.81,2.57,R134
R139,3.13,2.21,R135
R140,2.78,2.23,R135
R141,2.89,2.58,R138;R139
R142,3.03,2.78,R137;R139
R143,2.90,2.52,R141
R144,3.22,2.32,R141
R145,3.23,2.56,R144
R146,3.13,2.56,R145
R147,2.75,2.77,R141;R142
R148,3.03,2.36,R144
R149,2.83,2.48,R143;R146
