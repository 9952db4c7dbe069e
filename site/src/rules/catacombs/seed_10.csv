R0,6,2
R1,3.05,2.32,R0
R2,3.09,2.30,R0
R3,2.85,2.77,R1
R4,3.22,2.56,R3
R5,3.10,2.47,R3
R6,2.78,2.66,R2
R7,3.07,2.23,R1
R8,2.88,2.42,R2;R7
R9,3.03,2.46,R7
R10,2.79,2.33,R4;R6
R11,3.00,2.69,R10
R12,3.21,2.29,R8
R13,3.06,2.27,R10
R14,2.80,2.68,R13
R15,2.95,2.35,R12
R16,2.77,2.47,R12;R14
R17,3.17,2.49,R12;R13
R18,2.70,2.63,R15
R19,2.75,2.47,R17
R20,3.22,2.60,R17
R21,3.01,2.56,R15;R17
R22,2.94,2.45,R19
R23,2.99,2.30,R19
R24,2.95,2.22,R18
R25,2.76,2.27,R21;R24
R26,2.99,2.48,R20
R27,2.97,2.64,R23
R28,2.95,2.59,R23
R29,2.84,2.57,R28
R30,3.05,2.70,R26
R31,3.28,2.46,R26
R32,3.23,2.23,R27
R33,3.28,2.79,R28
R34,3.06,2.75,R29;R33
R35,2.82,2.32,R32;R34
R36,2.98,2.65,R30
R37,2.95,2.60,R33
R38,2.92,2.58,R36
R39,3.07,2.72,R37
R40,2.74,2.45,R36
R41,2.97,2.66,R39;R40
R42,3.12,2.50,R40
R43,2.96,2.40,R41
R44,2.97,2.49,R41
R45,3.13,2.68,R40
R46,3.28,2.80,R41
R47,3.21,2.70,R46
R48,3.14,2.57,R46
R49,2.76,2.67,R47
R50,3.15,2.77,R48
R51,3.28,2.72,R47;R48
R52,3.04,2.51,R46;R50
R53,3.27,2.40,R48
R54,3.04,2.72,R49;R53
R55,2.80,2.29,R51
R56,3.30,2.22,R50
R57,2.91,2.44,R53
R58,2.79,2.72,R55
R59,3.13,2.79,R55
R60,2.91,2.54,R55
R61,2.96,2.29,R59
R62,3.08,2.54,R60
R63,2.92,2.43,R58
R64,3.27,2.23,R62;R63
R65,2.81,2.77,R61;R62
R66,2.91,2.32,R62;R63
R67,2.98,2.67,R62;R64
R68,3.23,2.55,R66
R69,3.23,2.44,R65
R70,2.76,2.63,R64;R69
R71,3.09,2.73,R69
R72,3.07,2.56,R66
R73,2.79,2.61,R72
R74,3.08,2.48,R73
R75,2.83,2.41,R72
R76,3.22,2.52,R74
R77,3.20,2.40,R72;R76
R78,2.92,2.58,R73
R79,2.82,2.37,R77
R80,2.85,2.57,R78
R81,3.03,2.22,R78
R82,3.16,2.79,R81
R83,2.96,2.60,R80;R82
R84,3.03,2.23,R78
R85,2.90,2.22,R82
R86,3.13,2.42,R83
R87,2.98,2.29,R85
R88,2.76,2.27,R84;R87
R89,3.19,2.55,R84
R90,2.96,2.51,R85
R91,3.07,2.59,R87
R92,2.88,2.61,R90
R93,2.92,2.60,R87
R94,2.81,2.58,R88;R92
R95,3.24,2.70,R91;R92
R96,3.10,2.29,R93
R97,2.98,2.36,R94
R98,3.04,2.77,R94
R99,3.08,2.39,R98
R100,2.97,2.60,R99
R101,2.93,2.67,R97
R102,3.13,2.28,R96
R103,2.96,2.60,R97
R104,3.13,2.25,R98
R105,2.89,2.65,R102
R106,3.12,2.32,R103
R107,2.79,2.43,R105
R108,3.11,2.69,R104
R109,3.29,2.52,R103
R110,3.05,2.28,R104
R111,3.21,2.33,R108
R112,2.93,2.32,R110
R113,2.79,2.49,R109
R114,3.10,2.50,R113
R115,2.73,2.63,R109
R116,2.77,2.70,R110
R117,2.98,2.73,R116
R118,2.70,2.70,R115;R117
R119,3.24,2.25,R115
R120,3.21,2.69,R115
R121,3.30,2.58,R120
R122,2.88,2.59,R117
R123,3.00,2.48,R121
R124,3.25,2.56,R119
R125,3.19,2.38,R121
R126,3.17,2.22,R123;R125
R127,2.72,2.30,R122
R128,3.16,2.22,R126
R129,2.85,2.21,R128
R130,2.91,2.45,R127
R131,2.79,2.23,R129
R132,2.84,2.51,R128
R133,3.16,2.41,R130
R134,3.12,2.56,R129
R135,3.13,2.42,R132;R134
R136,2.74,2.55,R133
R137,2.82,2.79,R135
R138,2.73,2.64,R133
R139,2.93,2.67,R136
R140,2.99,2.73,R134
R141,2.99,2.79,R135
R142,3.30,2.62,R138
R143,2.94,2.62,R139;R141
R144,2.95,2.34,R141;R142
R145,2.99,2.63,R139
R146,3.18,2.59,R141
R147,3.01,2.68,R142
R148,3.02,2.56,R143;R144
R149,3.11,2.74,R144
