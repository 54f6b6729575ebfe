# A seed, how many pours whole_games.py meets in its bowl, and their checksum.
0 8 f6b904f8
1 6 8ad61719
2 10 9f4be29b
3 11 e60c69c8
4 13 4728db69
5 7 1dc7407b
6 9 29857186
7 9 9ba367f2
8 9 9ed64a8e
9 10 b6cfbc8a
10 11 d327f89b
11 8 be07dc6a
12 8 594a9952
13 6 d70115c4
14 13 2a6319b9
15 10 b6ecf55c
16 6 cd82dc4d
17 8 72124bac
18 8 3cbad90f
19 8 45eeed19
20 7 01fddc04
21 10 1ebf9d27
22 11 ceb0e49f
23 13 a0346877
24 9 84559196
25 8 567aacf9
26 10 5f3037bd
27 11 0d87810b
28 7 cb3566b8
29 9 40226d63
30 9 51740286
31 7 7d787e92
32 13 4bb5a436
33 10 3be5f302
34 8 e488a2b5
35 8 726e92b3
36 11 bb486a7e
37 8 545b6a29
38 7 da19f0fa
39 5 b912010e
40 12 7c9bdd3e
41 11 9801c51a
42 7 a406f418
43 5 db199b08
44 8 acd3e478
45 10 c4d78e03
46 11 c8651544
47 10 e7c5e9de
48 7 97ba67de
49 13 a652ee50
50 7 0e6b364d
51 10 5353a3c2
52 11 02dd52b1
53 7 71ec890c
54 4 cdd855f1
55 13 c96d9bb3
56 16 e3459a98
57 6 c9568176
58 10 9b3ef049
59 7 8ca63df8
60 8 084f402a
61 12 b005403a
62 4 bb380b05
63 8 7969e314
64 6 e4d69142
65 8 d0677710
66 8 dbe7124f
67 10 20ddb108
68 7 cfdd1cf1
69 12 a92b8ba6
70 9 27d800d9
71 9 799b6e2e
72 13 34cd37ab
73 17 1e61f77e
74 5 ca80f139
75 6 1b7e862a
76 8 c1798ab1
77 12 ca37131e
78 11 e41fa445
79 6 32ce5c85
80 9 1c254ce6
81 10 294b592e
82 9 ced188bd
83 12 964a94ee
84 10 60b4b8a3
85 8 29759ff0
86 6 447338ee
87 10 9e4d9f90
88 7 90477231
89 10 b86f83d1
90 13 ef750414
91 10 a9f4f3e8
92 12 26a702d0
93 7 2c4fbaee
94 10 d4ce039f
95 10 3264f935
96 11 53d7000c
97 7 cb74c4d2
98 10 4edc2c74
99 13 b30872b7
100 7 7f0a8eea
101 9 594fa765
102 7 aee4d558
103 9 9164bd11
104 8 4ccf0882
105 10 304efb51
106 7 9fbce829
107 10 c1a99f0b
108 11 69903b54
109 9 ac0d450d
110 9 05b28695
111 9 fd059780
112 7 c8afbab0
113 10 5f527a99
114 9 aa227c7c
115 5 6cdae2b0
116 9 32282db2
117 9 a86d6ebb
118 7 3770ed73
119 8 db1411fd
99999 13 cf6cdc89
4294967296 7 d4c0587e
9223372036854775808 8 0370628d
18446744073709551615 13 d110f450
