JB,NMELM STREET,DT01-08-2027
--A made-up lot survey: one loop of four stations, with side shots and a spur.
MO,AD0,UN2,SF1.00000000,EC0,EO0.0,AU0
SP,PN1,N 5000.0000,E 5000.0000,EL100.000,--BRASS CAP
OC,OP1
BK,OP1,BPMARK,BS180.0000,BC0.0000
LS,HI5.10,HR5.00
FD,OP1,FP2,AR260.5340,ZE89.3106,SD393.704,--HUB
FR,OP1,FP2,AR80.5334,ZE270.2900,SD393.708
SS,OP1,FP101,AR239.4703,ZE89.1748,SD40.737,--HYDRANT
OC,OP2
BK,OP2,BP1,BC0.0000
TR,OP2,FP3,AR104.2332,ZE89.1444,SD351.071,--HUB
SS,OP2,FP102,AR152.2434,ZE89.2922,SD65.081,--IRON PIN
OC,OP3
BK,OP3,BP2,BC0.0000
BD,OP3,FP2,AR0.0000,ZE90.4718,SD351.081
TR,OP3,FP4,AR90.1106,ZE90.2643,SD454.684,--NAIL
SS,OP3,FP103,AR220.4059,ZE89.1322,SD55.295,--IRON PIN, BENT
TR,OP3,FP5,AR214.5308,ZE89.1730,SD246.742,--SPUR
OC,OP5
BK,OP5,BP3,BC0.0000
SS,OP5,FP104,AR110.1952,ZE89.1415,SD37.574,--FENCE CORNER
OC,OP4
BK,OP4,BP3,BC0.0000
TR,OP4,FP1,AR80.3355,ZE90.3621,SD456.332
--The closing angle
OC,OP1
BK,OP1,BP4,BC0.0000
TR,OP1,FPMARK,AR183.5804
