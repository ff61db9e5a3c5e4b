0/-400 0/100 0/-400 [cccceeeee]
0/-16 0/-400 [cccccccleeee]
7036/-162 7036/-126 0/0 0/-144 [llllcccc]
0/72 3518/0 49252/36 0/-18 [eeeeeeecccc]
0/96 0/-396 [ccccc]
0/-396 30621/-192 0/-396 0/-396 [lcccc]
0/98 0/35 6912/98 [ccccecll]
0/-399 0/14 0/14 6912/14 [cccll]
0/-392 0/-14 0/-392 [cccccc]
0/-140 0/-392 [cccqq]
8694/-60 0/-60 [ccccccc]
4347/100 5796/100 0/60 [cccccqqqc]
0/-378 7676/54 0/54 [cccccc]
0/-378 30704/0 [lllcccccccc]
24542/-208 0/-26 0/-26 [ccccccccc]
3506/-26 0/78 0/52 0/78 [eccccc]
0/-396 0/90 [eccceee]
0/-396 0/-396 0/-342 0/-396 [lllllll]
0/-400 0/-400 [qqqqccccee]
0/-44 0/-400 0/-400 0/-400 [qqqecc]
0/52 0/-400 0/-400 [eeeccccc]
0/-40 0/-400 4775/-64 [ccccccccc]
7868/-128 0/-400 0/96 0/-400 [qllllll]
7868/-176 7868/-40 [qllllllcccc]
46470/-27 [lccccll]
49568/81 0/-378 0/-378 [ccccccc]
12190/87 0/-377 0/-377 [qqqqqq]
19504/-203 0/-377 0/-377 [cccccc]
0/-392 0/-392 0/-392 [ccc]
0/84 61404/-28 28896/84 [ccqecc]
0/-400 37433/-270 [qcccqqqc]
0/70 0/-400 0/-400 37433/-80 [eccceeeec]
0/-392 0/-56 0/84 0/-112 [cccccccccccc]
0/-392 0/84 0/-112 [cccccccccccc]
0/87 0/87 0/87 [cccccccqqq]
46116/-29 0/-377 0/87 [ccccccccc]
30150/-312 56950/-228 0/-396 [cccccllllcccc]
30150/-240 0/-396 [cccccllllcccc]
0/-400 0/-400 0/-400 0/-155 [ccccccc]
0/100 0/-400 0/-400 0/100 [qqeeeeeee]
0/-192 18190/16 0/-128 18190/-32 [cccccccccc]
0/-96 18190/96 0/-32 18190/64 [ccccccc]
24600/-147 67896/-84 [lccccc]
0/-399 67896/-84 [ccccccll]
0/78 0/18 [ccccccc]
0/-399 0/-54 0/-51 [ccccccc]
4288/98 38592/98 27872/98 0/-399 [ccccccccc]
0/-399 0/-399 [lllc]
0/-399 0/-76 [cccccc]
4284/-76 0/-399 0/-247 0/-399 [cccccccccccc]
26766/-243 0/-153 [ccccccceccc]
26766/-198 0/-396 0/9 0/-396 [ccccc]
36704/96 0/96 0/96 [cccccceee]
13024/-112 0/56 0/88 [cccccccccc]
0/-392 0/-392 0/-392 [qqqq]
0/-392 0/-392 9012/98 [qqqqqeee]
53193/100 0/-400 [ccccqqqqqqqqccc]
53193/-52 53193/-48 [ccccccc]
0/-400 7102/100 7102/100 [lllqqqqlccc]
0/-400 0/100 7102/100 7102/-25 [lllcccclll]
0/-400 0/96 0/-400 [ccccqqeee]
0/-400 [qq]
0/-390 0/90 [ccccqqq]
0/-390 0/-390 10641/75 7094/90 [ccccc]
9522/20 0/-400 0/-400 38088/-290 [ccccc]
9522/100 0/-400 0/-400 [qqqqqqqq]
0/-188 0/-400 0/-400 0/-400 [cccccccccc]
0/12 [cccccccccc]
10860/90 0/-390 10860/90 18100/90 [ccccc]
0/-390 0/-390 18100/-30 [cccccc]
0/80 [lcccccccc]
0/-400 0/-400 [qqqq]
0/18 0/-396 0/-108 0/-396 [ccccc]
0/72 0/90 0/18 0/-396 [cccccc]
2360/96 0/96 0/-384 0/-384 [cccc]
2360/96 0/72 [cccccccc]
11556/78 [qqccl]
0/-102 10272/-78 [cccce]
0/-396 0/-396 [qqqqqqqqqqq]
0/-396 0/-84 48139/-36 0/-396 [ccccc]
0/-400 0/100 0/-400 [ccqqqqqqq]
0/100 0/-400 4709/70 [ccqqqqq]
0/-190 0/-38 [cccccc]
0/-399 0/-133 [qqqqqqcccc]
0/63 0/84 [eeellleecccc]
0/-399 0/-63 [lleeee]
0/-399 [qqqqqqqqq]
0/-399 31075/-210 5650/-231 0/-399 [ccccccccc]
8176/100 0/-400 0/100 0/-400 [ccccqc]
8176/-25 [cc]
0/36 0/-150 0/-396 [cccccccc]
0/12 0/-228 0/-396 0/48 [ccccc]
58820/-207 0/-306 0/-216 6920/-81 [lccccll]
17300/-63 0/-306 6920/-72 [ccll]
28995/-12 0/-399 0/-399 [ccccc]
28995/-156 0/-399 0/-399 0/-399 [ccccc]
0/44 0/66 52734/88 0/-396 [ccccccc]
0/-396 0/-396 [qqqqq]
0/-390 0/-390 0/90 [qqqccccqq]
0/-390 0/-390 0/-390 0/90 [ccc]
0/-400 0/-400 0/-400 [lqc]
0/-400 13188/62 0/40 [cccccc]
0/85 0/-391 [c]
0/-391 0/-391 21437/85 [ccccllcccc]
0/-50 0/-400 [cccccccc]
0/-100 0/100 0/100 [cqqqcccccccqq]
0/-390 0/90 0/90 0/-390 [ccccqqcc]
0/-390 0/90 0/90 0/-390 [qqqqqqqq]
0/-391 0/-391 0/85 [ee]
0/85 0/-391 10353/17 [ceecee]
0/-392 0/-392 [lllllllllll]
0/-392 11586/-56 0/-28 0/-392 [cceeeeeeeee]
0/-390 [qqq]
0/91 0/-390 0/-390 0/13 [qqqccl]
0/-384 0/-216 0/-168 0/-384 [llllllllll]
0/-384 0/96 0/24 0/-384 [qeeeccccqqq]
0/-396 0/-396 58825/54 [llllccceee]
0/-396 65884/-90 61178/-18 [ccccqqqeee]
 [qqqqqqqq]
0/-6 0/-399 0/-399 20634/-126 [cc]
10000/-85 10000/-85 34000/-80 34000/-80 0/-400 0/-400 [cccccccccccccccccccccccccccccccccccccccccccccccccccccccccccccccccccccccccccccccccccccccccccccccccccccccccccccccccccccccccccccc]
10000/-35 34000/-60 34000/-60 0/-400 0/-400 [cccccccccccccccccccccccccccccccccccccccccccccccccccccccccccccccccccccccccccccccccccccccccccccccccccccccccccccccccccccccccccccc]
10000/-35 34000/-60 34000/-60 0/-400 0/-400 [cccccccccccccccccccccccccccccccccccccccccccccccccccccccccccccccccccccccccccccccccccccccccccccccccccccccccccccccccccccccccccccc]
16000/0 16000/0 0/100 0/100 [eeeeeeeeeeeeeeqqqccccccccqqqccccccccccccccccccccccccccccccccccccccccccccccccccccccccccccccccccccccllccccccccccllllccccccccccll]
10000/-75 10000/-75 34000/-70 0/-400 0/-400 [cccccccccccccccccccccccccccccccccccccccccccccccccccccccccccccccccccccccccccccccccccccccccccccccccccccccccccccccccccccccccccccc]
10000/-35 30000/-80 13500/45 13500/45 [cccccccccccccccccccccccccccccccccccccccccccccccccccccccccccccccccccccccccccccccccccccccccccccccccccccccccccccccccccccccccccccc]
10000/-35 34000/-50 0/-400 0/-400 [cccccccccccccccccccccccccccccccccccccccccccccccccccccccccccccccccccccccccccccccccccccccccccccccccccccccccccccccccccccccccccccc]
12000/95 6000/25 6000/25 [qqqqccccccccccqqqqccccccccccccccccccccccccccccccccccccccccccccccccccccccccccccccccccccccccccllllllccccccclllllllccccccllllllll]
10000/-75 10000/-75 34000/-70 0/-400 0/-400 [cccccccccccccccccccccccccccccccccccccccccccccccccccccccccccccccccccccccccccccccccccccccccccccccccccccccccccccccccccccccccccccc]
10000/-35 34000/-50 0/-400 0/-400 [cccccccccccccccccccccccccccccccccccccccccccccccccccccccccccccccccccccccccccccccccccccccccccccccccccccccccccccccccccccccccccccc]
10000/-35 30000/-80 13500/45 13500/45 [cccccccccccccccccccccccccccccccccccccccccccccccccccccccccccccccccccccccccccccccccccccccccccccccccccccccccccccccccccccccccccccc]
12000/95 6000/25 6000/25 [ccccccccccqqqqccccccccccqqqqccccccccccccccccccccccccccccccccccccccccccccccccccccccccllllllcccccccclllllllcccccccllllllllcccccc]
10000/-75 10000/-75 0/-400 0/-400 [cccccccccccccccccccccccccccccccccccccccccccccccccccccccccccccccccccccccccccccccccccccccccccccccccccccccccccccccccccccccccccccc]
10000/-35 13500/45 13500/45 [cccccccccccccccccccccccccccccccccccccccccccccccccccccccccccccccccccccccccccccccccccccccccccccccccccccccccccccccccccccccccccccc]
10000/-35 13500/45 13500/45 [cccccccccccccccccccccccccccccccccccccccccccccccccccccccccccccccccccccccccccccccccccccccccccccccccccccccccccccccccccccccccccccc]
0/100 0/100 [eeeeeeeeeeeeeeqqqqqqccqqqqqqqqqqqqqqqqqqqqqqqqqqqqqqqqqqqqqqqqqqqqqqqqqqqqqqqqqqqqqqcccccccccccccccccccccccccccccccccccccccccc]
10000/-85 10000/-85 34000/-80 34000/-80 0/-400 [cccccccccccccccccccccccccccccccccccccccccccccccccccccccccccccccccccccccccccccccccccccccccccccccccccccccccccccccccccccccccccccc]
10000/-35 34000/-60 34000/-60 0/-400 [cccccccccccccccccccccccccccccccccccccccccccccccccccccccccccccccccccccccccccccccccccccccccccccccccccccccccccccccccccccccccccccc]
10000/-35 34000/-60 34000/-60 0/-400 [cccccccccccccccccccccccccccccccccccccccccccccccccccccccccccccccccccccccccccccccccccccccccccccccccccccccccccccccccccccccccccccc]
12000/70 12000/65 14000/20 [cccccccccccccccccccccccccccccccccccccccccccccccccccccccccccccccccccccccccccccccccccclllllcccccllllllllllllllllllllllllllllllll]
10000/-75 10000/-75 34000/-70 0/-400 [cccccccccccccccccccccccccccccccccccccccccccccccccccccccccccccccccccccccccccccccccccccccccccccccccccccccccccccccccccccccccccccc]
10000/-35 34000/-75 13500/65 [cccccccccccccccccccccccccccccccccccccccccccccccccccccccccccccccccccccccccccccccccccccccccccccccccccccccccccccccccccccccccccccc]
10000/-35 34000/-50 0/-400 [cccccccccccccccccccccccccccccccccccccccccccccccccccccccccccccccccccccccccccccccccccccccccccccccccccccccccccccccccccccccccccccc]
0/95 0/20 [qqqqccccccccccqqqqqcccccccccqcccccccccccccccccccccccccccccccccccccccccccccccccccccccccccccccllllllccccccclllllllccccccllllllll]
10000/-75 10000/-75 34000/-70 0/-400 [cccccccccccccccccccccccccccccccccccccccccccccccccccccccccccccccccccccccccccccccccccccccccccccccccccccccccccccccccccccccccccccc]
10000/-35 34000/-50 0/-400 [cccccccccccccccccccccccccccccccccccccccccccccccccccccccccccccccccccccccccccccccccccccccccccccccccccccccccccccccccccccccccccccc]
10000/-35 30000/-80 13500/45 [cccccccccccccccccccccccccccccccccccccccccccccccccccccccccccccccccccccccccccccccccccccccccccccccccccccccccccccccccccccccccccccc]
12000/95 1000/60 [cccccccccccqqqccccccccccqqqqccccccccccccccccccccccccccccccccccccccccccccccccccccccccllllllcccccccclllllllcccccccllllllllcccccc]
10000/-75 10000/-75 0/-400 [cccccccccccccccccccccccccccccccccccccccccccccccccccccccccccccccccccccccccccccccccccccccccccccccccccccccccccccccccccccccccccccc]
10000/-35 13500/65 [cccccccccccccccccccccccccccccccccccccccccccccccccccccccccccccccccccccccccccccccccccccccccccccccccccccccccccccccccccccccccccccc]
10000/-35 13500/45 [cccccccccccccccccccccccccccccccccccccccccccccccccccccccccccccccccccccccccccccccccccccccccccccccccccccccccccccccccccccccccccccc]
0/-400 [qqqqqqqqqqqqqqqqqqqqqqqqqqqqqqqqqqqqqqqqqqqqqqqqqqqqqqqqqqqqqqqqqqqqqqqqqqqqqqqqqqqqqqqqqqqqqqqqqqqqqqqqqqqqqqqqqqqqqqqqqqqqqq]
10000/-85 10000/-85 34000/-80 34000/-80 0/-400 [cccccccccccccccccccccccccccccccccccccccccccccccccccccccccccccccccccccccccccccccccccccccccccccccccccccccccccccccccccccccccccccc]
10000/-35 34000/-60 34000/-60 0/-400 [cccccccccccccccccccccccccccccccccccccccccccccccccccccccccccccccccccccccccccccccccccccccccccccccccccccccccccccccccccccccccccccc]
10000/-35 34000/-60 34000/-60 0/-400 [cccccccccccccccccccccccccccccccccccccccccccccccccccccccccccccccccccccccccccccccccccccccccccccccccccccccccccccccccccccccccccccc]
12000/65 12000/70 14000/20 [ccccccccccccccccccccccccccccccccccccccccccccccccccccccccccccccccccccccccccccccccccccllllccccclllllllllllllllllllllllllllllllll]
10000/-75 10000/-75 34000/-70 0/-400 [cccccccccccccccccccccccccccccccccccccccccccccccccccccccccccccccccccccccccccccccccccccccccccccccccccccccccccccccccccccccccccccc]
10000/-35 30000/-80 13500/45 [cccccccccccccccccccccccccccccccccccccccccccccccccccccccccccccccccccccccccccccccccccccccccccccccccccccccccccccccccccccccccccccc]
10000/-35 34000/-50 0/-400 [cccccccccccccccccccccccccccccccccccccccccccccccccccccccccccccccccccccccccccccccccccccccccccccccccccccccccccccccccccccccccccccc]
12000/95 1000/60 [qqqcccccccccccqqqqccccccccccccccccccccccccccccccccccccccccccccccccccccccccccccccccccccccccccllllllccccccclllllllccccccllllllll]
10000/-75 10000/-75 34000/-70 0/-400 [cccccccccccccccccccccccccccccccccccccccccccccccccccccccccccccccccccccccccccccccccccccccccccccccccccccccccccccccccccccccccccccc]
10000/-35 34000/-50 0/-400 [cccccccccccccccccccccccccccccccccccccccccccccccccccccccccccccccccccccccccccccccccccccccccccccccccccccccccccccccccccccccccccccc]
10000/-35 34000/-75 13500/65 [cccccccccccccccccccccccccccccccccccccccccccccccccccccccccccccccccccccccccccccccccccccccccccccccccccccccccccccccccccccccccccccc]
0/95 0/20 [ccccccccccqqqqcccccccccqqqqqcccccccccccccqccccccccccccccccccccccccccccccccccccccccccllllllcccccccclllllllcccccccllllllllcccccc]
10000/-75 10000/-75 0/-400 [cccccccccccccccccccccccccccccccccccccccccccccccccccccccccccccccccccccccccccccccccccccccccccccccccccccccccccccccccccccccccccccc]
10000/-35 13500/45 [cccccccccccccccccccccccccccccccccccccccccccccccccccccccccccccccccccccccccccccccccccccccccccccccccccccccccccccccccccccccccccccc]
10000/-35 13500/65 [cccccccccccccccccccccccccccccccccccccccccccccccccccccccccccccccccccccccccccccccccccccccccccccccccccccccccccccccccccccccccccccc]
0/-400 [qqqqqqqqqqqqqqqqqqqqqqqqqqqqqqqqqqqqqqqqqqqqqqqqqqqqqqqqqqqqqqqqqqqqqqqqqqqqqqqqqqqqqqqqqqqqqqqqqqqqqqqqqqqqqqqqqqqqqqqqqqqqqq]
10000/-85 10000/-85 34000/-80 34000/-80 [cccccccccccccccccccccccccccccccccccccccccccccccccccccccccccccccccccccccccccccccccccccccccccccccccccccccccccccccccccccccccccccc]
10000/-35 34000/-60 34000/-60 [cccccccccccccccccccccccccccccccccccccccccccccccccccccccccccccccccccccccccccccccccccccccccccccccccccccccccccccccccccccccccccccc]
10000/-35 34000/-60 34000/-60 [cccccccccccccccccccccccccccccccccccccccccccccccccccccccccccccccccccccccccccccccccccccccccccccccccccccccccccccccccccccccccccccc]
12000/65 12000/65 [qccccccccccccqccccccccccccccccccccccccccccccccccccccccccccccccccccccccccccccccccccccllllccccccllllllllllllllllllllllllllllllll]
10000/-75 10000/-75 34000/-70 [cccccccccccccccccccccccccccccccccccccccccccccccccccccccccccccccccccccccccccccccccccccccccccccccccccccccccccccccccccccccccccccc]
10000/-40 34000/-70 [qccccccccccccccccccccccccccccccccccccccccccccccccccccccccccccccccccccccccccccccccccccccccccccccccccccccccccccccccccccccccccccc]
10000/-35 34000/-50 [cccccccccccccccccccccccccccccccccccccccccccccccccccccccccccccccccccccccccccccccccccccccccccccccccccccccccccccccccccccccccccccc]
12000/95 [qqqqccccccccccqqqqqcccccccccqqccccccccccccccccccccccccccccccccccccccccccccccccccccccccccccccllllllccccccclllllllccccccllllllll]
10000/-75 10000/-75 34000/-70 [cccccccccccccccccccccccccccccccccccccccccccccccccccccccccccccccccccccccccccccccccccccccccccccccccccccccccccccccccccccccccccccc]
10000/-35 34000/-50 [cccccccccccccccccccccccccccccccccccccccccccccccccccccccccccccccccccccccccccccccccccccccccccccccccccccccccccccccccccccccccccccc]
10000/-40 34000/-70 [cccccccccccccqcccccccccccccccccccccccccccccccccccccccccccccccccccccccccccccccccccccccccccccccccccccccccccccccccccccccccccccccc]
12000/95 [ccccccccccqqqqcccccccccqqqqqccccccccccccqqccccccccccccccccccccccccccccccccccccccccccllllllcccccccclllllllcccccccllllllllcccccc]
10000/-75 10000/-75 [cccccccccccccccccccccccccccccccccccccccccccccccccccccccccccccccccccccccccccccccccccccccccccccccccccccccccccccccccccccccccccccc]
10000/-35 [qccccccccccccccccccccccccccccccccccccccccccccccccccccccccccccccccccccccccccccccccccccccccccccccccccccccccccccccccccccccccccccc]
10000/-35 [cccccccccccccqcccccccccccccccccccccccccccccccccccccccccccccccccccccccccccccccccccccccccccccccccccccccccccccccccccccccccccccccc]
 [qqqqqqqqqqqqqqqqqqqqqqqqqqqqqqqqqqqqqqqqqqqqqqqqqqqqqqqqqqqqqqqqqqqqqqqqqqqqqqqqqqqqqqqqqqqqqqqqqqqqqqqqqqqqqqqqqqqqqqqqqqqqqq]
