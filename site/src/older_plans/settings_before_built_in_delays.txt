0/-400 0/100 0/-400 [cccceeeee]
0/-16 0/-16 [cccccccleeee]
0/-126 3518/-126 0/-126 3518/-126 [llllcccc]
45734/-198 0/-72 45734/-198 0/-72 [qcccccccccc]
0/84 0/84 [ccccc]
0/-396 0/-186 0/-396 0/-186 [lcccc]
0/98 0/35 0/35 [ccccecll]
0/0 0/14 0/0 0/14 [cccll]
0/-392 0/-14 0/-392 [cccccc]
0/-84 0/-84 [ccccc]
8694/-60 0/-60 [ccccccc]
4347/100 4347/100 0/60 [cccccqqqc]
0/54 7676/54 0/54 [cccccc]
0/-378 30704/0 [lllcccccccc]
0/-26 0/-26 0/-26 [ccccceeee]
0/26 0/-26 0/26 0/-26 [cceeee]
0/-396 0/90 [eccceee]
0/-360 0/-396 0/-360 0/-396 [lllllll]
0/-400 0/-400 [qqqqccccee]
0/-120 0/-400 0/-120 0/-400 [eeeecc]
0/-88 0/-48 0/-48 [cccccccc]
0/-92 0/-400 0/-92 [ccccccccc]
0/-40 0/-136 0/-40 0/-136 [cllllll]
7868/-56 7868/-56 [qllllllcccc]
46470/-27 [lccccll]
17039/81 17039/81 0/-378 [ccccecc]
0/0 0/0 0/-377 [qqqqqq]
19504/-203 0/-377 19504/-203 [cccccc]
0/-392 0/-392 0/-392 [ccc]
0/84 61404/-28 0/84 [ccqecc]
0/-400 37433/-270 [qcccqqqc]
0/100 37433/-60 0/100 37433/-60 [ccccccccc]
0/84 0/-112 0/84 0/-112 [cccccccccccc]
0/84 0/84 0/-112 [cccccccccccc]
46116/0 0/87 0/87 [cccccccqqq]
0/29 0/-377 0/29 [cccceeecc]
43550/-264 43550/-264 0/-396 [cccccllllcccc]
30150/-240 0/-396 [cccccllllcccc]
0/-400 0/-155 0/-400 0/-155 [ccccccc]
0/100 0/100 0/100 0/100 [qqeeeeeee]
0/-176 18190/-16 0/-176 18190/-16 [cccccccccc]
0/-80 18190/64 0/-80 18190/64 [ccccccc]
24600/-147 67896/-84 [lccccc]
0/-399 67896/-84 [ccccccll]
0/66 0/66 [ccccccc]
0/-399 0/-48 0/-48 [ccccccc]
4288/98 38592/98 4288/98 38592/98 [ccccccccc]
0/-399 0/-399 [lllc]
0/-399 0/-76 [cccccc]
0/-152 0/-399 0/-152 0/-399 [cccccceeeccc]
26766/-243 0/-153 [ccccccceccc]
0/-72 0/-396 0/-72 0/-396 [ecccc]
0/96 0/96 0/40 [eeccccqqc]
0/-112 0/56 0/-112 [cccccccccc]
0/-392 0/-392 0/-392 [qqqq]
0/-392 0/-70 0/-70 [qqqqqqqq]
53193/100 0/-400 [ccccqqqqqqqqccc]
53193/-52 53193/-52 [ccccccc]
7102/100 7102/100 7102/100 [lllqqqqlccc]
7102/100 0/0 7102/100 0/0 [lllqqqqlll]
0/-400 0/96 0/-400 [ccccqqeee]
0/-400 [qq]
0/-390 0/90 [ccccqqq]
10641/60 7094/75 10641/60 7094/75 [ccccc]
0/20 38088/-290 0/20 38088/-290 [ccccc]
0/100 0/-400 0/100 [qqqqqqqq]
0/-188 0/-400 0/-188 0/-400 [cccccccccc]
0/12 [cccccccccc]
10860/90 0/90 10860/90 0/90 [ccccc]
0/-30 0/-390 0/-30 [cccccc]
0/80 [lcccccccc]
0/-400 0/-400 [qqqq]
0/-72 0/-396 0/-72 0/-396 [ccccc]
0/36 0/36 0/36 0/36 [cccccc]
15340/96 0/96 15340/96 0/96 [cccc]
2360/96 0/72 [cccccccc]
11556/78 [qqccl]
0/-102 10272/-78 [cccce]
0/-396 0/-396 [qqqqqqqqqqq]
48139/-60 0/-156 48139/-60 0/-156 [ccccc]
0/-400 0/100 0/100 [cceeeeeee]
0/100 0/-400 0/100 [cceeeee]
0/-190 0/-38 [cccccc]
0/0 0/0 [ccccccllll]
0/84 0/84 [eeellleecccc]
0/-63 0/-63 [lleeee]
0/-399 [qqqqqqqqq]
5650/-231 31075/-210 5650/-231 31075/-210 [ccccccccc]
0/100 0/-400 0/100 0/-400 [ccccqc]
8176/-25 [cc]
0/-36 0/-150 0/-36 [cccccccc]
0/-18 0/-138 0/-18 0/-138 [cclcc]
0/-216 0/-306 0/-216 0/-306 [lccccll]
17300/-63 0/-306 0/-306 [ccll]
0/-15 0/-207 0/-15 [ccccc]
0/-159 0/-279 0/-159 0/-279 [ccccc]
0/22 0/44 0/22 0/44 [ccccccc]
0/-396 0/-396 [qqqqq]
0/90 0/-390 0/90 [eeeececce]
0/-390 0/-390 0/-390 0/-390 [qqq]
0/-400 0/-400 0/-150 [lcc]
0/-188 0/-188 0/42 [cccccc]
0/85 0/85 [c]
0/0 0/0 14841/-102 [cccccccccc]
0/-40 0/-40 [cccccccc]
0/-100 0/100 0/-100 [qqqqcccccccqq]
0/90 0/90 0/90 0/90 [cccccccc]
0/90 0/90 0/90 0/90 [qqqqqqqq]
0/85 0/-391 0/85 [ee]
0/85 0/85 10353/-119 [eccecc]
0/-392 0/-392 [lllllllllll]
0/-140 11586/-28 0/-140 11586/-28 [ccccccceeee]
0/-390 [qqq]
0/91 0/13 0/91 0/13 [qqqccl]
0/-168 0/-216 0/-168 0/-216 [llllllllll]
0/24 0/96 0/24 0/96 [qeeeccccqqq]
0/63 0/63 58825/-126 [ccceeeeccc]
0/-396 63531/-45 63531/-45 [ccccqqqeee]
 [qqqqqqqq]
0/-240 20634/-15 0/-240 20634/-15 [cc]
16500/-40 21500/-105 16500/-40 21500/-105 0/-400 0/-400 [cccccccccccccccccccccccccccccccccccccccccccccccccccccccccccccccccccccccccccccccccccccccccccccccccccccccccccccccccccccccccccccc]
18000/-35 34000/-70 18000/-35 0/-400 0/-400 [cccccccccccccccccccccccccccccccccccccccccccccccccccccccccccccccccccccccccccccccccccccccccccccccccccccccccccccccccccccccccccccc]
18000/-35 18000/-35 34000/-70 0/-400 0/-400 [cccccccccccccccccccccccccccccccccccccccccccccccccccccccccccccccccccccccccccccccccccccccccccccccccccccccccccccccccccccccccccccc]
16000/0 16000/0 0/100 0/100 [eeeeeeeeeeeeeeqqqccccccccqqqccccccccccccccccccccccccccccccccccccccccccccccccccccccccccccccccccccccllccccccccccllllccccccccccll]
14000/-75 20000/-75 20000/-75 0/-400 0/-400 [cccccccccccccccccccccccccccccccccccccccccccccccccccccccccccccccccccccccccccccccccccccccccccccccccccccccccccccccccccccccccccccc]
10000/-40 10000/-40 6500/50 6500/50 [cccccccccccccccccccccccccccccccccccccccccccccccccccccccccccccccccccccccccccccccccccccccccccccccccccccccccccccccccccccccccccccc]
10000/-35 34000/-50 0/-400 0/-400 [cccccccccccccccccccccccccccccccccccccccccccccccccccccccccccccccccccccccccccccccccccccccccccccccccccccccccccccccccccccccccccccc]
12000/95 6000/25 6000/25 [qqqqccccccccccqqqqccccccccccccccccccccccccccccccccccccccccccccccccccccccccccccccccccccccccccllllllccccccclllllllccccccllllllll]
20000/-75 14000/-75 20000/-75 0/-400 0/-400 [cccccccccccccccccccccccccccccccccccccccccccccccccccccccccccccccccccccccccccccccccccccccccccccccccccccccccccccccccccccccccccccc]
10000/-35 34000/-50 0/-400 0/-400 [cccccccccccccccccccccccccccccccccccccccccccccccccccccccccccccccccccccccccccccccccccccccccccccccccccccccccccccccccccccccccccccc]
10000/-40 10000/-40 6500/50 6500/50 [cccccccccccccccccccccccccccccccccccccccccccccccccccccccccccccccccccccccccccccccccccccccccccccccccccccccccccccccccccccccccccccc]
12000/95 6000/25 6000/25 [ccccccccccqqqqccccccccccqqqqccccccccccccccccccccccccccccccccccccccccccccccccccccccccllllllcccccccclllllllcccccccllllllllcccccc]
10000/-75 10000/-75 0/-400 0/-400 [cccccccccccccccccccccccccccccccccccccccccccccccccccccccccccccccccccccccccccccccccccccccccccccccccccccccccccccccccccccccccccccc]
10000/-35 13500/45 13500/45 [cccccccccccccccccccccccccccccccccccccccccccccccccccccccccccccccccccccccccccccccccccccccccccccccccccccccccccccccccccccccccccccc]
10000/-35 13500/45 13500/45 [cccccccccccccccccccccccccccccccccccccccccccccccccccccccccccccccccccccccccccccccccccccccccccccccccccccccccccccccccccccccccccccc]
0/100 0/100 [eeeeeeeeeeeeeeqqqqqqccqqqqqqqqqqqqqqqqqqqqqqqqqqqqqqqqqqqqqqqqqqqqqqqqqqqqqqqqqqqqqqcccccccccccccccccccccccccccccccccccccccccc]
16500/-40 21500/-105 16500/-40 21500/-105 0/-400 [cccccccccccccccccccccccccccccccccccccccccccccccccccccccccccccccccccccccccccccccccccccccccccccccccccccccccccccccccccccccccccccc]
18000/-35 34000/-70 18000/-35 0/-400 [cccccccccccccccccccccccccccccccccccccccccccccccccccccccccccccccccccccccccccccccccccccccccccccccccccccccccccccccccccccccccccccc]
18000/-35 18000/-35 34000/-70 0/-400 [cccccccccccccccccccccccccccccccccccccccccccccccccccccccccccccccccccccccccccccccccccccccccccccccccccccccccccccccccccccccccccccc]
12000/70 12000/65 14000/20 [cccccccccccccccccccccccccccccccccccccccccccccccccccccccccccccccccccccccccccccccccccclllllcccccllllllllllllllllllllllllllllllll]
14000/-75 20000/-75 20000/-75 0/-400 [cccccccccccccccccccccccccccccccccccccccccccccccccccccccccccccccccccccccccccccccccccccccccccccccccccccccccccccccccccccccccccccc]
18000/-35 18000/-35 13500/65 [cccccccccccccccccccccccccccccccccccccccccccccccccccccccccccccccccccccccccccccccccccccccccccccccccccccccccccccccccccccccccccccc]
10000/-35 34000/-50 0/-400 [cccccccccccccccccccccccccccccccccccccccccccccccccccccccccccccccccccccccccccccccccccccccccccccccccccccccccccccccccccccccccccccc]
0/95 0/20 [qqqqccccccccccqqqqqcccccccccqcccccccccccccccccccccccccccccccccccccccccccccccccccccccccccccccllllllccccccclllllllccccccllllllll]
20000/-75 14000/-75 20000/-75 0/-400 [cccccccccccccccccccccccccccccccccccccccccccccccccccccccccccccccccccccccccccccccccccccccccccccccccccccccccccccccccccccccccccccc]
10000/-35 34000/-50 0/-400 [cccccccccccccccccccccccccccccccccccccccccccccccccccccccccccccccccccccccccccccccccccccccccccccccccccccccccccccccccccccccccccccc]
4000/-45 4000/-45 0/100 [cccccccccccccccccccccccccccccccccccccccccccccccccccccccccccccccccccccccccccccccccccccccccccccccccccccccccccccccccccccccccccccc]
12000/95 1000/60 [cccccccccccqqqccccccccccqqqqccccccccccccccccccccccccccccccccccccccccccccccccccccccccllllllcccccccclllllllcccccccllllllllcccccc]
10000/-75 10000/-75 0/-400 [cccccccccccccccccccccccccccccccccccccccccccccccccccccccccccccccccccccccccccccccccccccccccccccccccccccccccccccccccccccccccccccc]
10000/-35 13500/65 [cccccccccccccccccccccccccccccccccccccccccccccccccccccccccccccccccccccccccccccccccccccccccccccccccccccccccccccccccccccccccccccc]
10000/-35 13500/45 [cccccccccccccccccccccccccccccccccccccccccccccccccccccccccccccccccccccccccccccccccccccccccccccccccccccccccccccccccccccccccccccc]
0/-400 [qqqqqqqqqqqqqqqqqqqqqqqqqqqqqqqqqqqqqqqqqqqqqqqqqqqqqqqqqqqqqqqqqqqqqqqqqqqqqqqqqqqqqqqqqqqqqqqqqqqqqqqqqqqqqqqqqqqqqqqqqqqqqq]
16500/-40 21500/-105 16500/-40 21500/-105 0/-400 [cccccccccccccccccccccccccccccccccccccccccccccccccccccccccccccccccccccccccccccccccccccccccccccccccccccccccccccccccccccccccccccc]
18000/-35 34000/-70 18000/-35 0/-400 [cccccccccccccccccccccccccccccccccccccccccccccccccccccccccccccccccccccccccccccccccccccccccccccccccccccccccccccccccccccccccccccc]
18000/-35 18000/-35 34000/-70 0/-400 [cccccccccccccccccccccccccccccccccccccccccccccccccccccccccccccccccccccccccccccccccccccccccccccccccccccccccccccccccccccccccccccc]
12000/65 12000/70 14000/20 [ccccccccccccccccccccccccccccccccccccccccccccccccccccccccccccccccccccccccccccccccccccllllccccclllllllllllllllllllllllllllllllll]
14000/-75 20000/-75 20000/-75 0/-400 [cccccccccccccccccccccccccccccccccccccccccccccccccccccccccccccccccccccccccccccccccccccccccccccccccccccccccccccccccccccccccccccc]
4000/-45 4000/-45 0/100 [cccccccccccccccccccccccccccccccccccccccccccccccccccccccccccccccccccccccccccccccccccccccccccccccccccccccccccccccccccccccccccccc]
10000/-35 34000/-50 0/-400 [cccccccccccccccccccccccccccccccccccccccccccccccccccccccccccccccccccccccccccccccccccccccccccccccccccccccccccccccccccccccccccccc]
12000/95 1000/60 [qqqcccccccccccqqqqccccccccccccccccccccccccccccccccccccccccccccccccccccccccccccccccccccccccccllllllccccccclllllllccccccllllllll]
20000/-75 14000/-75 20000/-75 0/-400 [cccccccccccccccccccccccccccccccccccccccccccccccccccccccccccccccccccccccccccccccccccccccccccccccccccccccccccccccccccccccccccccc]
10000/-35 34000/-50 0/-400 [cccccccccccccccccccccccccccccccccccccccccccccccccccccccccccccccccccccccccccccccccccccccccccccccccccccccccccccccccccccccccccccc]
18000/-35 18000/-35 13500/65 [cccccccccccccccccccccccccccccccccccccccccccccccccccccccccccccccccccccccccccccccccccccccccccccccccccccccccccccccccccccccccccccc]
0/95 0/20 [ccccccccccqqqqcccccccccqqqqqcccccccccccccqccccccccccccccccccccccccccccccccccccccccccllllllcccccccclllllllcccccccllllllllcccccc]
10000/-75 10000/-75 0/-400 [cccccccccccccccccccccccccccccccccccccccccccccccccccccccccccccccccccccccccccccccccccccccccccccccccccccccccccccccccccccccccccccc]
10000/-35 13500/45 [cccccccccccccccccccccccccccccccccccccccccccccccccccccccccccccccccccccccccccccccccccccccccccccccccccccccccccccccccccccccccccccc]
10000/-35 13500/65 [cccccccccccccccccccccccccccccccccccccccccccccccccccccccccccccccccccccccccccccccccccccccccccccccccccccccccccccccccccccccccccccc]
0/-400 [qqqqqqqqqqqqqqqqqqqqqqqqqqqqqqqqqqqqqqqqqqqqqqqqqqqqqqqqqqqqqqqqqqqqqqqqqqqqqqqqqqqqqqqqqqqqqqqqqqqqqqqqqqqqqqqqqqqqqqqqqqqqqq]
16500/-40 21500/-105 16500/-40 21500/-105 [cccccccccccccccccccccccccccccccccccccccccccccccccccccccccccccccccccccccccccccccccccccccccccccccccccccccccccccccccccccccccccccc]
18000/-35 34000/-70 18000/-35 [cccccccccccccccccccccccccccccccccccccccccccccccccccccccccccccccccccccccccccccccccccccccccccccccccccccccccccccccccccccccccccccc]
18000/-35 18000/-35 34000/-70 [cccccccccccccccccccccccccccccccccccccccccccccccccccccccccccccccccccccccccccccccccccccccccccccccccccccccccccccccccccccccccccccc]
12000/65 12000/65 [qccccccccccccqccccccccccccccccccccccccccccccccccccccccccccccccccccccccccccccccccccccllllccccccllllllllllllllllllllllllllllllll]
14000/-75 20000/-75 20000/-75 [cccccccccccccccccccccccccccccccccccccccccccccccccccccccccccccccccccccccccccccccccccccccccccccccccccccccccccccccccccccccccccccc]
18000/-40 18000/-40 [qccccccccccccccccccccccccccccccccccccccccccccccccccccccccccccccccccccccccccccccccccccccccccccccccccccccccccccccccccccccccccccc]
10000/-35 34000/-50 [cccccccccccccccccccccccccccccccccccccccccccccccccccccccccccccccccccccccccccccccccccccccccccccccccccccccccccccccccccccccccccccc]
12000/95 [qqqqccccccccccqqqqqcccccccccqqccccccccccccccccccccccccccccccccccccccccccccccccccccccccccccccllllllccccccclllllllccccccllllllll]
20000/-75 14000/-75 20000/-75 [cccccccccccccccccccccccccccccccccccccccccccccccccccccccccccccccccccccccccccccccccccccccccccccccccccccccccccccccccccccccccccccc]
10000/-35 34000/-50 [cccccccccccccccccccccccccccccccccccccccccccccccccccccccccccccccccccccccccccccccccccccccccccccccccccccccccccccccccccccccccccccc]
18000/-40 18000/-40 [cccccccccccccqcccccccccccccccccccccccccccccccccccccccccccccccccccccccccccccccccccccccccccccccccccccccccccccccccccccccccccccccc]
12000/95 [ccccccccccqqqqcccccccccqqqqqccccccccccccqqccccccccccccccccccccccccccccccccccccccccccllllllcccccccclllllllcccccccllllllllcccccc]
10000/-75 10000/-75 [cccccccccccccccccccccccccccccccccccccccccccccccccccccccccccccccccccccccccccccccccccccccccccccccccccccccccccccccccccccccccccccc]
10000/-35 [qccccccccccccccccccccccccccccccccccccccccccccccccccccccccccccccccccccccccccccccccccccccccccccccccccccccccccccccccccccccccccccc]
10000/-35 [cccccccccccccqcccccccccccccccccccccccccccccccccccccccccccccccccccccccccccccccccccccccccccccccccccccccccccccccccccccccccccccccc]
 [qqqqqqqqqqqqqqqqqqqqqqqqqqqqqqqqqqqqqqqqqqqqqqqqqqqqqqqqqqqqqqqqqqqqqqqqqqqqqqqqqqqqqqqqqqqqqqqqqqqqqqqqqqqqqqqqqqqqqqqqqqqqqq]
