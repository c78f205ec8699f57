0: step 1 sst 9.96921e+36
0: rain 0.0 mm
0: level 7 u,v=  10.2  -5.0
1: step 1 sst 9.96921e+36
1: rain 0.0 mm
1: level 7 u,v=  11.0  -6.1
2: step 1 sst 288.1
2: rain 42.5 mm
2: level 7 u,v=   9.8  -5.4
3: step 1 sst 912.4
3: rain 0.0 mm
3: level 7 u,v=-203.5  -5.9
4: step 1 sst 288.3
4: rain 0.0 mm
4: level 7 u,v=  10.6  -5.2
