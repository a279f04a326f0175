species,role,T_K,H_kJ_mol,S_J_mol_K
N2,gas,298.15,0.001,191.512
N2,gas,600,8.906,212.105
N2,gas,1000,21.470,228.089
N2,gas,1400,34.941,239.404
N2,gas,2000,56.132,251.985
N2,gas,2600,77.976,261.533
O2,gas,298.15,0.000,205.148
O2,gas,600,9.245,226.455
O2,gas,1000,22.707,243.586
O2,gas,1400,36.959,255.561
O2,gas,2000,59.205,268.770
O2,gas,2600,82.283,278.854
CO2,gas,298.15,-393.508,213.786
CO2,gas,600,-380.604,243.265
CO2,gas,1000,-360.111,269.286
CO2,gas,1400,-337.621,288.171
CO2,gas,2000,-302.063,309.282
CO2,gas,2600,-265.450,325.285
H2O,gas,298.15,-241.825,188.828
H2O,gas,600,-231.324,213.045
H2O,gas,1000,-215.822,232.735
H2O,gas,1400,-198.288,247.438
H2O,gas,2000,-168.788,264.916
H2O,gas,2600,-136.591,278.974
CO,gas,298.15,-110.529,197.656
CO,gas,600,-101.584,218.332
CO,gas,1000,-88.839,234.545
CO,gas,1400,-75.195,246.006
CO,gas,2000,-53.795,258.713
CO,gas,2600,-31.832,268.313
H2,gas,298.15,0.000,130.680
H2,gas,600,8.823,151.108
H2,gas,1000,20.687,166.236
H2,gas,1400,33.088,176.651
H2,gas,2000,52.941,188.428
H2,gas,2600,74.085,197.663
OH,gas,298.15,37.300,183.737
OH,gas,600,46.227,204.433
OH,gas,1000,58.219,219.723
OH,gas,1400,70.888,230.363
OH,gas,2000,91.114,242.364
OH,gas,2600,112.425,251.674
NO,gas,298.15,91.264,210.744
NO,gas,600,100.412,231.880
NO,gas,1000,113.498,248.531
NO,gas,1400,127.402,260.213
NO,gas,2000,149.095,273.095
NO,gas,2600,171.343,282.820
CH4,gas,298.15,-74.600,186.370
CH4,gas,600,-61.426,216.191
CH4,gas,1000,-35.948,248.279
CH4,gas,1400,-3.485,275.454
CH4,gas,2000,53.343,309.101
CH4,gas,2600,116.008,336.460
C(s),soot,298.15,0.000,5.734
C(s),soot,600,3.942,14.527
C(s),soot,1000,11.794,24.451
C(s),soot,1400,20.845,32.047
C(s),soot,2000,35.497,40.740
C(s),soot,2600,50.901,47.470
H2O(l),inlet,298.15,-285.83,
