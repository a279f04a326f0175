species,role,T_K,H_kJ_mol,S_J_mol_K
N2,gas,250,-1.395,186.403
N2,gas,298.15,0.001,191.512
N2,gas,400,2.975,200.089
N2,gas,500,5.922,206.664
N2,gas,600,8.906,212.105
N2,gas,700,11.944,216.786
N2,gas,800,15.047,220.928
N2,gas,900,18.224,224.669
N2,gas,1000,21.470,228.089
N2,gas,1200,28.120,234.148
N2,gas,1400,34.941,239.404
N2,gas,1600,41.901,244.050
N2,gas,1800,48.972,248.214
N2,gas,2000,56.132,251.985
N2,gas,2200,63.362,255.431
N2,gas,2400,70.647,258.600
N2,gas,2600,77.976,261.533
N2,gas,2800,85.340,264.261
N2,gas,3000,92.733,266.812
N2,gas,3200,100.150,269.205
N2,gas,3400,107.590,271.460
N2,gas,3500,111.317,272.541
O2,gas,250,-1.409,199.993
O2,gas,298.15,0.000,205.148
O2,gas,400,3.027,213.877
O2,gas,500,6.086,220.699
O2,gas,600,9.245,226.455
O2,gas,700,12.500,231.471
O2,gas,800,15.838,235.928
O2,gas,900,19.245,239.939
O2,gas,1000,22.707,243.586
O2,gas,1200,29.763,250.016
O2,gas,1400,36.959,255.561
O2,gas,1600,44.273,260.444
O2,gas,1800,51.692,264.812
O2,gas,2000,59.205,268.770
O2,gas,2200,66.809,272.394
O2,gas,2400,74.502,275.740
O2,gas,2600,82.283,278.854
O2,gas,2800,90.153,281.770
O2,gas,3000,98.110,284.515
O2,gas,3200,106.149,287.109
O2,gas,3400,114.264,289.568
O2,gas,3500,118.345,290.751
Ar,gas,250,-1.001,151.185
Ar,gas,298.15,0.000,154.846
Ar,gas,400,2.117,160.954
Ar,gas,500,4.196,165.592
Ar,gas,600,6.274,169.382
Ar,gas,700,8.353,172.586
Ar,gas,800,10.432,175.362
Ar,gas,900,12.510,177.810
Ar,gas,1000,14.589,180.000
Ar,gas,1200,18.746,183.790
Ar,gas,1400,22.903,186.994
Ar,gas,1600,27.060,189.770
Ar,gas,1800,31.218,192.218
Ar,gas,2000,35.375,194.408
Ar,gas,2200,39.532,196.389
Ar,gas,2400,43.689,198.198
Ar,gas,2600,47.847,199.862
Ar,gas,2800,52.004,201.402
Ar,gas,3000,56.161,202.836
Ar,gas,3200,60.318,204.178
Ar,gas,3400,64.476,205.438
Ar,gas,3500,66.554,206.040
CO2,gas,250,-395.242,207.447
CO2,gas,298.15,-393.508,213.786
CO2,gas,400,-389.508,225.298
CO2,gas,500,-385.207,234.880
CO2,gas,600,-380.604,243.265
CO2,gas,700,-375.753,250.739
CO2,gas,800,-370.699,257.485
CO2,gas,900,-365.477,263.634
CO2,gas,1000,-360.111,269.286
CO2,gas,1200,-349.039,279.374
CO2,gas,1400,-337.621,288.171
CO2,gas,1600,-325.944,295.966
CO2,gas,1800,-314.076,302.954
CO2,gas,2000,-302.063,309.282
CO2,gas,2200,-289.941,315.058
CO2,gas,2400,-277.732,320.370
CO2,gas,2600,-265.450,325.285
CO2,gas,2800,-253.103,329.860
CO2,gas,3000,-240.696,334.140
CO2,gas,3200,-228.236,338.160
CO2,gas,3400,-215.733,341.950
CO2,gas,3500,-209.469,343.766
H2O,gas,250,-243.437,182.930
H2O,gas,298.15,-241.825,188.828
H2O,gas,400,-238.372,198.785
H2O,gas,500,-234.900,206.529
H2O,gas,600,-231.324,213.045
H2O,gas,700,-227.633,218.733
H2O,gas,800,-223.821,223.821
H2O,gas,900,-219.885,228.455
H2O,gas,1000,-215.822,232.735
H2O,gas,1200,-207.301,240.496
H2O,gas,1400,-198.288,247.438
H2O,gas,1600,-188.831,253.749
H2O,gas,1800,-178.982,259.547
H2O,gas,2000,-168.788,264.916
H2O,gas,2200,-158.296,269.915
H2O,gas,2400,-147.551,274.589
H2O,gas,2600,-136.591,278.974
H2O,gas,2800,-125.452,283.102
H2O,gas,3000,-114.162,286.996
H2O,gas,3200,-102.741,290.681
H2O,gas,3400,-91.204,294.178
H2O,gas,3500,-85.392,295.863
CO,gas,250,-111.932,192.527
CO,gas,298.15,-110.529,197.656
CO,gas,400,-107.551,206.247
CO,gas,500,-104.594,212.845
CO,gas,600,-101.584,218.332
CO,gas,700,-98.507,223.073
CO,gas,800,-95.356,227.280
CO,gas,900,-92.130,231.078
CO,gas,1000,-88.839,234.545
CO,gas,1200,-82.104,240.682
CO,gas,1400,-75.195,246.006
CO,gas,1600,-68.154,250.706
CO,gas,1800,-61.013,254.911
CO,gas,2000,-53.795,258.713
CO,gas,2200,-46.519,262.180
CO,gas,2400,-39.195,265.366
CO,gas,2600,-31.832,268.313
CO,gas,2800,-24.435,271.054
CO,gas,3000,-17.007,273.616
CO,gas,3200,-9.553,276.021
CO,gas,3400,-2.076,278.288
CO,gas,3500,1.669,279.373
H2,gas,250,-1.377,125.643
H2,gas,298.15,0.000,130.680
H2,gas,400,2.965,139.232
H2,gas,500,5.895,145.771
H2,gas,600,8.823,151.108
H2,gas,700,11.751,155.622
H2,gas,800,14.698,159.556
H2,gas,900,17.677,163.065
H2,gas,1000,20.687,166.236
H2,gas,1200,26.802,171.809
H2,gas,1400,33.088,176.651
H2,gas,1600,39.543,180.960
H2,gas,1800,46.164,184.858
H2,gas,2000,52.941,188.428
H2,gas,2200,59.863,191.726
H2,gas,2400,66.915,194.794
H2,gas,2600,74.085,197.663
H2,gas,2800,81.359,200.358
H2,gas,3000,88.728,202.900
H2,gas,3200,96.184,205.306
H2,gas,3400,103.725,207.592
H2,gas,3500,107.529,208.694
OH,gas,250,35.855,178.451
OH,gas,298.15,37.300,183.737
OH,gas,400,40.326,192.469
OH,gas,500,43.277,199.055
OH,gas,600,46.227,204.433
OH,gas,700,49.187,208.996
OH,gas,800,52.166,212.974
OH,gas,900,55.173,216.515
OH,gas,1000,58.219,219.723
OH,gas,1200,64.459,225.410
OH,gas,1400,70.888,230.363
OH,gas,1600,77.486,234.767
OH,gas,1800,84.233,238.739
OH,gas,2000,91.114,242.364
OH,gas,2200,98.114,245.699
OH,gas,2400,105.221,248.791
OH,gas,2600,112.425,251.674
OH,gas,2800,119.716,254.375
OH,gas,3000,127.086,256.917
OH,gas,3200,134.528,259.319
OH,gas,3400,142.037,261.595
OH,gas,3500,145.816,262.690
H,gas,250,216.996,111.056
H,gas,298.15,217.997,114.717
H,gas,400,220.114,120.826
H,gas,500,222.193,125.464
H,gas,600,224.271,129.254
H,gas,700,226.350,132.458
H,gas,800,228.429,135.233
H,gas,900,230.507,137.682
H,gas,1000,232.586,139.872
H,gas,1200,236.743,143.662
H,gas,1400,240.900,146.866
H,gas,1600,245.058,149.641
H,gas,1800,249.215,152.090
H,gas,2000,253.372,154.280
H,gas,2200,257.529,156.261
H,gas,2400,261.687,158.069
H,gas,2600,265.844,159.733
H,gas,2800,270.001,161.274
H,gas,3000,274.158,162.708
H,gas,3200,278.315,164.049
H,gas,3400,282.473,165.309
H,gas,3500,284.551,165.912
O,gas,250,248.111,157.171
O,gas,298.15,249.174,161.060
O,gas,400,251.380,167.428
O,gas,500,253.514,172.191
O,gas,600,255.633,176.055
O,gas,700,257.743,179.307
O,gas,800,259.845,182.115
O,gas,900,261.940,184.583
O,gas,1000,264.032,186.786
O,gas,1200,268.213,190.598
O,gas,1400,272.387,193.815
O,gas,1600,276.556,196.599
O,gas,1800,280.723,199.052
O,gas,2000,284.888,201.247
O,gas,2200,289.053,203.232
O,gas,2400,293.221,205.045
O,gas,2600,297.392,206.714
O,gas,2800,301.567,208.261
O,gas,3000,305.750,209.704
O,gas,3200,309.943,211.057
O,gas,3400,314.147,212.331
O,gas,3500,316.255,212.942
NO,gas,250,89.823,205.470
NO,gas,298.15,91.264,210.744
NO,gas,400,94.306,219.520
NO,gas,500,97.326,226.257
NO,gas,600,100.412,231.880
NO,gas,700,103.575,236.755
NO,gas,800,106.816,241.081
NO,gas,900,110.126,244.980
NO,gas,1000,113.498,248.531
NO,gas,1200,120.378,254.801
NO,gas,1400,127.402,260.213
NO,gas,1600,134.544,264.981
NO,gas,1800,141.781,269.243
NO,gas,2000,149.095,273.095
NO,gas,2200,156.467,276.609
NO,gas,2400,163.887,279.836
NO,gas,2600,171.343,282.820
NO,gas,2800,178.827,285.593
NO,gas,3000,186.333,288.183
NO,gas,3200,193.858,290.611
NO,gas,3400,201.400,292.897
NO,gas,3500,205.177,293.992
CH4,gas,250,-76.280,180.228
CH4,gas,298.15,-74.600,186.370
CH4,gas,400,-70.734,197.490
CH4,gas,500,-66.388,207.162
CH4,gas,600,-61.426,216.191
CH4,gas,700,-55.853,224.771
CH4,gas,800,-49.715,232.958
CH4,gas,900,-43.070,240.780
CH4,gas,1000,-35.948,248.279
CH4,gas,1200,-20.419,262.414
CH4,gas,1400,-3.485,275.454
CH4,gas,1600,14.589,287.513
CH4,gas,1800,33.588,298.697
CH4,gas,2000,53.343,309.101
CH4,gas,2200,73.725,318.812
CH4,gas,2400,94.637,327.908
CH4,gas,2600,116.008,336.460
CH4,gas,2800,137.787,344.529
CH4,gas,3000,159.935,352.169
CH4,gas,3200,182.422,359.424
CH4,gas,3400,205.215,366.333
CH4,gas,3500,216.715,369.667
C2H2,gas,250,226.169,193.502
C2H2,gas,298.15,228.199,200.915
C2H2,gas,400,233.018,214.774
C2H2,gas,500,238.278,226.494
C2H2,gas,600,243.926,236.782
C2H2,gas,700,249.880,245.955
C2H2,gas,800,256.099,254.256
C2H2,gas,900,262.561,261.864
C2H2,gas,1000,269.248,268.907
C2H2,gas,1200,283.215,281.630
C2H2,gas,1400,297.862,292.913
C2H2,gas,1600,313.066,303.060
C2H2,gas,1800,328.726,312.280
C2H2,gas,2000,344.760,320.725
C2H2,gas,2200,361.101,328.512
C2H2,gas,2400,377.700,335.732
C2H2,gas,2600,394.516,342.462
C2H2,gas,2800,411.519,348.761
C2H2,gas,3000,428.687,354.684
C2H2,gas,3200,446.002,360.271
C2H2,gas,3400,463.451,365.560
C2H2,gas,3500,472.220,368.102
NH3,gas,250,-47.587,186.598
NH3,gas,298.15,-45.898,192.773
NH3,gas,400,-42.120,203.653
NH3,gas,500,-38.089,212.633
NH3,gas,600,-33.721,220.587
NH3,gas,700,-29.030,227.813
NH3,gas,800,-24.043,234.468
NH3,gas,900,-18.787,240.656
NH3,gas,1000,-13.269,246.467
NH3,gas,1200,-1.509,257.176
NH3,gas,1400,11.073,266.865
NH3,gas,1600,24.351,275.726
NH3,gas,1800,38.218,283.889
NH3,gas,2000,52.574,291.450
NH3,gas,2200,67.337,298.484
NH3,gas,2400,82.430,305.050
NH3,gas,2600,97.791,311.197
NH3,gas,2800,113.365,316.967
NH3,gas,3000,129.105,322.396
NH3,gas,3200,144.974,327.517
NH3,gas,3400,160.940,332.356
NH3,gas,3500,168.951,334.679
HCN,gas,250,129.134,195.677
HCN,gas,298.15,130.815,201.823
HCN,gas,400,134.644,212.846
HCN,gas,500,138.694,221.874
HCN,gas,600,142.976,229.675
HCN,gas,700,147.453,236.573
HCN,gas,800,152.103,242.779
HCN,gas,900,156.911,248.440
HCN,gas,1000,161.865,253.659
HCN,gas,1200,172.145,263.024
HCN,gas,1400,182.839,271.263
HCN,gas,1600,193.880,278.632
HCN,gas,1800,205.207,285.301
HCN,gas,2000,216.770,291.391
HCN,gas,2200,228.524,296.992
HCN,gas,2400,240.433,302.173
HCN,gas,2600,252.467,306.989
HCN,gas,2800,264.601,311.484
HCN,gas,3000,276.815,315.698
HCN,gas,3200,289.095,319.660
HCN,gas,3400,301.429,323.399
HCN,gas,3500,307.614,325.192
C(s),soot,250,-0.370,4.385
C(s),soot,298.15,0.000,5.734
C(s),soot,400,1.041,8.713
C(s),soot,500,2.366,11.659
C(s),soot,600,3.942,14.527
C(s),soot,700,5.716,17.258
C(s),soot,800,7.639,19.823
C(s),soot,900,9.673,22.217
C(s),soot,1000,11.794,24.451
C(s),soot,1200,16.226,28.489
C(s),soot,1400,20.845,32.047
C(s),soot,1600,25.615,35.231
C(s),soot,1800,30.507,38.111
C(s),soot,2000,35.497,40.740
C(s),soot,2200,40.568,43.156
C(s),soot,2400,45.706,45.391
C(s),soot,2600,50.901,47.470
C(s),soot,2800,56.147,49.414
C(s),soot,3000,61.441,51.240
C(s),soot,3200,66.781,52.963
C(s),soot,3400,72.168,54.596
C(s),soot,3500,74.879,55.382
C2H6,inlet,250,-86.246,
C2H6,inlet,298.15,-83.851,
C2H6,inlet,400,-77.868,
C2H6,inlet,500,-70.719,
C2H6,inlet,600,-62.352,
C2H6,inlet,700,-52.896,
C2H6,inlet,800,-42.512,
C2H6,inlet,900,-31.339,
C2H6,inlet,1000,-19.441,
C3H8,inlet,250,-107.150,
C3H8,inlet,298.15,-103.853,
C3H8,inlet,400,-95.301,
C3H8,inlet,500,-84.959,
C3H8,inlet,600,-72.888,
C3H8,inlet,700,-59.301,
C3H8,inlet,800,-44.405,
C3H8,inlet,900,-28.384,
C3H8,inlet,1000,-11.380,
CH3(CH2)6CH3(l),inlet,298.15,-250.1,
C2H5OH(l),inlet,298.15,-277.6,
H2O(l),inlet,298.15,-285.83,
