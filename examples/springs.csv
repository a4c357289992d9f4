phase,energy_per_atom,brittle,Fe,Ni,Cr,Ti
Fe,0,no,1,,,
Ni,0,no,,1,,
Cr,0,no,,,1,
Ti,0,no,,,,1
FeNi,-0.07,no,1,1,,
FeNi3,-0.09,no,1,3,,
Fe3Ni,-0.02,no,3,1,,
sigma,0.01,yes,1,,1,
Ni3Ti,-0.5,no,,3,,1
NiTi,-0.4,no,,1,,1
Fe2Ti,-0.29,yes,2,,,1
Cr2Ti,-0.1,yes,,,2,1
