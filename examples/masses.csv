element,mass
Be,9.0122
B,10.81
C,12.011
N,14.007
O,15.999
Mg,24.305
Al,26.982
Si,28.085
P,30.974
S,32.06
Ti,47.867
V,50.942
Cr,51.996
Mn,54.938
Fe,55.845
Co,58.933
Ni,58.693
Cu,63.546
Zn,65.38
Zr,91.224
Nb,92.906
Mo,95.95
Pd,106.42
Ag,107.87
Sn,118.71
Hf,178.49
Ta,180.95
W,183.84
Pt,195.08
Au,196.97
