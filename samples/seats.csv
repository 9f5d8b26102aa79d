seat,x,y,z,facing,recline
A1,-2.4,3.6,-2.19,16,30
A2,-1.8,3.6,-2.19,12,30
A3,-1.2,3.6,-2.19,8,30
A4,-0.6,3.6,-2.19,4,30
A5,0.6,3.6,-2.19,-4,30
A6,1.2,3.6,-2.19,-8,30
A7,1.8,3.6,-2.19,-12,30
A8,2.4,3.6,-2.19,-16,30
B1,-3.6,2.5,-1.83,21,27
B2,-3.0,2.5,-1.83,18,27
B3,-2.4,2.5,-1.83,14,27
B4,-1.8,2.5,-1.83,11,27
B5,-1.2,2.5,-1.83,7,27
B6,-0.6,2.5,-1.83,4,27
B7,0.6,2.5,-1.83,-4,27
B8,1.2,2.5,-1.83,-7,27
B9,1.8,2.5,-1.83,-11,27
B10,2.4,2.5,-1.83,-14,27
B11,3.0,2.5,-1.83,-18,27
B12,3.6,2.5,-1.83,-21,27
C1,-4.2,1.4,-1.46,22,24
C2,-3.6,1.4,-1.46,19,24
C3,-3.0,1.4,-1.46,16,24
C4,-2.4,1.4,-1.46,13,24
C5,-1.8,1.4,-1.46,10,24
C6,-1.2,1.4,-1.46,6,24
C7,-0.6,1.4,-1.46,3,24
C8,0.6,1.4,-1.46,-3,24
C9,1.2,1.4,-1.46,-6,24
C10,1.8,1.4,-1.46,-10,24
C11,2.4,1.4,-1.46,-13,24
C12,3.0,1.4,-1.46,-16,24
C13,3.6,1.4,-1.46,-19,24
C14,4.2,1.4,-1.46,-22,24
D1,-4.2,0.3,-1.10,20,21
D2,-3.6,0.3,-1.10,17,21
D3,-3.0,0.3,-1.10,14,21
D4,-2.4,0.3,-1.10,12,21
D5,-1.8,0.3,-1.10,9,21
D6,-1.2,0.3,-1.10,6,21
D7,1.2,0.3,-1.10,-6,21
D8,1.8,0.3,-1.10,-9,21
D9,2.4,0.3,-1.10,-12,21
D10,3.0,0.3,-1.10,-14,21
D11,3.6,0.3,-1.10,-17,21
D12,4.2,0.3,-1.10,-20,21
E1,-4.2,-0.8,-0.74,18,18
E2,-3.6,-0.8,-0.74,16,18
E3,-3.0,-0.8,-0.74,13,18
E4,-2.4,-0.8,-0.74,11,18
E5,-1.8,-0.8,-0.74,8,18
E6,-1.2,-0.8,-0.74,5,18
E7,1.2,-0.8,-0.74,-5,18
E8,1.8,-0.8,-0.74,-8,18
E9,2.4,-0.8,-0.74,-11,18
E10,3.0,-0.8,-0.74,-13,18
E11,3.6,-0.8,-0.74,-16,18
E12,4.2,-0.8,-0.74,-18,18
F1,-4.2,-1.9,-0.37,17,15
F2,-3.6,-1.9,-0.37,15,15
F3,-3.0,-1.9,-0.37,12,15
F4,-2.4,-1.9,-0.37,10,15
F5,-1.8,-1.9,-0.37,7,15
F6,-1.2,-1.9,-0.37,5,15
F7,-0.6,-1.9,-0.37,2,15
F8,0.6,-1.9,-0.37,-2,15
F9,1.2,-1.9,-0.37,-5,15
F10,1.8,-1.9,-0.37,-7,15
F11,2.4,-1.9,-0.37,-10,15
F12,3.0,-1.9,-0.37,-12,15
F13,3.6,-1.9,-0.37,-15,15
F14,4.2,-1.9,-0.37,-17,15
G1,-4.2,-3.0,-0.01,16,12
G2,-3.6,-3.0,-0.01,13,12
G3,-3.0,-3.0,-0.01,11,12
G4,-2.4,-3.0,-0.01,9,12
G5,-1.8,-3.0,-0.01,7,12
G6,-1.2,-3.0,-0.01,5,12
G7,-0.6,-3.0,-0.01,2,12
G8,0.6,-3.0,-0.01,-2,12
G9,1.2,-3.0,-0.01,-5,12
G10,1.8,-3.0,-0.01,-7,12
G11,2.4,-3.0,-0.01,-9,12
G12,3.0,-3.0,-0.01,-11,12
G13,3.6,-3.0,-0.01,-13,12
G14,4.2,-3.0,-0.01,-16,12
H1,-3.0,-4.1,0.35,11,9
H2,-2.4,-4.1,0.35,8,9
H3,-1.8,-4.1,0.35,6,9
H4,1.8,-4.1,0.35,-6,9
H5,2.4,-4.1,0.35,-8,9
H6,3.0,-4.1,0.35,-11,9
