id,name,ra,dec,mag
alf-Ori,Betelgeuse,5.920,7.40,0.5
bet-Ori,Rigel,5.242,-8.20,0.1
gam-Ori,Bellatrix,5.418,6.35,1.6
del-Ori,Mintaka,5.533,-0.30,2.2
eps-Ori,Alnilam,5.603,-1.20,1.7
zet-Ori,Alnitak,5.680,-1.95,1.8
kap-Ori,Saiph,5.797,-9.67,2.1
lam-Ori,Meissa,5.585,9.93,3.4
iot-Ori,Hatysa,5.590,-5.92,2.8
eta-Ori,,5.408,-2.40,3.4
sig-Ori,,5.645,-2.60,3.8
tau-Ori,,5.293,-6.85,3.6
pi3-Ori,Tabit,4.830,6.97,3.2
pi2-Ori,,4.843,8.90,4.4
pi4-Ori,,4.853,5.60,3.7
pi5-Ori,,4.905,2.43,3.7
pi1-Ori,,4.915,10.15,4.7
pi6-Ori,,4.975,1.72,4.5
mu-Ori,,6.040,9.65,4.1
xi-Ori,,6.198,14.22,4.5
nu-Ori,,6.127,14.77,4.4
chi1-Ori,,5.907,20.28,4.4
phi1-Ori,,5.580,9.48,4.4
phi2-Ori,,5.615,9.28,4.1
42-Ori,,5.590,-4.83,4.6
alf-CMa,Sirius,6.752,-16.72,-1.5
bet-CMa,Mirzam,6.378,-17.95,2.0
del-CMa,Wezen,7.140,-26.40,1.8
eps-CMa,Adhara,6.977,-28.97,1.5
eta-CMa,Aludra,7.402,-29.30,2.4
zet-CMa,Furud,6.338,-30.07,3.0
omi2-CMa,,7.050,-23.83,3.0
gam-CMa,Muliphein,7.063,-15.63,4.1
sig-CMa,,7.028,-27.93,3.5
alf-CMi,Procyon,7.655,5.22,0.4
bet-CMi,Gomeisa,7.453,8.28,2.9
alf-Gem,Castor,7.577,31.88,1.6
bet-Gem,Pollux,7.755,28.03,1.1
gam-Gem,Alhena,6.628,16.40,1.9
del-Gem,Wasat,7.335,21.98,3.5
eps-Gem,Mebsuta,6.732,25.13,3.0
zet-Gem,Mekbuda,7.068,20.57,3.9
eta-Gem,Propus,6.248,22.50,3.3
mu-Gem,Tejat,6.383,22.52,2.9
xi-Gem,Alzirr,6.755,12.90,3.4
lam-Gem,,7.302,16.53,3.6
kap-Gem,,7.740,24.40,3.6
tau-Gem,,7.185,30.25,4.4
the-Gem,,6.880,33.97,3.6
alf-Tau,Aldebaran,4.598,16.52,0.9
bet-Tau,Elnath,5.438,28.60,1.7
zet-Tau,Tianguan,5.627,21.15,3.0
gam-Tau,Prima Hyadum,4.330,15.63,3.6
del-Tau,,4.382,17.55,3.8
eps-Tau,Ain,4.477,19.18,3.5
the2-Tau,Chamukuy,4.478,15.87,3.4
the1-Tau,,4.477,15.97,3.8
lam-Tau,,4.012,12.48,3.4
xi-Tau,,3.453,9.73,3.7
tau-Tau,,4.703,22.95,4.3
eta-Tau,Alcyone,3.791,24.11,2.9
27-Tau,Atlas,3.819,24.05,3.6
17-Tau,Electra,3.748,24.11,3.7
20-Tau,Maia,3.764,24.37,3.9
23-Tau,Merope,3.772,23.95,4.2
19-Tau,Taygeta,3.753,24.47,4.3
28-Tau,Pleione,3.820,24.14,5.1
16-Tau,Celaeno,3.747,24.29,5.5
21-Tau,Asterope,3.765,24.55,5.8
alf-Aur,Capella,5.278,46.00,0.1
bet-Aur,Menkalinan,5.992,44.95,1.9
the-Aur,Mahasim,5.995,37.22,2.6
iot-Aur,Hassaleh,4.950,33.17,2.7
eps-Aur,Almaaz,5.033,43.82,3.0
eta-Aur,Haedus,5.108,41.23,3.2
zet-Aur,Saclateni,5.042,41.08,3.8
alf-Per,Mirfak,3.405,49.87,1.8
bet-Per,Algol,3.137,40.95,2.1
gam-Per,,3.080,53.50,2.9
del-Per,,3.715,47.78,3.0
eps-Per,,3.965,40.02,2.9
zet-Per,,3.902,31.88,2.9
eta-Per,Miram,2.845,55.90,3.8
xi-Per,Menkib,3.983,35.78,4.0
rho-Per,,3.087,38.83,3.4
kap-Per,Misam,3.158,44.85,3.8
alf-Cas,Schedar,0.675,56.53,2.2
bet-Cas,Caph,0.153,59.15,2.3
gam-Cas,Navi,0.945,60.72,2.2
del-Cas,Ruchbah,1.430,60.23,2.7
eps-Cas,Segin,1.907,63.67,3.4
eta-Cas,Achird,0.818,57.82,3.4
alf-And,Alpheratz,0.140,29.08,2.1
bet-And,Mirach,1.162,35.62,2.1
gam-And,Almach,2.065,42.33,2.1
del-And,,0.655,30.87,3.3
mu-And,,0.947,38.50,3.9
nu-And,,0.830,41.08,4.5
alf-Peg,Markab,23.080,15.20,2.5
bet-Peg,Scheat,23.063,28.08,2.4
gam-Peg,Algenib,0.220,15.18,2.8
eps-Peg,Enif,21.737,9.87,2.4
zet-Peg,Homam,22.692,10.83,3.4
the-Peg,Biham,22.170,6.20,3.5
eta-Peg,Matar,22.717,30.22,2.9
mu-Peg,Sadalbari,22.833,24.60,3.5
alf-Ari,Hamal,2.120,23.47,2.0
bet-Ari,Sheratan,1.910,20.80,2.6
gam-Ari,Mesarthim,1.892,19.30,3.9
41-Ari,Bharani,2.833,27.27,3.6
alf-Tri,Mothallah,1.885,29.58,3.4
bet-Tri,,2.158,34.98,3.0
gam-Tri,,2.288,33.85,4.0
alf-Cet,Menkar,3.038,4.08,2.5
bet-Cet,Diphda,0.727,-17.98,2.0
gam-Cet,,2.722,3.23,3.5
del-Cet,,2.658,0.33,4.1
omi-Cet,Mira,2.322,-2.98,3.0
zet-Cet,Baten Kaitos,1.858,-10.33,3.7
tau-Cet,,1.735,-15.93,3.5
eta-Cet,,1.143,-10.18,3.5
the-Cet,,1.400,-8.18,3.6
alf-Lep,Arneb,5.545,-17.82,2.6
bet-Lep,Nihal,5.470,-20.77,2.8
eps-Lep,,5.092,-22.37,3.2
mu-Lep,,5.215,-16.20,3.3
zet-Lep,,5.783,-14.82,3.5
gam-Lep,,5.742,-22.45,3.6
del-Lep,,5.855,-20.88,3.8
alf-UMa,Dubhe,11.062,61.75,1.8
bet-UMa,Merak,11.030,56.38,2.4
gam-UMa,Phecda,11.897,53.70,2.4
del-UMa,Megrez,12.257,57.03,3.3
eps-UMa,Alioth,12.900,55.97,1.8
zet-UMa,Mizar,13.398,54.93,2.2
eta-UMa,Alkaid,13.792,49.32,1.9
80-UMa,Alcor,13.420,54.98,4.0
psi-UMa,,11.162,44.50,3.0
mu-UMa,Tania Australis,10.372,41.50,3.1
iot-UMa,Talitha,8.987,48.03,3.1
the-UMa,,9.548,51.68,3.2
omi-UMa,Muscida,8.505,60.72,3.4
alf-UMi,Polaris,2.530,89.27,2.0
bet-UMi,Kochab,14.845,74.15,2.1
gam-UMi,Pherkad,15.345,71.83,3.0
del-UMi,Yildun,17.537,86.58,4.4
eps-UMi,,16.767,82.03,4.2
zet-UMi,,15.735,77.80,4.3
eta-UMi,,16.292,75.75,5.0
alf-Cep,Alderamin,21.310,62.58,2.5
bet-Cep,Alfirk,21.478,70.57,3.2
gam-Cep,Errai,23.655,77.63,3.2
zet-Cep,,22.182,58.20,3.4
iot-Cep,,22.828,66.20,3.5
mu-Cep,Garnet Star,21.725,58.78,4.1
gam-Dra,Eltanin,17.943,51.48,2.2
bet-Dra,Rastaban,17.507,52.30,2.8
xi-Dra,Grumium,17.892,56.87,3.7
del-Dra,Altais,19.210,67.67,3.1
chi-Dra,,18.352,72.73,3.6
zet-Dra,Aldhibah,17.147,65.72,3.2
eta-Dra,Athebyne,16.400,61.52,2.7
iot-Dra,Edasich,15.415,58.97,3.3
alf-Dra,Thuban,14.073,64.38,3.7
kap-Dra,,12.558,69.78,3.9
lam-Dra,Giausar,11.523,69.33,3.8
alf-Leo,Regulus,10.140,11.97,1.4
bet-Leo,Denebola,11.818,14.57,2.1
gam-Leo,Algieba,10.333,19.83,2.0
del-Leo,Zosma,11.235,20.52,2.6
eps-Leo,,9.765,23.77,3.0
zet-Leo,Adhafera,10.278,23.42,3.4
eta-Leo,,10.122,16.77,3.5
the-Leo,Chertan,11.237,15.43,3.3
mu-Leo,Rasalas,9.880,26.00,3.9
alf-Cnc,Acubens,8.975,11.85,4.3
bet-Cnc,Tarf,8.275,9.18,3.5
del-Cnc,Asellus Australis,8.745,18.15,3.9
gam-Cnc,Asellus Borealis,8.722,21.47,4.7
iot-Cnc,,8.778,28.77,4.0
alf-Vir,Spica,13.420,-11.17,1.0
gam-Vir,Porrima,12.695,-1.45,2.7
eps-Vir,Vindemiatrix,13.037,10.97,2.8
del-Vir,Minelauva,12.927,3.40,3.4
zet-Vir,Heze,13.578,-0.60,3.4
bet-Vir,Zavijava,11.845,1.77,3.6
gam-Crv,Gienah,12.263,-17.55,2.6
bet-Crv,Kraz,12.573,-23.40,2.7
del-Crv,Algorab,12.498,-16.52,2.9
eps-Crv,,12.168,-22.62,3.0
alf-Boo,Arcturus,14.262,19.18,-0.1
eps-Boo,Izar,14.750,27.07,2.4
eta-Boo,Muphrid,13.912,18.40,2.7
gam-Boo,Seginus,14.535,38.30,3.0
del-Boo,,15.258,33.32,3.5
bet-Boo,Nekkar,15.032,40.38,3.5
rho-Boo,,14.530,30.37,3.6
alf-CrB,Alphecca,15.578,26.72,2.2
bet-CrB,Nusakan,15.463,29.10,3.7
gam-CrB,,15.712,26.30,3.8
the-CrB,,15.548,31.37,4.1
del-CrB,,15.827,26.07,4.6
eps-CrB,,15.960,26.88,4.1
alf-Her,Rasalgethi,17.243,14.38,3.3
bet-Her,Kornephoros,16.503,21.48,2.8
zet-Her,,16.688,31.60,2.8
eta-Her,,16.715,38.92,3.5
pi-Her,,17.250,36.82,3.2
eps-Her,,17.005,30.93,3.9
del-Her,Sarin,17.250,24.83,3.1
alf-Lyr,Vega,18.615,38.78,0.0
bet-Lyr,Sheliak,18.835,33.37,3.5
gam-Lyr,Sulafat,18.982,32.68,3.3
del-Lyr,,18.908,36.90,4.3
zet-Lyr,,18.747,37.60,4.3
eps-Lyr,Double Double,18.738,39.67,4.7
alf-Cyg,Deneb,20.690,45.28,1.3
bet-Cyg,Albireo,19.512,27.97,3.1
gam-Cyg,Sadr,20.370,40.25,2.2
del-Cyg,Fawaris,19.750,45.13,2.9
eps-Cyg,Aljanah,20.770,33.97,2.5
zet-Cyg,,21.215,30.23,3.2
eta-Cyg,,19.938,35.08,3.9
iot-Cyg,,19.495,51.73,3.8
alf-Aql,Altair,19.847,8.87,0.8
bet-Aql,Alshain,19.922,6.40,3.7
gam-Aql,Tarazed,19.772,10.62,2.7
del-Aql,,19.425,3.12,3.4
zet-Aql,Okab,19.090,13.87,3.0
the-Aql,,20.188,-0.82,3.2
lam-Aql,,19.103,-4.88,3.4
alf-Oph,Rasalhague,17.582,12.57,2.1
bet-Oph,Cebalrai,17.725,4.57,2.8
eta-Oph,Sabik,17.173,-15.72,2.4
zet-Oph,,16.620,-10.57,2.6
del-Oph,Yed Prior,16.238,-3.70,2.7
kap-Oph,,16.962,9.37,3.2
alf-Lib,Zubenelgenubi,14.848,-16.03,2.8
bet-Lib,Zubeneschamali,15.283,-9.38,2.6
sig-Lib,Brachium,15.068,-25.28,3.3
gam-Lib,,15.592,-14.78,3.9
alf-Sco,Antares,16.490,-26.43,1.0
bet-Sco,Acrab,16.090,-19.80,2.6
del-Sco,Dschubba,16.005,-22.62,2.3
pi-Sco,Fang,15.982,-26.12,2.9
sig-Sco,Alniyat,16.353,-25.60,2.9
tau-Sco,,16.598,-28.22,2.8
eps-Sco,Larawag,16.837,-34.30,2.3
mu-Sco,,16.865,-38.05,3.0
zet-Sco,,16.910,-42.37,3.6
eta-Sco,,17.203,-43.23,3.3
the-Sco,Sargas,17.622,-43.00,1.9
iot-Sco,,17.793,-40.13,3.0
kap-Sco,,17.708,-39.03,2.4
lam-Sco,Shaula,17.560,-37.10,1.6
ups-Sco,Lesath,17.513,-37.30,2.7
eps-Sgr,Kaus Australis,18.403,-34.38,1.8
sig-Sgr,Nunki,18.922,-26.30,2.1
zet-Sgr,Ascella,19.043,-29.88,2.6
del-Sgr,Kaus Media,18.350,-29.83,2.7
lam-Sgr,Kaus Borealis,18.467,-25.42,2.8
gam-Sgr,Alnasl,18.097,-30.42,3.0
phi-Sgr,,18.762,-26.98,3.2
tau-Sgr,,19.115,-27.67,3.3
alf-Cap,Algedi,20.302,-12.55,3.6
bet-Cap,Dabih,20.350,-14.78,3.1
del-Cap,Deneb Algedi,21.783,-16.13,2.9
zet-Cap,,21.445,-22.42,3.7
ome-Cap,,20.863,-26.92,4.1
the-Cap,,21.098,-17.23,4.1
alf-Cru,Acrux,12.443,-63.10,0.8
bet-Cru,Mimosa,12.795,-59.68,1.3
gam-Cru,Gacrux,12.520,-57.12,1.6
del-Cru,Imai,12.252,-58.75,2.8
eps-Cru,Ginan,12.357,-60.40,3.6
alf-Cen,Rigil Kentaurus,14.660,-60.83,-0.3
bet-Cen,Hadar,14.063,-60.37,0.6
eps-Cen,,13.665,-53.47,2.3
gam-Cen,,12.692,-48.97,2.2
zet-Cen,,13.925,-47.28,2.6
eta-Cen,,14.592,-42.15,2.3
the-Cen,Menkent,14.112,-36.37,2.1
alf-Car,Canopus,6.400,-52.70,-0.7
bet-Car,Miaplacidus,9.220,-69.72,1.7
eps-Car,Avior,8.375,-59.52,1.9
iot-Car,Aspidiske,9.285,-59.28,2.2
the-Car,,10.717,-64.40,2.8
gam-Vel,Regor,8.158,-47.33,1.8
del-Vel,Alsephina,8.745,-54.72,2.0
lam-Vel,Suhail,9.133,-43.43,2.2
kap-Vel,Markeb,9.368,-55.02,2.5
mu-Vel,,10.780,-49.42,2.7
alf-TrA,Atria,16.812,-69.03,1.9
bet-TrA,,15.918,-63.43,2.8
gam-TrA,,15.315,-68.68,2.9
alf-Eri,Achernar,1.628,-57.23,0.5
bet-Eri,Cursa,5.130,-5.08,2.8
gam-Eri,Zaurak,3.967,-13.52,3.0
the-Eri,Acamar,2.972,-40.30,2.9
eps-Eri,Ran,3.548,-9.45,3.7
alf-PsA,Fomalhaut,22.962,-29.62,1.2
alf-Hya,Alphard,9.460,-8.67,2.0
alf-Gru,Alnair,22.137,-46.97,1.7
bet-Gru,Tiaki,22.712,-46.88,2.1
alf-Pav,Peacock,20.427,-56.73,1.9
alf-Phe,Ankaa,0.438,-42.30,2.4
zet-Pup,Naos,8.060,-40.00,2.2
alf-Col,Phact,5.660,-34.07,2.6
alf-Aqr,Sadalmelik,22.097,-0.32,2.9
bet-Aqr,Sadalsuud,21.527,-5.57,2.9
alf-CVn,Cor Caroli,12.933,38.32,2.9
alf-Ser,Unukalhai,15.738,6.43,2.6
M31,Andromeda Galaxy,0.712,41.27,3.4
M42,Orion Nebula,5.588,-5.38,4.0
M44,Beehive Cluster,8.673,19.67,3.7
M13,Hercules Cluster,16.695,36.47,5.8
M33,Triangulum Galaxy,1.563,30.67,5.7
M35,M35,6.148,24.33,5.3
M41,M41,6.767,-20.75,4.5
M1,Crab Nebula,5.575,22.02,8.4
M57,Ring Nebula,18.893,33.03,8.8
M8,Lagoon Nebula,18.060,-24.38,6.0
M51,Whirlpool Galaxy,13.498,47.20,8.4
M81,Bode's Galaxy,9.927,69.07,6.9
NGC869,Double Cluster,2.317,57.13,3.7
