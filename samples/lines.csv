constellation,stars
Orion,lam-Ori alf-Ori zet-Ori kap-Ori bet-Ori del-Ori gam-Ori lam-Ori
Orion,del-Ori eps-Ori zet-Ori
Orion,gam-Ori pi3-Ori
Orion,pi1-Ori pi2-Ori pi3-Ori pi4-Ori pi5-Ori
Orion,alf-Ori mu-Ori xi-Ori chi1-Ori
Canis Major,bet-CMa alf-CMa omi2-CMa del-CMa eta-CMa
Canis Major,del-CMa eps-CMa zet-CMa
Canis Major,alf-CMa gam-CMa
Canis Minor,alf-CMi bet-CMi
Gemini,eta-Gem mu-Gem eps-Gem tau-Gem alf-Gem bet-Gem del-Gem zet-Gem gam-Gem
Gemini,del-Gem lam-Gem xi-Gem
Taurus,zet-Tau alf-Tau the2-Tau gam-Tau del-Tau eps-Tau tau-Tau bet-Tau
Taurus,gam-Tau lam-Tau xi-Tau
Auriga,alf-Aur bet-Aur the-Aur bet-Tau iot-Aur eta-Aur alf-Aur
Perseus,eta-Per gam-Per alf-Per del-Per eps-Per xi-Per zet-Per
Perseus,alf-Per kap-Per bet-Per rho-Per
Cassiopeia,bet-Cas alf-Cas gam-Cas del-Cas eps-Cas
Andromeda,alf-And del-And bet-And gam-And
Andromeda,bet-And mu-And nu-And
Pegasus,alf-Peg bet-Peg alf-And gam-Peg alf-Peg zet-Peg the-Peg eps-Peg
Pegasus,eta-Peg bet-Peg mu-Peg
Aries,41-Ari alf-Ari bet-Ari gam-Ari
Triangulum,alf-Tri bet-Tri gam-Tri alf-Tri
Cetus,alf-Cet gam-Cet del-Cet omi-Cet zet-Cet tau-Cet bet-Cet eta-Cet the-Cet zet-Cet
Lepus,alf-Lep mu-Lep eps-Lep bet-Lep gam-Lep del-Lep zet-Lep alf-Lep bet-Lep
Ursa Major,eta-UMa zet-UMa eps-UMa del-UMa alf-UMa bet-UMa gam-UMa del-UMa
Ursa Minor,alf-UMi del-UMi eps-UMi zet-UMi bet-UMi gam-UMi eta-UMi zet-UMi
Cepheus,bet-Cep gam-Cep iot-Cep zet-Cep alf-Cep bet-Cep iot-Cep
Draco,xi-Dra gam-Dra bet-Dra xi-Dra del-Dra chi-Dra zet-Dra eta-Dra iot-Dra alf-Dra kap-Dra lam-Dra
Leo,eps-Leo mu-Leo zet-Leo gam-Leo eta-Leo alf-Leo the-Leo bet-Leo del-Leo gam-Leo
Cancer,alf-Cnc del-Cnc bet-Cnc
Cancer,del-Cnc gam-Cnc iot-Cnc
Virgo,bet-Vir gam-Vir del-Vir eps-Vir
Virgo,gam-Vir alf-Vir zet-Vir del-Vir
Corvus,gam-Crv del-Crv bet-Crv eps-Crv gam-Crv
Bootes,eta-Boo alf-Boo eps-Boo del-Boo bet-Boo gam-Boo rho-Boo alf-Boo
Corona Borealis,the-CrB bet-CrB alf-CrB gam-CrB del-CrB eps-CrB
Hercules,eps-Her zet-Her eta-Her pi-Her eps-Her del-Her alf-Her bet-Her zet-Her
Lyra,alf-Lyr zet-Lyr bet-Lyr gam-Lyr del-Lyr zet-Lyr
Cygnus,alf-Cyg gam-Cyg eta-Cyg bet-Cyg
Cygnus,iot-Cyg del-Cyg gam-Cyg eps-Cyg zet-Cyg
Aquila,the-Aql bet-Aql alf-Aql gam-Aql zet-Aql del-Aql the-Aql
Aquila,del-Aql lam-Aql
Ophiuchus,alf-Oph bet-Oph eta-Oph zet-Oph del-Oph kap-Oph alf-Oph
Libra,sig-Lib alf-Lib bet-Lib gam-Lib alf-Lib
Scorpius,bet-Sco del-Sco pi-Sco
Scorpius,del-Sco sig-Sco alf-Sco tau-Sco eps-Sco mu-Sco zet-Sco eta-Sco the-Sco iot-Sco kap-Sco lam-Sco
Sagittarius,del-Sgr gam-Sgr eps-Sgr del-Sgr lam-Sgr phi-Sgr sig-Sgr tau-Sgr zet-Sgr eps-Sgr
Sagittarius,phi-Sgr zet-Sgr
Capricornus,alf-Cap bet-Cap ome-Cap zet-Cap del-Cap the-Cap bet-Cap
Crux,alf-Cru gam-Cru
Crux,bet-Cru del-Cru
Centaurus,alf-Cen bet-Cen eps-Cen gam-Cen zet-Cen eps-Cen
Centaurus,zet-Cen eta-Cen the-Cen
Carina,alf-Car eps-Car iot-Car the-Car bet-Car
Vela,gam-Vel del-Vel kap-Vel mu-Vel lam-Vel gam-Vel
Triangulum Australe,alf-TrA bet-TrA gam-TrA alf-TrA
