F$ million,Farming,Manufacturing,Construction,Hotels,Transport,Services,Tourism,Unskilled,Skilled,Capital,Land,Rural,Urban poor,Urban rich,Government,Savings,World
Farming,90,560,,110,,20,20,,,,,290,170,110,,,260
Manufacturing,110,260,230,190,50,170,130,,,,,380,330,370,,130,1050
Construction,,20,40,50,20,120,,,,,,,,,110,1090,
Hotels,,,,,,60,1560,,,,,30,50,260,,,
Transport,60,130,40,50,90,190,690,,,,,110,140,220,40,,170
Services,70,280,130,210,220,640,280,,,,,520,620,1280,530,140,380
Tourism,,,,,,,,,,,,,,,,,3000
Unskilled,520,330,220,330,190,560,,,,,,,,,180,,
Skilled,50,230,110,170,240,1230,,,,,,,,,820,,
Capital,360,540,280,320,390,1370,,,,,,,,,,,
Land,230,,,50,,,,,,,,,,,,,
Rural,,,,,,,,890,160,130,250,,30,110,130,,330
Urban poor,,,,,,,,1120,290,60,,,,,110,,310
Urban rich,,,,,,,,320,2400,1710,,,,,40,,160
Government,-30,170,70,190,110,380,190,,,380,30,70,110,560,,,210
Savings,,,,,,,,,,420,,240,20,790,290,,460
World,170,880,330,290,620,560,130,,,560,,390,420,930,190,860,
