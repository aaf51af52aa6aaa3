F$ million,Farming,Manufacturing,Construction,Hotels,Transport,Services,Tourism,Unskilled,Skilled,Capital,Land,Rural,Urban poor,Urban rich,Government,Savings,World,Duty,VAT
Farming,90,560,,110,,20,20,,,,,290,170,110,,,260,,
Manufacturing,110,260,230,190,50,170,130,,,,,350,300,340,,130,1050,,
Construction,,20,40,50,20,120,,,,,,,,,110,1090,,,
Hotels,,,,,,60,1560,,,,,30,50,260,,,,,
Transport,60,130,40,50,90,190,690,,,,,100,130,200,40,,170,,
Services,70,280,130,210,220,640,280,,,,,460,550,1130,530,140,380,,
Tourism,,,,,,,,,,,,,,,,,3000,,
Unskilled,520,330,220,330,190,560,,,,,,,,,180,,,,
Skilled,50,230,110,170,240,1230,,,,,,,,,820,,,,
Capital,360,540,280,320,390,1370,,,,,,,,,,,,,
Land,230,,,50,,,,,,,,,,,,,,,
Rural,,,,,,,,890,160,130,250,,30,110,130,,330,,
Urban poor,,,,,,,,1120,290,60,,,,,110,,310,,
Urban rich,,,,,,,,320,2400,1710,,,,,40,,160,,
Government,-40,36,37,146,8,44,,,,380,30,20,30,340,,,210,526,716
Savings,,,,,,,,,,420,,240,20,790,333,,460,,
World,170,880,330,290,620,560,130,,,560,,390,420,930,190,860,,,
Duty,10,44,33,44,62,56,13,,,,,39,42,140,,43,,,
VAT,,,,,,,177,,,,,111,148,280,,,,,
