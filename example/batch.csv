vial,kind,name,expected,tolerance
1,blank,Reagent water,,0.05
2,standard,Nitrate 10 mg/L,10,5%
3,sample,North well,,
4,sample,South well,,
5,standard,Nitrate 10 mg/L,10,5%
6,sample,Creek inlet,,
7,sample,Creek outlet,,
8,standard,Nitrate 10 mg/L,10,5%
9,sample,Reservoir,,
10,standard,Nitrate 10 mg/L,10,5%
