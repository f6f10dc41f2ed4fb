time,Fangshan,Daxing,Miyun
2027-01-08T12:00,90,85,30
2027-01-08T13:00,95,90,32
2027-01-08T14:00,105,100,35
2027-01-08T15:00,120,110,35
2027-01-08T16:00,130,125,40
2027-01-08T17:00,145,140,42
2027-01-08T18:00,170,160,45
2027-01-08T19:00,190,185,45
2027-01-08T20:00,210,200,50
2027-01-08T21:00,220,215,48
