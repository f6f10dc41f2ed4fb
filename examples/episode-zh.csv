time,东城,西城,朝阳,海淀,丰台,石景山,房山,大兴,通州,顺义,昌平,门头沟,平谷,怀柔,密云,延庆
2027-01-08T06:00,48,47,49,47,48,47,55,58,56,45,46,45,44,43,43,45
2027-01-08T07:00,51,50,51,47,50,48,56,60,57,44,46,46,46,43,44,42
2027-01-08T08:00,51,51,51,48,53,48,58,62,57,46,46,45,45,43,45,42
2027-01-08T09:00,49,51,51,49,52,48,61,63,59,45,46,45,46,45,43,44
2027-01-08T10:00,53,49,52,48,55,50,61,70,61,46,44,47,48,46,45,45
2027-01-08T11:00,51,52,58,51,56,52,68,82,68,46,46,45,47,46,44,42
2027-01-08T12:00,53,53,61,51,59,50,78,92,75,46,45,45,49,43,43,44
2027-01-08T13:00,58,61,63,54,68,53,90,111,87,49,46,47,48,46,46,44
2027-01-08T14:00,62,62,72,56,73,58,100,129,110,52,51,48,53,46,46,46
2027-01-08T15:00,72,69,83,63,89,63,122,165,131,55,52,51,55,47,45,47
2027-01-08T16:00,85,79,103,71,103,65,153,188,160,60,52,52,59,48,48,48
2027-01-08T17:00,94,91,121,75,124,74,180,231,189,65,60,56,65,48,50,49
2027-01-08T18:00,113,111,132,87,142,88,210,256,207,72,65,63,69,53,52,48
2027-01-08T19:00,132,128,160,103,158,103,237,269,232,83,73,70,81,57,56,51
2027-01-08T20:00,155,144,172,125,178,122,243,305,255,90,80,78,92,61,60,55
2027-01-08T21:00,165,164,189,140,195,130,260,317,275,106,94,90,104,65,63,64
2027-01-08T22:00,181,183,197,157,211,150,276,309,297,112,102,95,108,69,72,65
2027-01-08T23:00,198,186,210,163,217,156,283,335,291,122,108,105,115,74,78,74
2027-01-09T00:00,204,200,222,170,222,170,292,339,311,132,113,116,127,84,82,79
2027-01-09T01:00,202,207,216,183,232,180,289,323,304,133,127,124,128,86,88,79
2027-01-09T02:00,207,196,215,187,231,183,293,344,314,131,122,129,137,93,89,82
2027-01-09T03:00,204,202,217,196,236,188,289,326,307,141,126,130,136,93,94,84
2027-01-09T04:00,213,202,216,184,227,181,288,347,308,142,134,131,137,98,96,89
2027-01-09T05:00,214,211,228,193,231,182,307,334,303,135,137,127,135,97,97,87
2027-01-09T06:00,212,207,216,199,222,195,291,325,323,142,130,131,137,98,92,91
2027-01-09T07:00,222,212,232,200,229,194,307,337,304,140,138,128,139,99,95,85
2027-01-09T08:00,216,205,231,195,227,194,302,330,323,143,137,134,138,97,94,88
2027-01-09T09:00,221,205,216,194,230,187,301,327,306,132,133,132,137,90,94,88
2027-01-09T10:00,209,196,227,187,230,174,302,321,311,130,123,126,134,89,84,NA
2027-01-09T11:00,202,189,214,180,227,174,288,335,314,127,112,107,119,77,76,NA
2027-01-09T12:00,187,177,206,155,207,148,277,324,286,107,90,93,105,59,55,NA
2027-01-09T13:00,147,143,176,118,188,115,261,298,270,84,69,63,82,42,39,40
2027-01-09T14:00,106,106,142,78,139,76,213,280,221,59,42,42,55,29,28,29
2027-01-09T15:00,68,66,98,46,94,48,165,222,173,37,31,30,38,24,22,22
2027-01-09T16:00,40,41,57,31,58,31,102,151,99,26,23,22,27,20,20,20
2027-01-09T17:00,28,28,37,23,36,24,56,84,58,22,20,21,22,18,19,19
2027-01-09T18:00,22,21,25,20,26,20,34,48,37,20,19,18,19,18,19,18
2027-01-09T19:00,20,20,21,19,21,19,26,31,25,19,18,18,18,18,18,18
2027-01-09T20:00,19,18,19,19,19,19,22,23,21,18,18,18,19,18,18,18
2027-01-09T21:00,19,18,19,18,19,18,19,21,20,17,19,18,18,18,18,17
2027-01-09T22:00,18,19,18,18,18,18,19,20,18,18,17,18,19,19,17,18
2027-01-09T23:00,17,18,19,18,19,19,19,18,19,19,19,17,17,18,18,18
2027-01-10T00:00,17,18,18,18,18,18,18,18,18,17,17,18,18,18,18,18
2027-01-10T01:00,17,18,17,19,18,18,18,18,18,18,18,18,18,18,18,18
2027-01-10T02:00,18,18,18,18,18,18,19,18,18,19,18,18,18,18,18,18
2027-01-10T03:00,18,18,18,18,18,18,19,18,18,18,18,17,19,17,17,19
2027-01-10T04:00,17,18,18,18,18,19,18,18,18,18,18,17,18,17,17,17
2027-01-10T05:00,19,18,18,18,19,18,18,18,17,18,18,18,18,19,18,18
