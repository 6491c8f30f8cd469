month,kwh,network_c
2030-05,170000,55
2030-06,240000,65
2030-07,270000,70
2030-08,220000,65
2030-09,110000,55
2030-10,-40000,25
2030-11,-110000,22
2030-12,-170000,20
2031-01,-190000,18
2031-02,-160000,18
2031-03,-110000,16
2031-04,-20000,15
