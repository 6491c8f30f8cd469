month,kwh
2030-05,170000
2030-06,240000
2030-07,270000
2030-08,220000
2030-09,110000
2030-10,-40000
2030-11,-110000
2030-12,-170000
2031-01,-190000
2031-02,-160000
2031-03,-110000
2031-04,-20000
