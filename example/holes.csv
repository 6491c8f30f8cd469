name,x_m,y_m,group,max_c
B01,0,0,core,
B02,4,0,core,
B03,2,3.46,core,
B04,-2,3.46,core,
B05,-4,0,core,
B06,-2,-3.46,core,
B07,2,-3.46,core,
B08,8,0,core,
B09,6,3.46,core,
B10,4,6.93,core,
B11,0,6.93,core,
B12,-4,6.93,core,
B13,-6,3.46,core,
B14,-8,0,core,
B15,-6,-3.46,core,
B16,-4,-6.93,core,
B17,0,-6.93,core,
B18,4,-6.93,core,
B19,6,-3.46,core,
B20,12,0,middle,
B21,10,3.46,middle,
B22,8,6.93,middle,
B23,6,10.39,middle,
B24,2,10.39,middle,
B25,-2,10.39,middle,
B26,-6,10.39,middle,
B27,-8,6.93,middle,
B28,-10,3.46,middle,
B29,-12,0,middle,
B30,-10,-3.46,middle,
B31,-8,-6.93,middle,
B32,-6,-10.39,middle,
B33,-2,-10.39,middle,
B34,2,-10.39,middle,
B35,6,-10.39,middle,
B36,8,-6.93,middle,
B37,10,-3.46,middle,
B38,16,0,edge,55
B39,14,3.46,edge,55
B40,12,6.93,edge,55
B41,10,10.39,edge,55
B42,8,13.86,edge,55
B43,4,13.86,edge,55
B44,0,13.86,edge,55
B45,-4,13.86,edge,55
B46,-8,13.86,edge,55
B47,-10,10.39,edge,55
B48,-12,6.93,edge,55
B49,-14,3.46,edge,55
B50,-16,0,edge,55
B51,-14,-3.46,edge,55
B52,-12,-6.93,edge,55
B53,-10,-10.39,edge,55
B54,-8,-13.86,edge,55
B55,-4,-13.86,edge,55
B56,0,-13.86,edge,55
B57,4,-13.86,edge,55
B58,8,-13.86,edge,55
B59,10,-10.39,edge,55
B60,12,-6.93,edge,55
B61,14,-3.46,edge,55
