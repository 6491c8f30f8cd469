// The owner's cases with `--store-first`, in the order of its steps in README.md.
import server/scenarios { CommandResult }
import ../main { Files, expect_output, expect_result }
import ../samples { loads_csv }
import ./sites { deep_site_json }

const core_and_edge_csv = """
  name,x_m,y_m,group
  A,0,0,core
  B,4,0,core
  C,-4.5,1,edge
  D,8.5,-0.5,edge
  E,2,5,edge

  """

const far_apart_csv = """
  name,x_m,y_m,group,max_c
  A,0,0,north,
  B,5,0,north,
  C,2000,0,old,
  D,4000,0,south,40

  """

const three_rings_csv = """
  name,x_m,y_m,group
  A,0,0,core
  B,3,0,core
  C,-3,1,middle
  D,6,-1,middle
  E,1,8,edge
  F,2,-8.5,edge
  G,12,2,edge

  """

test "heat that the first group can take alone goes to it alone, and drawing is as usual"
    with scenarios {
  loads = loads_csv([6000, 9000, 11_000, 8000, 1, 0, -2000, -4000, -9000, -3000, -1000, 0])
  expected = """
    month,request_kwh,load_core_kwh,load_edge_kwh,unmet_kwh,mean_wall_c,min_fluid_c,max_fluid_c
    2030-05,6000,6000,0,0,12.365,9.059,20.729
    2030-06,9000,9000,0,0,14.603,9.332,27.619
    2030-07,11000,11000,0,0,16.437,9.712,32.720
    2030-08,8000,8000,0,0,15.514,10.105,28.044
    2030-09,1,1,0,0,11.377,10.311,12.781
    2030-10,0,0,0,0,10.953,10.275,11.783
    2030-11,-2000,-901,-1099,0,9.554,8.762,9.446
    2030-12,-4000,-1741,-2259,0,8.073,7.039,7.273
    2031-01,-9000,-2050,-2820,-4130,7.148,6.001,6.168
    2031-02,-3000,-1222,-1778,0,7.765,7.038,7.135
    2031-03,-1000,-399,-601,0,8.674,8.419,8.460
    2031-04,0,0,0,0,9.201,9.188,9.208
    2031-05,0,0,0,0,9.234,9.218,9.248
    2031-06,0,0,0,0,9.247,9.226,9.265
    2031-07,0,0,0,0,9.251,9.230,9.271
    2031-08,0,0,0,0,9.250,9.230,9.271
    2031-09,0,0,0,0,9.246,9.228,9.267
    2031-10,0,0,0,0,9.241,9.224,9.261
    2031-11,0,0,0,0,9.235,9.220,9.254
    2031-12,0,0,0,0,9.229,9.215,9.247
    2032-01,0,0,0,0,9.222,9.209,9.240
    2032-02,0,0,0,0,9.216,9.203,9.232
    2032-03,0,0,0,0,9.210,9.197,9.225
    2032-04,0,0,0,0,9.203,9.192,9.218

    """
  files = Files { site: deep_site_json(1, 1), holes: core_and_edge_csv, loads }
  expect_output(files, "--report months --store-first core", expected)
}

test "the first group's name is compared exactly" with scenarios {
  holes = """
    name,x_m,y_m,group
    A,0,0,core
    B,6,0,Core
    C,6,5,Core

    """
  loads = loads_csv([4000, 7000, 8000, 6000, 2000, -500, -1500, -2500, -3000, -2000, -1000, 0])
  expected = """
    Year from  Stored  Unmet   Drawn  Unmet  Mean wall  Min fluid  Max fluid
                  kWh    kWh     kWh    kWh         °C         °C         °C
    2030-05    27,000      0  10,337    163       11.2        6.0       26.0
    2031-05    27,000      0  10,487     13       11.3        6.0       26.3
    2032-05    27,000      0  10,500      0       11.5        6.1       26.4
    2033-05         0      0       0      0        9.5        9.4        9.6
    All        81,000      0  31,324    176       10.9        6.0       26.4

    """
  files = Files { site: deep_site_json(3, 1), holes, loads }
  expect_output(files, "--report years --store-first Core", expected)
}

test "a month that the field can't meet is shared as it would be with no first group"
    with scenarios {
  holes = """
    name,x_m,y_m,group
    A,0,0,a
    B,2,0,b
    C,4,0.5,c
    D,0.5,2,c
    E,2.5,2,a
    F,4.5,3.8,b

    """
  loads = loads_csv([31_367, 34_900, 200_000, 20_000, 0, 0, 0, 0, 0, 0, 0, 0])
  expected = """
    month,request_kwh,load_a_kwh,load_b_kwh,load_c_kwh,unmet_kwh,mean_wall_c,min_fluid_c,max_fluid_c
    2030-05,31367,0,31366,1,0,26.859,12.478,69.999
    2030-06,34900,3328,27844,3728,0,33.719,23.963,69.999
    2030-07,200000,20177,20900,22952,135971,55.140,61.187,69.999
    2030-08,20000,0,20000,0,0,36.724,26.754,65.626
    2030-09,0,0,0,0,0,23.750,22.097,25.541
    2030-10,0,0,0,0,0,20.310,19.300,21.356
    2030-11,0,0,0,0,0,18.194,17.515,18.878
    2030-12,0,0,0,0,0,16.749,16.261,17.231
    2031-01,0,0,0,0,0,15.695,15.327,16.053
    2031-02,0,0,0,0,0,14.892,14.604,15.169
    2031-03,0,0,0,0,0,14.259,14.027,14.479
    2031-04,0,0,0,0,0,13.746,13.556,13.926

    """
  files = Files { site: deep_site_json(1, 0), holes, loads }
  expect_output(files, "--report months --store-first b", expected)
}

test "the others share what the first group can't take" with scenarios {
  loads = loads_csv([10_000, 20_001, 30_000, 90_000, 500, 0, -1500, -30_000, -700, 0, 0, 25_000])
  expected = """
    month,request_kwh,load_north_kwh,load_old_kwh,load_south_kwh,unmet_kwh,mean_wall_c,min_fluid_c,max_fluid_c
    2030-05,10000,0,10000,0,0,15.808,9.000,47.639
    2030-06,20001,3865,15149,987,0,23.247,12.814,69.999
    2030-07,30000,12384,14450,3166,0,31.117,21.476,69.999
    2030-08,90000,30276,14043,7784,37897,47.639,39.998,69.999
    2030-09,500,0,500,0,0,14.996,11.471,18.767
    2030-10,0,0,0,0,0,12.877,10.510,14.401
    2030-11,-1500,-795,-447,-258,0,10.950,9.097,11.375
    2030-12,-30000,-2902,-1607,-982,-24509,7.567,6.000,6.002
    2031-01,-700,-365,-204,-131,0,10.118,8.921,10.545
    2031-02,0,0,0,0,0,10.428,9.400,11.085
    2031-03,0,0,0,0,0,10.307,9.382,10.894
    2031-04,25000,7677,15342,1981,0,27.240,17.008,69.997

    """
  files = Files { site: deep_site_json(1, 0), holes: far_apart_csv, loads }
  expect_output(files, "--report months --store-first old", expected)
}

test "beside a first group, the others keep the proportions that they'd have without it"
    with scenarios {
  loads = loads_csv([20_000, 39_200, 49_300, 29_300, 3000, 0, -5000, 0, 0, 0, 0, 0])
  expected = """
    month,request_kwh,load_core_kwh,load_middle_kwh,load_edge_kwh,unmet_kwh,mean_wall_c,min_fluid_c,max_fluid_c
    2030-05,20000,20000,0,0,0,17.438,9.000,48.852
    2030-06,39200,28540,4132,6528,0,26.871,17.436,69.999
    2030-07,49300,26146,8809,14345,0,33.190,28.185,69.999
    2030-08,29300,24735,1713,2852,0,27.512,14.636,69.999
    2030-09,3000,3000,0,0,0,17.433,10.959,28.385
    2030-10,0,0,0,0,0,15.124,10.928,19.528
    2030-11,-5000,-1987,-1627,-1386,0,12.249,9.200,13.345
    2030-12,0,0,0,0,0,13.379,10.900,15.501
    2031-01,0,0,0,0,0,13.000,10.945,14.685
    2031-02,0,0,0,0,0,12.666,10.942,14.035
    2031-03,0,0,0,0,0,12.379,10.916,13.515
    2031-04,0,0,0,0,0,12.134,10.878,13.091

    """
  files = Files { site: deep_site_json(1, 0), holes: three_rings_csv, loads }
  expect_output(files, "--report months --store-first core", expected)
}

test "a first group's split barely moves with the holes reversed and 2 kWh more" with scenarios {
  holes = """
    name,x_m,y_m,group
    G,12,2,edge
    F,2,-8.5,edge
    E,1,8,edge
    D,6,-1,middle
    C,-3,1,middle
    B,3,0,core
    A,0,0,core

    """
  loads = loads_csv([20_002, 39_200, 49_300, 29_300, 3000, 0, -5000, 0, 0, 0, 0, 0])
  expected = """
    month,request_kwh,load_edge_kwh,load_middle_kwh,load_core_kwh,unmet_kwh,mean_wall_c,min_fluid_c,max_fluid_c
    2030-05,20002,0,0,20002,0,17.438,9.000,48.856
    2030-06,39200,6527,4133,28540,0,26.871,17.435,70.000
    2030-07,49300,14344,8810,26146,0,33.190,28.184,69.999
    2030-08,29300,2851,1714,24735,0,27.512,14.634,69.999
    2030-09,3000,0,0,3000,0,17.433,10.959,28.386
    2030-10,0,0,0,0,0,15.124,10.928,19.529
    2030-11,-5000,-1385,-1627,-1988,0,12.249,9.202,13.343
    2030-12,0,0,0,0,0,13.379,10.900,15.501
    2031-01,0,0,0,0,0,13.000,10.945,14.685
    2031-02,0,0,0,0,0,12.666,10.942,14.035
    2031-03,0,0,0,0,0,12.380,10.917,13.515
    2031-04,0,0,0,0,0,12.134,10.878,13.091

    """
  files = Files { site: deep_site_json(1, 0), holes, loads }
  expect_output(files, "--report months --store-first core", expected)
}

test "a first group leaves a neighbor with a tight limit room for its share" with scenarios {
  holes = """
    name,x_m,y_m,group,max_c
    A,0,0,core,
    B,3,0,core,
    C,-2.5,0.5,old,25
    E,1,9,edge,
    F,12,2,edge,

    """
  loads = loads_csv([39_500, 30_900, 24_300, 0, -1000, 0, 0, 0, 0, 0, 0, 0])
  expected = """
    month,request_kwh,load_core_kwh,load_old_kwh,load_edge_kwh,unmet_kwh,mean_wall_c,min_fluid_c,max_fluid_c
    2030-05,39500,30533,869,8098,0,31.871,15.277,70.000
    2030-06,30900,27518,259,3123,0,30.564,16.042,69.999
    2030-07,24300,24300,0,0,0,28.629,10.140,66.770
    2030-08,0,0,0,0,0,15.341,10.039,20.127
    2030-09,-1000,-552,-223,-225,0,13.288,9.704,15.829
    2030-10,0,0,0,0,0,12.965,10.221,15.110
    2030-11,0,0,0,0,0,12.453,10.304,14.065
    2030-12,0,0,0,0,0,12.069,10.342,13.328
    2031-01,0,0,0,0,0,11.769,10.352,12.779
    2031-02,0,0,0,0,0,11.525,10.342,12.355
    2031-03,0,0,0,0,0,11.322,10.320,12.016
    2031-04,0,0,0,0,0,11.150,10.291,11.739

    """
  files = Files { site: deep_site_json(1, 0), holes, loads }
  expect_output(files, "--report months --store-first core", expected)
}

test "beside a first group, the others keep their proportions with a network" with scenarios {
  loads = loads_csv(
    [15_000, 30_300, 9400, 2200, 0, 0, -800, 0, 0, 0, 0, 0],
    ["55", "55", "30", "15", "", "", "10", "", "", "", "", ""],
  )

  expected = """
    month,group,load_kwh,fluid_c,network_c
    2030-05,core,15000,38.889,55.000
    2030-05,middle,0,9.813,55.000
    2030-05,edge,0,9.002,55.000
    2030-06,core,21522,54.999,55.000
    2030-06,middle,3402,17.977,55.000
    2030-06,edge,5376,15.983,55.000
    2030-07,core,7324,29.999,30.000
    2030-07,middle,752,14.140,30.000
    2030-07,edge,1324,11.400,30.000
    2030-08,core,70,14.998,15.000
    2030-08,middle,530,13.481,15.000
    2030-08,edge,1600,11.944,15.000
    2030-09,core,0,13.360,
    2030-09,middle,0,12.016,
    2030-09,edge,0,10.100,
    2030-10,core,0,12.496,
    2030-10,middle,0,11.602,
    2030-10,edge,0,10.101,
    2030-11,core,-457,11.002,10.000
    2030-11,middle,-307,10.672,10.000
    2030-11,edge,-36,10.048,10.000
    2030-12,core,0,11.410,
    2030-12,middle,0,10.967,
    2030-12,edge,0,10.067,
    2031-01,core,0,11.140,
    2031-01,middle,0,10.787,
    2031-01,edge,0,10.032,
    2031-02,core,0,10.918,
    2031-02,middle,0,10.631,
    2031-02,edge,0,9.993,
    2031-03,core,0,10.737,
    2031-03,middle,0,10.499,
    2031-03,edge,0,9.954,
    2031-04,core,0,10.585,
    2031-04,middle,0,10.386,
    2031-04,edge,0,9.915,

    """
  files = Files { site: deep_site_json(1, 0), holes: three_rings_csv, loads }
  expect_output(files, "--report groups --store-first core", expected)
}

test "the first group takes what the network allows, and rests when it's too hot" with scenarios {
  loads = loads_csv(
    [5000, 15_000, 15_000, 4000, 9000, 0, -1000, -2000, 0, 0, 0, 0],
    ["45", "45", "35", "10.5", "", "", "9.5", "9", "", "", "", ""],
  )

  expected = """
    month,group,load_kwh,fluid_c,network_c
    2030-05,north,0,9.000,45.000
    2030-05,old,5000,28.319,45.000
    2030-05,south,0,9.000,45.000
    2030-06,north,4190,17.127,45.000
    2030-06,old,8998,45.000,45.000
    2030-06,south,1812,16.001,45.000
    2030-07,north,5997,21.268,35.000
    2030-07,old,5969,34.997,35.000
    2030-07,south,3034,21.170,35.000
    2030-08,north,83,10.498,10.500
    2030-08,old,0,12.263,10.500
    2030-08,south,127,10.498,10.500
    2030-09,north,0,9.951,
    2030-09,old,9000,45.926,
    2030-09,south,0,9.648,
    2030-10,north,0,9.741,
    2030-10,old,0,12.837,
    2030-10,south,0,9.465,
    2030-11,north,-56,9.500,9.500
    2030-11,old,-540,9.501,9.500
    2030-11,south,0,9.363,9.500
    2030-12,north,-261,9.002,9.000
    2030-12,old,-481,9.002,9.000
    2030-12,south,-77,9.001,9.000
    2031-01,north,0,9.403,
    2031-01,old,0,10.436,
    2031-01,south,0,9.234,
    2031-02,north,0,9.365,
    2031-02,old,0,10.262,
    2031-02,south,0,9.208,
    2031-03,north,0,9.330,
    2031-03,old,0,10.113,
    2031-03,south,0,9.185,
    2031-04,north,0,9.301,
    2031-04,old,0,9.994,
    2031-04,south,0,9.167,

    """
  files = Files { site: deep_site_json(1, 0), holes: far_apart_csv, loads }
  expect_output(files, "--report groups --store-first old", expected)
}

test "a first group's holes may lie either side of the network, which binds their mean"
    with scenarios {
  holes = """
    name,x_m,y_m,group
    A,0,0,core
    C,4,0.5,edge
    B,-3,0,core

    """
  loads = loads_csv(
    [8000, 24_000, 500, 0, 0, -1000, -4000, 0, 0, 0, 0, 0],
    ["50", "50", "50", "", "", "11", "10", "", "", "", "", ""],
  )

  expected = """
    month,hole,wall_c,fluid_c
    2030-05,A,20.378,24.941
    2030-05,C,9.182,9.182
    2030-05,B,20.378,24.941
    2030-06,A,38.830,50.091
    2030-06,C,21.477,26.333
    2030-06,B,38.646,49.907
    2030-07,A,14.960,15.245
    2030-07,C,11.572,11.572
    2030-07,B,14.622,14.907
    2030-08,A,12.625,12.625
    2030-08,C,11.106,11.106
    2030-08,B,12.390,12.390
    2030-09,A,11.723,11.723
    2030-09,C,10.785,10.785
    2030-09,B,11.564,11.564
    2030-10,A,11.092,11.056
    2030-10,C,10.543,10.543
    2030-10,B,10.979,10.944
    2030-11,A,10.258,10.041
    2030-11,C,10.103,10.001
    2030-11,B,10.179,9.962
    2030-12,A,10.465,10.465
    2030-12,C,10.163,10.163
    2030-12,B,10.408,10.408
    2031-01,A,10.299,10.299
    2031-01,C,10.052,10.052
    2031-01,B,10.253,10.253
    2031-02,A,10.161,10.161
    2031-02,C,9.958,9.958
    2031-02,B,10.123,10.123
    2031-03,A,10.047,10.047
    2031-03,C,9.879,9.879
    2031-03,B,10.016,10.016
    2031-04,A,9.952,9.952
    2031-04,C,9.811,9.811
    2031-04,B,9.926,9.926

    """
  expect_output(
    Files { site: deep_site_json(1, 0), holes, loads },
    "--report holes --store-first core",
    expected,
  )
}

test "a core that's too hot for the network leaves the whole request to the edge" with scenarios {
  loads = loads_csv(
    [15_000, 15_000, 300, 2000, 0, 0, -500, 0, 0, 0, 0, 0],
    ["65", "65", "13", "40", "", "", "10", "", "", "", "", ""],
  )

  expected = """
    month,group,load_kwh,fluid_c,network_c
    2030-05,core,15000,38.322,65.000
    2030-05,edge,0,9.175,65.000
    2030-06,core,15000,40.888,65.000
    2030-06,edge,0,9.784,65.000
    2030-07,core,0,13.263,13.000
    2030-07,edge,300,10.672,13.000
    2030-08,core,2000,15.886,40.000
    2030-08,edge,0,10.367,40.000
    2030-09,core,0,11.642,
    2030-09,edge,0,10.328,
    2030-10,core,0,11.100,
    2030-10,edge,0,10.229,
    2030-11,core,-383,10.000,10.000
    2030-11,edge,-92,10.000,10.000
    2030-12,core,0,10.432,
    2030-12,edge,0,10.004,
    2031-01,core,0,10.267,
    2031-01,edge,0,9.920,
    2031-02,core,0,10.132,
    2031-02,edge,0,9.849,
    2031-03,core,0,10.022,
    2031-03,edge,0,9.787,
    2031-04,core,0,9.930,
    2031-04,edge,0,9.733,

    """
  files = Files { site: deep_site_json(1, 0), holes: core_and_edge_csv, loads }
  expect_output(files, "--report groups --store-first core", expected)
}

test "a first group that the holes don't have is a wrong option" with scenarios {
  name = each("Core", "cor", "core,edge", "A", "")
  loads = loads_csv([6000, 9000, 11_000, 8000, 1, 0, -2000, -4000, -9000, -3000, -1000, 0])
  files = Files { site: deep_site_json(1, 1), holes: core_and_edge_csv, loads }
  stderr = "borehole: --store-first: no hole is in a group named \"{name}\"\n"
  expect_result(files, "--store-first={name}", CommandResult { exit_code: 2, stderr })
}
