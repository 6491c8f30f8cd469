// The owner's cases with a network temperature.
import server/scenarios
import ../main { Files, expect_output }
import ../samples { loads_csv }
import ./sites { site_json }

test "one hole only works at temperatures that the network can use" with scenarios {
  holes = """
    name,x_m,y_m,group
    A1,0,0,only

    """
  loads = loads_csv(
    [1000, 5000, 5000, 5000, 500, 0, -100, -3000, -3000, -3000, -3000, 100],
    ["60", "60", "45.5", "", "10", "30", "11", "10", "35", "", "-5", "8.5"],
  )

  expected = """
    month,group,load_kwh,fluid_c,network_c
    2030-05,only,1000,22.152,60.000
    2030-06,only,3816,59.990,60.000
    2030-07,only,2507,45.490,45.500
    2030-08,only,5000,78.829,
    2030-09,only,0,15.602,10.000
    2030-10,only,0,13.182,30.000
    2030-11,only,-81,11.009,11.000
    2030-12,only,-103,10.005,10.000
    2031-01,only,0,10.875,35.000
    2031-02,only,-502,4.013,
    2031-03,only,-456,4.006,-5.000
    2031-04,only,0,9.645,8.500

    """
  files = Files { site: site_json(1, 0), holes, loads }
  expect_output(files, "--report groups", expected)
}

test "a core and an edge share what the network can use" with scenarios {
  holes = """
    name,x_m,y_m,group
    A1,0,0,core
    A2,2,0,core
    A3,1,1.7,core
    B1,-2.5,-1,edge
    B2,4.2,-1.3,edge
    B3,1.2,4.6,edge
    B4,1,-2.4,edge

    """
  loads = loads_csv(
    [30_000, 30_000, 30_000, 30_000, 10_000, -500, -6000, -6000, -6000, -6000, -2000, -1000],
    ["70", "75", "75", "70", "65", "30", "25", "22", "20.5", "18", "15", "12"],
  )

  expected = """
    month,group,load_kwh,fluid_c,network_c
    2030-05,core,11104,69.996,70.000
    2030-05,edge,17272,69.997,70.000
    2030-06,core,9410,74.999,75.000
    2030-06,edge,16039,74.998,75.000
    2030-07,core,7947,74.995,75.000
    2030-07,edge,14189,74.590,75.000
    2030-08,core,6213,69.996,70.000
    2030-08,edge,11811,69.997,70.000
    2030-09,core,3362,55.862,65.000
    2030-09,edge,6638,53.771,65.000
    2030-10,core,-500,32.482,30.000
    2030-10,edge,0,29.548,30.000
    2030-11,core,-793,25.002,25.000
    2030-11,edge,-168,25.003,25.000
    2030-12,core,-568,22.004,22.000
    2030-12,edge,-216,22.003,22.000
    2031-01,core,-328,20.503,20.500
    2031-01,edge,-53,20.503,20.500
    2031-02,core,-439,18.001,18.000
    2031-02,edge,-340,18.001,18.000
    2031-03,core,-677,15.003,15.000
    2031-03,edge,-812,15.000,15.000
    2031-04,core,-415,14.729,12.000
    2031-04,edge,-585,14.492,12.000

    """
  files = Files { site: site_json(1, 0), holes, loads }
  expect_output(files, "--report groups", expected)
}

test "an edge that the core cools past the network rests, and doesn't hold the core back"
    with scenarios {
  holes = """
    name,x_m,y_m,group,max_c
    A1,0,0,core,
    A2,1.5,0,core,
    A3,0.7,1.3,core,
    B1,0.8,-1.8,edge,41

    """
  loads = loads_csv(
    [20_000, 20_000, 20_000, 20_000, 20_000, -8000, 0, 0, 0, 0, 0, 0],
    ["75", "75", "75", "75", "75", "26.1", "", "", "", "", "", ""],
  )

  expected = """
    month,group,load_kwh,fluid_c,network_c
    2030-05,core,11965,74.995,75.000
    2030-05,edge,1696,40.992,75.000
    2030-06,core,10235,74.996,75.000
    2030-06,edge,1175,40.993,75.000
    2030-07,core,9484,74.996,75.000
    2030-07,edge,928,40.999,75.000
    2030-08,core,9048,74.995,75.000
    2030-08,edge,778,40.987,75.000
    2030-09,core,8756,74.996,75.000
    2030-09,edge,676,40.988,75.000
    2030-10,core,-420,26.102,26.100
    2030-10,edge,0,25.835,26.100
    2030-11,core,0,22.378,
    2030-11,edge,0,21.438,
    2030-12,core,0,19.479,
    2030-12,edge,0,18.908,
    2031-01,core,0,17.601,
    2031-01,edge,0,17.217,
    2031-02,core,0,16.277,
    2031-02,edge,0,16.001,
    2031-03,core,0,15.291,
    2031-03,edge,0,15.082,
    2031-04,core,0,14.525,
    2031-04,edge,0,14.363,

    """
  files = Files { site: site_json(1, 0), holes, loads }
  expect_output(files, "--report groups", expected)
}

test "a hole's limits hold beside the network's, and a month may be wholly unmet" with scenarios {
  holes = """
    name,x_m,y_m,group,min_c,max_c
    A1,0,0,west,,
    A2,2,0,west,,
    B1,3.6,0.5,east,8.5,30
    C1,12,1,far,,

    """
  loads = loads_csv(
    [9000, 9000, 9000, 4000, 4000, -5000, -5000, -5000, -5000, -300, 0, 2000],
    ["65", "65", "", "17", "90", "16", "14", "12", "2", "2", "", "40"],
  )

  expected = """
    month,request_kwh,load_west_kwh,load_east_kwh,load_far_kwh,unmet_kwh,mean_wall_c,min_fluid_c,max_fluid_c
    2030-05,9000,5317,779,2904,0,32.418,23.309,47.610
    2030-06,9000,5321,674,3005,0,35.939,25.374,51.848
    2030-07,9000,5479,393,3128,0,38.100,24.067,55.167
    2030-08,4000,0,50,225,3725,17.017,16.993,17.780
    2030-09,4000,2445,175,1380,0,24.596,18.709,32.499
    2030-10,-5000,0,0,0,-5000,14.652,13.010,15.501
    2030-11,-5000,0,0,0,-5000,13.375,12.132,13.939
    2030-12,-5000,-125,-70,0,-4805,12.113,11.677,12.087
    2031-01,-5000,-1136,-227,-560,-3077,7.027,4.008,8.513
    2031-02,-300,-177,-28,-95,0,10.159,9.439,10.712
    2031-03,0,0,0,0,0,10.836,10.606,11.046
    2031-04,2000,1072,327,601,0,15.994,16.070,18.877

    """
  files = Files { site: site_json(1, 0), holes, loads }
  expect_output(files, "--report months", expected)
}

test "the network's temperatures repeat with the last twelve months" with scenarios {
  holes = """
    name,x_m,y_m,group
    A1,0,0,core
    A2,2,0,core
    A3,1,1.7,core
    B1,-2.5,-1,edge
    B2,4.2,-1.3,edge
    B3,1.2,4.6,edge
    B4,1,-2.4,edge

    """
  loads = loads_csv(
    [
      5000, 12_000, 25_000, 25_000, 20_000, 8000, -1000, -5000, -8000, -9000, -7000, -3000, 2000,
      15_000,
    ],
    ["", "50", "75", "75", "70", "60", "28", "26", "25", "24", "22", "", "45", "60"],
  )

  expected = """
    Year from   Stored   Unmet   Drawn   Unmet  Mean wall  Min fluid  Max fluid
                   kWh     kWh     kWh     kWh         °C         °C         °C
    2030-05     92,979   2,021   4,129  28,871       33.0       11.0       79.9
    2031-05     88,362   6,638   5,517  27,483       36.3       13.4       79.9
    2032-05     85,837   9,163   6,968  26,032       37.2       14.4       79.8
    2033-05          0       0       0       0       16.7       14.5       19.4
    All        267,178  17,822  16,614  82,386       30.8       11.0       79.9

    """
  files = Files { site: site_json(3, 1), holes, loads }
  expect_output(files, "--report years", expected)
}
