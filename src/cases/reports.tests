// The owner's cases of what each report holds.
import server/scenarios
import ../main { Files, expect_output }
import ../samples { loads_csv }
import ../site { Limits }
import ./sites { deep_site_json, site_json }

test "the report by group needs no network temperatures, and has the years of rest" with scenarios {
  holes = """
    name,x_m,y_m,group
    A1,0,0,south
    B1,3,0,north
    A2,0,2.5,south

    """
  loads = loads_csv([3000, 6000, 9000, 14_000, 2000, 0, -500, -2000, -4000, -4000, -1000, -100])
  expected = """
    month,group,load_kwh,fluid_c,network_c
    2030-05,south,1975,22.907,
    2030-05,north,1025,23.043,
    2030-06,south,3947,38.538,
    2030-06,north,2053,38.731,
    2030-07,south,5910,55.233,
    2030-07,north,3090,55.601,
    2030-08,south,8781,79.147,
    2030-08,north,4619,79.995,
    2030-09,south,1306,31.638,
    2030-09,north,694,31.093,
    2030-10,south,0,19.459,
    2030-10,north,0,18.975,
    2030-11,south,-332,14.508,
    2030-11,north,-168,14.273,
    2030-12,south,-1327,5.632,
    2030-12,north,-673,5.597,
    2031-01,south,-1247,4.061,
    2031-01,north,-644,4.007,
    2031-02,south,-1043,4.088,
    2031-02,north,-546,4.006,
    2031-03,south,-654,5.942,
    2031-03,north,-346,5.881,
    2031-04,south,-65,9.710,
    2031-04,north,-35,9.748,
    2031-05,south,0,10.313,
    2031-05,north,0,10.335,
    2031-06,south,0,10.367,
    2031-06,north,0,10.372,
    2031-07,south,0,10.349,
    2031-07,north,0,10.347,
    2031-08,south,0,10.302,
    2031-08,north,0,10.297,
    2031-09,south,0,10.244,
    2031-09,north,0,10.238,
    2031-10,south,0,10.183,
    2031-10,north,0,10.177,
    2031-11,south,0,10.122,
    2031-11,north,0,10.116,
    2031-12,south,0,10.064,
    2031-12,north,0,10.058,
    2032-01,south,0,10.009,
    2032-01,north,0,10.003,
    2032-02,south,0,9.957,
    2032-02,north,0,9.952,
    2032-03,south,0,9.909,
    2032-03,north,0,9.904,
    2032-04,south,0,9.863,
    2032-04,north,0,9.859,

    """
  files = Files { site: site_json(1, 1), holes, loads }
  expect_output(files, "--report groups", expected)
}

test "the report by hole has each hole in the file's order, within its own limits" with scenarios {
  site = site_json(1, 0, 120.0, Limits { min_c: -4.0, max_c: 40.0 }, soil_c: 3.0)
  holes = """
    name,x_m,y_m,group,min_c
    B2,0,0,west,
    A1,5.1,1,east,-1.5

    """
  loads = loads_csv([4000, 9000, 30_000, 2000, 0, -500, -2500, -9000, -3000, -1200, -100, 0])
  expected = """
    month,hole,wall_c,fluid_c
    2030-05,B2,8.471,10.752
    2030-05,A1,8.471,10.752
    2030-06,B2,15.904,21.037
    2030-06,A1,15.904,21.037
    2030-07,B2,29.622,39.999
    2030-07,A1,29.622,39.999
    2030-08,B2,9.646,10.787
    2030-08,A1,9.646,10.787
    2030-09,B2,6.056,6.056
    2030-09,A1,6.056,6.056
    2030-10,B2,4.580,4.251
    2030-10,A1,4.786,4.544
    2030-11,B2,0.885,-0.774
    2030-11,A1,2.012,0.820
    2030-12,B2,-1.589,-3.999
    2030-12,A1,0.198,-1.498
    2031-01,B2,-1.326,-3.354
    2031-01,A1,0.337,-1.058
    2031-02,B2,1.188,0.372
    2031-02,A1,2.002,1.450
    2031-03,B2,2.966,2.899
    2031-03,A1,3.153,3.106
    2031-04,B2,3.242,3.242
    2031-04,A1,3.321,3.321

    """
  expect_output(Files { site, holes, loads }, "--report holes", expected)
}

test "the report by year has ten years of rest if the site gives none" with scenarios {
  site = deep_site_json(3, 10).replace(`,"rest_years":10`, "")
  expect not site.contains("rest_years")

  holes = """
    name,x_m,y_m,group
    A,0,0,a
    B,4.0,0,b
    C,2,3.5,b

    """
  loads = loads_csv([
    1000, 2000, 3000, 9000, 6000, -500, -2000, -4000, -5000, -3000, -1000, 0, 7000, 12_000, 14_000,
  ])
  expected = """
    Year from   Stored  Unmet   Drawn  Unmet  Mean wall  Min fluid  Max fluid
                   kWh    kWh     kWh    kWh         °C         °C         °C
    2030-05     21,000      0  11,493  4,007       10.4        6.0       21.6
    2031-05     48,000      0  13,938  1,562       13.7        6.0       30.0
    2032-05     48,000      0  14,283  1,217       14.2        6.0       30.6
    2033-05          0      0       0      0        9.9        9.8       10.0
    2034-05          0      0       0      0        9.6        9.5        9.7
    2035-05          0      0       0      0        9.5        9.4        9.5
    2036-05          0      0       0      0        9.4        9.3        9.4
    2037-05          0      0       0      0        9.3        9.3        9.3
    2038-05          0      0       0      0        9.3        9.2        9.3
    2039-05          0      0       0      0        9.2        9.2        9.2
    2040-05          0      0       0      0        9.2        9.2        9.2
    2041-05          0      0       0      0        9.2        9.2        9.2
    2042-05          0      0       0      0        9.2        9.1        9.2
    All        117,000      0  39,714  6,786       10.2        6.0       30.6

    """
  expect_output(Files { site, holes, loads }, "", expected)
}
