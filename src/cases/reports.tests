// The owner's cases of what each report holds.
import server/scenarios
import ../main { Files, expect_output }
import ../samples { loads_csv }
import ./sites { site_json }

test "the report by group needs no network temperatures, and has the years of rest" with scenarios {
  holes = """
    name,x_m,y_m,group
    A1,0,0,south
    B1,3,0,north
    A2,0,2.5,south

    """
  loads = loads_csv([3000, 6000, 9000, 14_000, 2000, 0, -500, -2000, -4000, -4000, -1000, -100])
  expected = """
    month,group,load_kwh,fluid_c,network_c
    2030-05,south,1975,22.907,
    2030-05,north,1025,23.043,
    2030-06,south,3947,38.538,
    2030-06,north,2053,38.731,
    2030-07,south,5910,55.233,
    2030-07,north,3090,55.601,
    2030-08,south,8781,79.147,
    2030-08,north,4619,79.995,
    2030-09,south,1306,31.638,
    2030-09,north,694,31.093,
    2030-10,south,0,19.459,
    2030-10,north,0,18.975,
    2030-11,south,-332,14.508,
    2030-11,north,-168,14.273,
    2030-12,south,-1327,5.632,
    2030-12,north,-673,5.597,
    2031-01,south,-1247,4.061,
    2031-01,north,-644,4.007,
    2031-02,south,-1043,4.088,
    2031-02,north,-546,4.006,
    2031-03,south,-654,5.942,
    2031-03,north,-346,5.881,
    2031-04,south,-65,9.710,
    2031-04,north,-35,9.748,
    2031-05,south,0,10.313,
    2031-05,north,0,10.335,
    2031-06,south,0,10.367,
    2031-06,north,0,10.372,
    2031-07,south,0,10.349,
    2031-07,north,0,10.347,
    2031-08,south,0,10.302,
    2031-08,north,0,10.297,
    2031-09,south,0,10.244,
    2031-09,north,0,10.238,
    2031-10,south,0,10.183,
    2031-10,north,0,10.177,
    2031-11,south,0,10.122,
    2031-11,north,0,10.116,
    2031-12,south,0,10.064,
    2031-12,north,0,10.058,
    2032-01,south,0,10.009,
    2032-01,north,0,10.003,
    2032-02,south,0,9.957,
    2032-02,north,0,9.952,
    2032-03,south,0,9.909,
    2032-03,north,0,9.904,
    2032-04,south,0,9.863,
    2032-04,north,0,9.859,

    """
  files = Files { site: site_json(1, 1), holes, loads }
  expect_output(files, "--report groups", expected)
}
