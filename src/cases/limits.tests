// The owner's cases of a hole's temperature limits.
import server/scenarios
import ../main { Files, expect_output }
import ../samples { loads_csv }
import ./sites { deep_site_json }

test "heat is held back for a well that it only reaches months later" with scenarios {
  holes = """
    name,x_m,y_m,group,max_c
    A,0,0,store,
    B,0,4,store,
    W,9.1,2,well,9.3

    """
  loads = loads_csv([25_000, 5000, 0, 0, 0, 0, 0, 0, 0, 0, 0, 0])
  expected = """
    month,request_kwh,load_store_kwh,load_well_kwh,unmet_kwh,mean_wall_c,min_fluid_c,max_fluid_c
    2030-05,25000,17259,0,7741,24.929,9.001,42.738
    2030-06,5000,0,0,5000,10.980,9.036,11.952
    2030-07,0,0,0,0,10.343,9.132,10.949
    2030-08,0,0,0,0,10.046,9.216,10.462
    2030-09,0,0,0,0,9.868,9.265,10.169
    2030-10,0,0,0,0,9.745,9.290,9.973
    2030-11,0,0,0,0,9.655,9.299,9.832
    2030-12,0,0,0,0,9.585,9.300,9.727
    2031-01,0,0,0,0,9.528,9.295,9.645
    2031-02,0,0,0,0,9.482,9.288,9.579
    2031-03,0,0,0,0,9.443,9.279,9.525
    2031-04,0,0,0,0,9.410,9.270,9.480
    2031-05,0,0,0,0,9.381,9.260,9.442
    2031-06,0,0,0,0,9.356,9.251,9.409
    2031-07,0,0,0,0,9.334,9.241,9.381
    2031-08,0,0,0,0,9.315,9.232,9.356
    2031-09,0,0,0,0,9.297,9.224,9.334
    2031-10,0,0,0,0,9.282,9.216,9.315
    2031-11,0,0,0,0,9.268,9.208,9.297
    2031-12,0,0,0,0,9.255,9.201,9.282
    2032-01,0,0,0,0,9.243,9.194,9.268
    2032-02,0,0,0,0,9.232,9.187,9.255
    2032-03,0,0,0,0,9.223,9.181,9.243
    2032-04,0,0,0,0,9.213,9.175,9.232

    """
  expect_output(Files { site: deep_site_json(1, 1), holes, loads }, "--report months", expected)
}
