// The owner's cases of a mistake in a file.
import server/scenarios { CommandResult }
import ../main { Files, expect_result }
import ../samples { loads_csv }
import ./sites { deep_site_json }

// Files that are accepted, for a case to spoil.
fn one_hole() -> Files {
  Files {
    site: deep_site_json(1, 0),
    holes: "name,x_m,y_m,group\nA,0,0,a\n",
    loads: loads_csv(List.filled(12, 1000)),
  }
}

fn expect_refusal(files: Files, message: Str) {
  expect_result(files, "", CommandResult { exit_code: 1, stderr: "borehole: {message}\n" })
}

test "holes may touch, but one that overlaps another is refused" with scenarios {
  holes = "name,x_m,y_m,group\nA,0,0,a\nB,0.12,0,a\nC,0.12,0.119,b\n"
  expect_refusal(Files { ..one_hole(), holes }, "holes: hole C overlaps hole B, on line 4")
}

test "an unknown column is refused" with scenarios {
  expect_refusal(
    Files { ..one_hole(), holes: "name,x_m,y_m,group,max_temp\nA,0,0,a,40\n" },
    `holes: "max_temp" isn't one of the columns name, x_m, y_m, group, min_c, max_c`,
  )
}

test "a hole that's wider than heat spreads in a month is refused" with scenarios {
  expect_refusal(
    Files { ..one_hole(), site: one_hole().site.replace("0.06", "1.729") },
    `site: "bore.radius_m": must be at most 1.728, which is how far heat spreads through this soil in a month`,
  )
}

test "loads that skip a month are refused" with scenarios {
  expect_refusal(
    Files { ..one_hole(), loads: one_hole().loads.replace("2030-08", "2030-09") },
    "loads: expected 2030-08, but found 2030-09, on line 5",
  )
}
