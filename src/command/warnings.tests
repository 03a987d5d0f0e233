// What the summary warns of.
import server/scenarios
import ../options { Format }
import ./vineyards { Vineyard, steep, triangle }

test "an empty map isn't reported as soil that has enough" with scenarios {
  expect triangle.run("--radius 1").stderr.ends_with("""
    Unsupported: 3 outside the sampled area, 6 with too few samples nearby
    Warning: no cell has an estimate. Check --cell, --bounds, --radius and --min-neighbors.

    """)
}

const zeros_in_a_row = Vineyard { samples: "A,0,0,0\nB,20,0,0\nC,30,0,90\n" }

test "an estimate below zero is given as it is, with a warning" with scenarios {
  result = zeros_in_a_row.run("--shape gaussian --sill 9 --range 99 --target 5")
  expect result.stdout.contains("\n10,0,estimated,-")
  expect result.stderr.contains("Warning: 1 estimate is below zero")
}

test "an estimate of exactly zero isn't reported as below zero" with scenarios {
  // Along a line, the linear shape gives no weight to C between A and B.
  result = zeros_in_a_row.run("--shape linear --sill 9 --range 99 --cell 1 --target 0")
  expect result.stderr.ends_with("Short of the target of 0: 0\n")
  expect result.stdout.count(",estimated,0,") == 21
}

test "wild estimates are given as they are, with a warning in every format" with scenarios {
  expect steep.run().stdout == """
    x,y,status,estimate,variance,shortfall
    0,20,estimated,190,0,0
    10,20,unsupported:outside_sampled_area,,,
    20,20,unsupported:outside_sampled_area,,,
    0,10,estimated,171.257,8.37181,0
    10,10,estimated,74.2125,18.9143,75.7875
    20,10,unsupported:outside_sampled_area,,,
    0,0,estimated,200,0,0
    10,0,estimated,89.7664,0.307503,60.2336
    20,0,estimated,190,0,0

    """
  for format in Format.all {
    result = steep.in_format(format).run()
    product = if format == :order {
      "Product: 2 kg, leaving out 0.03 ha that's unsupported\n"
    } else {
      ""
    }

    expect result.exit_code == 0
    expect result.stderr.ends_with("""
      Short of the target of 150: 2, by up to 75.79
      Warning: 3 estimates are far outside the readings, which run from 180 to 200. A larger --nugget or another --shape may help.
      {product}
      """)
  }
}

test "an estimate is judged by all the readings, whatever the bounds" with scenarios {
  samples = "A,0,0,100\nB,1,0,200\nC,20,0,150\nD,0,20,150\n"
  result = Vineyard { ..steep, samples }.run("--bounds 10,10,20,10")
  expect result.exit_code == 0 and result.stdout == """
    x,y,status,estimate,variance,shortfall
    10,10,estimated,728.938,18.9143,0
    20,10,unsupported:outside_sampled_area,,,

    """
  expect result.stderr.contains(
    "Warning: 1 estimate is far outside the readings, which run from 100 to 200."
  )
}
