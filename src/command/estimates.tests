// Which samples a cell uses, and what it gets from them.
import server/scenarios
import ./vineyards { Vineyard, triangle }

// Returns the CSV's rows, without its heading.
fn cells_for(samples: Str, changes: Str) -> Text {
  Vineyard { samples }.run(changes).stdout.trim_prefix("x,y,status,estimate,variance,shortfall\n")
}

test "the options choose the nutrient, the rectangle and the neighbors" with scenarios {
  vineyard = Vineyard {
    ..triangle,
    headings: "name,x,y,N,K\n",
    samples: "A,0,0,1,10\nB,20,0,1,30\nC,0,20,1,20\n",
  }

  one_cell = "--nutrient K --bounds 10,0,10,0"
  expect vineyard.run("{one_cell} --min-neighbors 1 --max-neighbors 2").stdout
    .ends_with("shortfall\n10,0,estimated,20,9,5\n")
  expect vineyard.run("{one_cell} --radius 15").stdout
    .ends_with("shortfall\n10,0,unsupported:too_few_neighbors,,,\n")
}

test "of equally near samples, a cell uses the western and then the southern" with scenarios {
  square = "SW,0,0,120\nSE,20,0,170\nNW,0,20,140\nNE,20,20,200\n"
  three = "--nugget 100 --bounds 10,10,10,10 --max-neighbors 3"
  expect cells_for(square, "{three} --azimuth 90") == "10,10,estimated,145.333,265.823,4.66665\n"
  expect cells_for(square, "{three} --minor-range 30 --azimuth 270")
    == "10,10,estimated,143.796,356.444,6.20378\n"

  one = "--nugget 100 --min-neighbors 1 --max-neighbors 1"
  diagonal = "A,-20,10,100\nB,-10,20,200\nC,10,-20,160\nD,20,-10,180\n"
  expect cells_for(diagonal, "{one} --bounds 0,0,0,0 --range 100 --minor-range 50 --azimuth 45")
    == "0,0,estimated,100,684.311,50\n"

  circle = """
    E,512325,4251000,190
    NE,512315,4251020,175
    N,512300,4251025,160
    NW,512280,4251015,140
    SW,512280,4250985,110
    S,512307,4250976,180
    """
  expect cells_for(circle, "{one} --bounds 512300,4251000,512300,4251000 --range 60 --azimuth 30")
    == "512300,4251000,estimated,110,671.065,40\n"
}

test "ties on a regular grid follow the rule with the default azimuth and neighbors"
    with scenarios {
  readings = [
    [166, 172, 158, 141, 133],
    [170, 161, 149, 128, 137],
    [163, 152, 138, 131, 146],
    [155, 147, 144, 153, 168],
    [149, 156, 162, 171, 183],
  ]
  var rows = ""
  for y, row in readings {
    for x, reading in row { rows.add("R{y + 1}-{x + 1},{x * 25},{y * 25},{reading}\n") }
  }

  expect cells_for(rows, "--nugget 100 --range 110 --cell 5 --bounds 25,10,75,10") == """
    25,10,estimated,165.232,193.332,0
    30,10,estimated,163.393,195.977,0
    35,10,estimated,161.053,199.899,0
    40,10,estimated,158.501,199.927,0
    45,10,estimated,155.77,196.056,0
    50,10,estimated,152.669,193.425,0
    55,10,estimated,149.529,196.03,0.470624
    60,10,estimated,146.268,199.927,3.73193
    65,10,estimated,143.229,199.899,6.77132
    70,10,estimated,140.548,195.975,9.45221
    75,10,estimated,138.295,193.332,11.705

    """
}

test "a sample that's nearer by a millionth isn't in a tie" with scenarios {
  rows = "SW,0,0,120\nSE,20,0,170\nNW,0,20,140\nNE,19.999999,20,200\n"
  one = "--nugget 100 --bounds 10,10,10,10 --min-neighbors 1 --max-neighbors 1"
  expect cells_for(rows, "{one} --azimuth 90") == "10,10,estimated,200,477.605,0\n"
}

test "with one range, the azimuth doesn't decide whether a sample is nearby" with scenarios {
  // A is as far beyond the circle as the allowance for rounding reaches.
  rows = "A,10,0.00001,10\nB,-5,2,20\nC,0,-5,30\n"
  options = "--nugget 100 --range 10 --bounds 0,0,0,0"
  expect cells_for(rows, "{options} --azimuth 30") == cells_for(rows, options)
}

test "samples on the edge of a very narrow search are nearby" with scenarios {
  rows = "A,30000,4,10\nB,30000,-4,10\nC,-30000,4,10\nD,-30000,-4,10\n"
  model = "--nugget 100 --range 50000 --minor-range 5 --azimuth {each(90, 270)}"
  expect cells_for(rows, "{model} --cell 1 --bounds 0,0,0,0") == "0,0,estimated,10,625,140\n"
}

test "a cell that's exactly at the target isn't short of it" with scenarios {
  model = "--sill 100 --nugget 10 --range 110"
  result = Vineyard { samples: "A,0,0,0.6\nB,0,50,0.3\nC,50,0,1.3\nD,50,50,1.0\n" }.run(
    "{model} --cell 25 --bounds 25,25,25,25 --target 0.8"
  )
  expect result.stdout.ends_with("\n25,25,estimated,0.8,49.0172,0\n")
  expect result.stderr.ends_with("Short of the target of 0.8: 0\n")
}

test "a sample that's given twice counts once, in the summary and as a neighbor" with scenarios {
  samples =
    "A,0,0,120\nB,30,0,170\nC,0,30,140\nD,25,25,131\nE,80,0,160\nE again,80,0,160\nF,80,10,155\n"
  model = "--shape exponential --sill 400 --nugget 40 --range 90"
  result = Vineyard { samples }.run("{model} --cell 20 --radius 35")
  expect result.stderr.starts_with("Sampled locations: 6\n")
  expect result.exit_code == 0 and result.stdout == """
    x,y,status,estimate,variance,shortfall
    0,40,unsupported:outside_sampled_area,,,
    20,40,unsupported:outside_sampled_area,,,
    40,40,unsupported:outside_sampled_area,,,
    60,40,unsupported:outside_sampled_area,,,
    80,40,unsupported:outside_sampled_area,,,
    0,20,estimated,132.64,204.253,17.36
    20,20,estimated,137.216,174.645,12.7843
    40,20,unsupported:too_few_neighbors,,,
    60,20,unsupported:outside_sampled_area,,,
    80,20,unsupported:outside_sampled_area,,,
    0,0,estimated,120,0,30
    20,0,estimated,149.093,204.253,0.907473
    40,0,unsupported:too_few_neighbors,,,
    60,0,estimated,162.281,293.805,0
    80,0,unsupported:too_few_neighbors,,,

    """
}
