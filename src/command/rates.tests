// The rate that each cell gets from --dose.
import server/scenarios { CommandResult }
import ./vineyards { Vineyard, adjoining, apart, oblong_with_ell }

test "a rate is the need rounded up to a step, and then cut to the maximum" with scenarios {
  rows = "S0,0,0,140.1\nS1,10,0,140.09\nS2,20,0,129.9\nS3,30,0,100\nS4,40,0,150.29\nS5,50,0,150.3\n"
  result = Vineyard { samples: rows, blocks: [("Row", "-4,-4 64,-4 64,4 -4,4")] }.run(
    "--target 150.3 --dose 5 --rate-step 17 --max-rate 110"
  )
  expect result.stderr.ends_with("Product: 4 kg, leaving out 0.01 ha that's unsupported\n")
  expect result.exit_code == 0 and result.stdout == """
    x,y,status,estimate,variance,shortfall,block,rate
    0,0,estimated,140.1,0,10.2,Row,51
    10,0,estimated,140.09,0,10.21,Row,68
    20,0,estimated,129.9,0,20.4,Row,102
    30,0,estimated,100,0,50.3,Row,110
    40,0,estimated,150.29,0,0.01,Row,17
    50,0,estimated,150.3,0,0,Row,0
    60,0,unsupported:outside_sampled_area,,,,Row,

    """
}

test "the step is 1 by default, and a cell outside the blocks has no rate" with scenarios {
  expect oblong_with_ell.run("--dose 2 --max-rate 99").stdout
    .contains("\n0,10,estimated,116.639,126.871,33.3609,West,67\n10,10,outside_blocks,,,,,\n")
}

test "a shortfall of two thirds at a dose of 3 gets a rate of 2" with scenarios {
  vineyard = Vineyard {
    samples: "a,0,0,148\nb,100,0,150\nc,0,100,150\n",
    blocks: [("West", "20,20 30,20 30,30 20,30")],
  }

  result = vineyard.run("--nugget 500 --range 200 --dose 3 --max-rate 100")
  expect result.stderr.ends_with("Product: 1 kg, leaving out 0 ha that's unsupported\n")
  expect result.exit_code == 0 and result.stdout == """
    x,y,status,estimate,variance,shortfall,block,rate
    20,30,outside_blocks,,,,,
    30,30,outside_blocks,,,,,
    20,20,estimated,149.333,666.667,0.666667,West,2
    30,20,outside_blocks,,,,,

    """
}

test "the CSV has the raised rates, and none is above the maximum" with scenarios {
  (limits, raised, middling, highest, kilograms) = each(
    ("--max-rate 150", 25, 26, 150, 251),
    ("--max-rate 150 --rate-step 10", 30, 30, 150, 270),
    ("--max-rate 28 --rate-step 10", 28, 28, 28, 140),
    ("--max-rate 25", 25, 25, 25, 125),
  )
  result = adjoining.run("--min-rate 25 {limits}")
  expect result.stderr.ends_with("Product: {kilograms} kg, leaving out 2 ha that's unsupported\n")
  expect result.exit_code == 0 and result.stdout == """
    x,y,status,estimate,variance,shortfall,block,rate
    0,100,estimated,150,0,0,West,0
    100,100,estimated,143.5,0,6.5,West,{middling}
    200,100,estimated,100,0,50,East,{highest}
    300,100,unsupported:outside_sampled_area,,,,East,
    0,0,estimated,149,0,1,West,{raised}
    100,0,estimated,144,0,6,West,{raised}
    200,0,estimated,143.75,0,6.25,East,{raised}
    300,0,unsupported:outside_sampled_area,,,,East,

    """
}

test "a minimum gives no rate to a cell outside the blocks" with scenarios {
  result = apart.run("--cell 50 --max-rate 200 --min-rate 40 --rate-step 20")
  expect result.stderr.ends_with("Product: 120 kg, leaving out 0.5 ha that's unsupported\n")
  expect result.exit_code == 0 and result.stdout == """
    x,y,status,estimate,variance,shortfall,block,rate
    0,100,estimated,150,0,0,West,0
    50,100,estimated,146.86,149.205,3.13963,West,40
    100,100,outside_blocks,,,,,
    150,100,outside_blocks,,,,,
    200,100,outside_blocks,,,,,
    250,100,outside_blocks,,,,,
    0,50,estimated,149.586,149.261,0.41415,West,40
    50,50,estimated,147.889,162.919,2.11137,West,40
    100,50,outside_blocks,,,,,
    150,50,estimated,132.422,162.919,17.5778,East,80
    200,50,estimated,123.659,149.261,26.3406,East,120
    250,50,unsupported:outside_sampled_area,,,,East,
    0,0,estimated,149,0,1,West,40
    50,0,estimated,147.604,149.205,2.39631,West,40
    100,0,outside_blocks,,,,,
    150,0,estimated,141.68,149.205,8.32047,East,40
    200,0,estimated,143.75,0,6.25,East,40
    250,0,unsupported:outside_sampled_area,,,,East,

    """
}

test "a minimum changes no map, and only the product in the summary" with scenarios {
  options = "--max-rate 150 --format {each("text", "svg")}"
  plain = adjoining.run(options)
  expect plain.exit_code == 0
    and adjoining.run("{options} --min-rate 25")
      == CommandResult { ..plain, stderr: plain.stderr.replace("229 kg", "251 kg") }
}
