// The order for each block, and the total product.
import server/scenarios
import ../options { Format }
import ./vineyards {
  Outlines, Vineyard, adjoining, apart, ell, oblong, steep, thirds, two_varieties,
}

// Returns the order's rows, without its heading, and the summary's last line.
fn order_for(vineyard: Vineyard, changes: Str) -> (Text, Text) {
  result = vineyard.run("{changes} --format order")
  heading = "block,hectares,unsupported_ha,short_ha,capped_ha,kilograms\n"
  expect result.exit_code == 0 and result.stdout.starts_with(heading)
  for format in Format.all {
    expect vineyard.run("{changes} --format {format.name}").stderr == result.stderr
  }

  (result.stdout.trim_prefix(heading), result.stderr.lines().last() else "")
}

test "ground that two blocks share is ordered for once" with scenarios {
  samples = """
    A,512300,4251000,100
    B,512380,4251000,150
    C,512300,4251060,135
    D,512380,4251060,190
    E,512340,4251030,120
    """
  blocks: Outlines = [
    ("Upper", "512300,4251000 512360,4251060 512300,4251060"),
    ("Lower", "512300,4251000 512360,4251000 512360,4251060"),
    ("East", "512350,4251000 512400,4251000 512400,4251060 512350,4251060"),
  ]
  options = "--range 120 --nugget 20 --dose 4.5 --rate-step 25 --max-rate 150"
  expect order_for(Vineyard { samples, blocks }, options)
    == (
      "Upper,0.15,0,0.15,0.05,19\nLower,0.21,0,0.21,0.09,27\nEast,0.24,0.06,0.07,0,4\n",
      "Product: 50 kg, leaving out 0.06 ha that's unsupported",
    )
}

test "a block that needs nothing still has its row, with its name quoted" with scenarios {
  vineyard = Vineyard { ..oblong, blocks: [(`"12"" rows"`, ell)] }
  expect order_for(vineyard, "--target 50 --dose 2 --max-rate 100")
    == (`"12"" rows",0.03,0,0,0,0` + "\n", "Product: 0 kg, leaving out 0 ha that's unsupported")
}

test "kilograms are exact, and rounded up once for each block" with scenarios {
  samples = "A,0,0,140\nB,200,0,140\nC,0,100,140\nD,200,100,140\n"
  blocks: Outlines = [
    ("Square", "0,0 100,0 100,100 0,100"),
    ("Strip", "100,0 110,0 110,30 100,30"),
    ("Nook", "110,0 120,0 120,20 110,20"),
  ]
  expect order_for(Vineyard { samples, blocks }, "--range 300 --dose 7 --max-rate 70")
    == (
      "Square,1,0,1,0,70\nStrip,0.03,0,0.03,0,3\nNook,0.02,0,0.02,0,2\n",
      "Product: 75 kg, leaving out 0 ha that's unsupported",
    )
}

test "the largest block and the smallest get their exact kilograms" with scenarios {
  (reach, row) = each(
    ("1000000000", "A,4e+14,0,4e+14,4e+14,40000000000000000000\n"),
    ("0.000001", "A,4e-16,0,4e-16,4e-16,1\n"),
  )
  corners = "-R,-R R,-R R,R -R,R".replace("R", reach)
  samples = "0,0 {corners}".words().map(place => "S,{place},1\n").join("")
  options = "--cell {reach} --range {reach} --min-neighbors 1 --dose 1000000 --max-rate 100000"
  expect order_for(Vineyard { samples, blocks: [("A", corners)] }, options).0 == row
}

test "the order adds up the raised rates" with scenarios {
  (options, rows, kilograms) = each(
    ("--max-rate 150", "West,4,0,3,0,76\nEast,4,2,2,1,175\n", 251),
    ("--max-rate 150 --target 100", "West,4,0,0,0,0\nEast,4,2,0,0,0\n", 0),
    ("--max-rate 28 --rate-step 10", "West,4,0,3,3,84\nEast,4,2,2,2,56\n", 140),
  )
  expect order_for(adjoining, "--min-rate 25 {options}")
    == (rows, "Product: {kilograms} kg, leaving out 2 ha that's unsupported")
}

test "a raise that goes over the maximum caps every short cell, in each block" with scenarios {
  expect order_for(two_varieties, "--dose 2 --rate-step 10 --min-rate 25 --max-rate 28")
    == (
      "Syrah,0.12,0.03,0.09,0.09,3\nGrenache,0.2,0.07,0.03,0.03,1\n",
      "Product: 4 kg, leaving out 0.1 ha that's unsupported",
    )
}

test "kilograms at raised rates are rounded up once for each block" with scenarios {
  expect order_for(apart, "--cell 25 --max-rate 150 --min-rate 45 --rate-step 10")
    == (
      "West,0.9375,0,0.875,0,44\nEast,0.9375,0.375,0.5625,0,39\n",
      "Product: 83 kg, leaving out 0.375 ha that's unsupported",
    )
}

test "a need that's exactly a step gets it uncapped, and a millionth more takes the next"
    with scenarios {
  (options, kilograms) = each(
    ("--target 150 --max-rate 150", 50),
    ("--target 150 --max-rate 50", 50),
    ("--target 150.000001 --max-rate 150", 100),
  )
  expect order_for(thirds, options)
    == (
      "West,1,0,1,0,{kilograms}\n",
      "Product: {kilograms} kg, leaving out 0 ha that's unsupported",
    )
}

test "a shortfall of a millionth gets product" with scenarios {
  samples = "A,-20,-20,149.999999\nB,250,-20,149.999999\nC,-20,250,149.999999\n"
  expect order_for(Vineyard { ..thirds, samples }, "")
    == ("West,1,0,1,0,50\n", "Product: 50 kg, leaving out 0 ha that's unsupported")
}

test "only the blocks' wild estimates are counted, and the product comes after them"
    with scenarios {
  vineyard = Vineyard { ..steep, blocks: [("Ell", ell)] }
  options = "--dose 2 --max-rate 100"
  expect order_for(vineyard, options)
    == ("Ell,0.03,0,0.01,0.01,1\n", "Product: 1 kg, leaving out 0 ha that's unsupported")
  expect vineyard.run("{options} --format order").stderr
    .contains("Warning: 2 estimates are far outside the readings")
}
