// These tests run the real main on a simulated machine.
import server/scenarios {
  CommandResult, check_all_or_nothing, check_concurrent, read_file, read_file_bytes, run_command,
  write_file,
}
import system { FakeDisk }

const triangle = "name,x,y,value\nA,0,0,10\nB,20,0,30\nC,0,20,20\n"

// Adds `changes` to the `usual` options, in place of any with the same names.
fn changed(usual: Str, changes: Str) -> Text {
  var kept = ""
  for pair in usual.words().list().chunks(2) {
    if not changes.words().has(pair[0]) { kept.add("{pair.join(" ")} ") }
  }

  kept + changes
}

// Runs `scene` on a simulated machine that has the real main.
pub fn with_machine(scene: fn()) { scenarios.run(main, autostart: false, scene) }

fn with_tool(scene: fn()) {
  scenarios.run(main, autostart: false, files: [("in", triangle), ("map", "the old map")], scene)
}

const spherical = "--shape spherical --sill 500 --range 60 --target 150 --cell 10"

const gaussian = "--shape gaussian --sill 500 --range 60 --target 150 --cell 10"

test "an --out that can't be read isn't taken for one that holds no samples"
    with Fs, Disk, FileInfo, FileControl = FakeDisk.new() {
  Fs.files["out"] = copy triangle.bytes
  expect looks_like_samples("out")
  Disk.open.answer_next(:failed(:denied))
  expect looks_like_samples("out") fails io.Error { reason: :denied, .. }
}

const four_samples = "A,0,0,100\nB,30,0,160\nC,0,20,130\nD,30,20,180\n"
const ell = "0,0 20,0 20,10 10,10 10,20 0,20"
const whole = "0,0 30,0 30,20 0,20"

// Each block is a name as the file spells it, and its corners with spaces between them.
fn with_blocks(sample_rows: Str, outlines: [(Text, Text)], scene: fn()) {
  var text = "name,x,y\n"
  for (name, corners) in outlines {
    for corner in corners.words() { text.add("{name},{corner}\n") }
  }

  with_tool(() => {
    write_file("in", "name,x,y,value\n{sample_rows}")
    write_file("blocks", text)
    scene()
  })
}

test "a rate is the need rounded up to a step, and then cut to the maximum" with scenarios {
  rows = "S0,0,0,140.1\nS1,10,0,140.09\nS2,20,0,129.9\nS3,30,0,100\nS4,40,0,150.29\nS5,50,0,150.3\n"
  with_blocks(rows, [("Row", "-4,-4 64,-4 64,4 -4,4")], () => {
    rates = "--target 150.3 --dose 5 --rate-step 17 --max-rate 110"
    result = run_command("in --blocks blocks {changed(spherical, rates)}")
    expect result.stderr.ends_with("Product: 4 kg, leaving out 0.01 ha that's unsupported\n")
    expect result.exit_code == 0 and result.stdout == """
      x,y,status,estimate,variance,shortfall,block,rate
      0,0,estimated,140.1,0,10.2,Row,51
      10,0,estimated,140.09,0,10.21,Row,68
      20,0,estimated,129.9,0,20.4,Row,102
      30,0,estimated,100,0,50.3,Row,110
      40,0,estimated,150.29,0,0.01,Row,17
      50,0,estimated,150.3,0,0,Row,0
      60,0,unsupported:outside_sampled_area,,,,Row,

      """
  })
}

test "the step is 1 by default, and a cell outside the blocks has no rate" with scenarios {
  with_blocks(four_samples, [("West", ell)], () => {
    expect run_command("in --blocks blocks {spherical} --dose 2 --max-rate 99").stdout
      .contains("\n0,10,estimated,116.639,126.871,33.3609,West,67\n10,10,outside_blocks,,,,,\n")
  })
}

// Returns the order's rows, without its heading, and the summary's last line.
fn order_for(options: Str) -> (Text, Text) {
  result = run_command("in --blocks blocks {options} --format order")
  heading = "block,hectares,unsupported_ha,short_ha,capped_ha,kilograms\n"
  expect result.exit_code == 0 and result.stdout.starts_with(heading)
  for format in Format.all {
    expect run_command("in --blocks blocks {options} --format {format.name}").stderr
      == result.stderr
  }

  (result.stdout.trim_prefix(heading), result.stderr.lines().last() else "")
}

test "ground that two blocks share is ordered for once" with scenarios {
  rows = """
    A,512300,4251000,100
    B,512380,4251000,150
    C,512300,4251060,135
    D,512380,4251060,190
    E,512340,4251030,120
    """
  outlines: List<(Text, Text)> = [
    ("Upper", "512300,4251000 512360,4251060 512300,4251060"),
    ("Lower", "512300,4251000 512360,4251000 512360,4251060"),
    ("East", "512350,4251000 512400,4251000 512400,4251060 512350,4251060"),
  ]
  with_blocks(rows, outlines, () => {
    model = changed(spherical, "--range 120 --nugget 20")
    expect order_for("{model} --dose 4.5 --rate-step 25 --max-rate 150")
      == (
        "Upper,0.15,0,0.15,0.05,19\nLower,0.21,0,0.21,0.09,27\nEast,0.24,0.06,0.07,0,4\n",
        "Product: 50 kg, leaving out 0.06 ha that's unsupported",
      )
  })
}

test "kilograms are exact, and rounded up once for each block" with scenarios {
  outlines: List<(Text, Text)> = [
    ("Square", "0,0 100,0 100,100 0,100"),
    ("Strip", "100,0 110,0 110,30 100,30"),
    ("Nook", "110,0 120,0 120,20 110,20"),
  ]
  with_blocks("A,0,0,140\nB,200,0,140\nC,0,100,140\nD,200,100,140\n", outlines, () => {
    expect order_for(changed(spherical, "--range 300 --dose 7 --max-rate 70"))
      == (
        "Square,1,0,1,0,70\nStrip,0.03,0,0.03,0,3\nNook,0.02,0,0.02,0,2\n",
        "Product: 75 kg, leaving out 0 ha that's unsupported",
      )
  })
}

test "only the blocks' wild estimates are counted, and the product comes after them"
    with scenarios {
  with_blocks("A,0,0,200\nB,1,0,180\nC,20,0,190\nD,0,20,190\n", [("Ell", ell)], () => {
    options = "{gaussian} --dose 2 --max-rate 100"
    expect order_for(options)
      == ("Ell,0.03,0,0.01,0.01,1\n", "Product: 1 kg, leaving out 0 ha that's unsupported")
    expect run_command("in --blocks blocks {options} --format order").stderr
      .contains("Warning: 2 estimates are far outside the readings")
  })
}

test "a block that needs nothing still has its row, with its name quoted" with scenarios {
  with_blocks(four_samples, [(`"12"" rows"`, ell)], () => {
    expect order_for(changed(spherical, "--target 50 --dose 2 --max-rate 100"))
      == (`"12"" rows",0.03,0,0,0,0` + "\n", "Product: 0 kg, leaving out 0 ha that's unsupported")
  })
}

test "the largest block and the smallest get their exact kilograms" with scenarios {
  (reach, row) = each(
    ("1000000000", "A,4e+14,0,4e+14,4e+14,40000000000000000000\n"),
    ("0.000001", "A,4e-16,0,4e-16,4e-16,1\n"),
  )
  corners = "-R,-R R,-R R,R -R,R".replace("R", reach)
  rows = "0,0 {corners}".words().map(place => "S,{place},1\n").join("")
  with_blocks(rows, [("A", corners)], () => {
    scale = "--cell {reach} --range {reach} --min-neighbors 1"
    expect order_for("{changed(spherical, scale)} --dose 1000000 --max-rate 100000").0 == row
  })
}

// With a dose of 4 and no minimum, the cells on these samples get 4, 24, 25, 0, 26 and the maximum.
const six_samples =
  "a,0,0,149\nb,100,0,144\nc,200,0,143.75\nd,0,100,150\ne,100,100,143.5\nf,200,100,100\n"

const dosed =
  "--shape spherical --sill 500 --nugget 20 --range 300 --target 150 --cell 100 --dose 4"

const adjoining: List<(Text, Text)> = [
  ("West", "0,0 150,0 150,110 0,110"),
  ("East", "150,0 310,0 310,110 150,110"),
]

const apart: List<(Text, Text)> = [
  ("West", "0,0 60,0 60,110 0,110"),
  ("East", "140,0 260,0 260,60 140,60"),
]

test "the CSV has the raised rates, and none is above the maximum" with scenarios {
  (limits, raised, middling, highest, kilograms) = each(
    ("--max-rate 150", 25, 26, 150, 251),
    ("--max-rate 150 --rate-step 10", 30, 30, 150, 270),
    ("--max-rate 28 --rate-step 10", 28, 28, 28, 140),
    ("--max-rate 25", 25, 25, 25, 125),
  )
  with_blocks(six_samples, adjoining, () => {
    result = run_command("in --blocks blocks {dosed} --min-rate 25 {limits}")
    expect result.stderr.ends_with("Product: {kilograms} kg, leaving out 2 ha that's unsupported\n")
    expect result.exit_code == 0 and result.stdout == """
      x,y,status,estimate,variance,shortfall,block,rate
      0,100,estimated,150,0,0,West,0
      100,100,estimated,143.5,0,6.5,West,{middling}
      200,100,estimated,100,0,50,East,{highest}
      300,100,unsupported:outside_sampled_area,,,,East,
      0,0,estimated,149,0,1,West,{raised}
      100,0,estimated,144,0,6,West,{raised}
      200,0,estimated,143.75,0,6.25,East,{raised}
      300,0,unsupported:outside_sampled_area,,,,East,

      """
  })
}

test "a minimum gives no rate to a cell outside the blocks" with scenarios {
  with_blocks(six_samples, apart, () => {
    options = changed(dosed, "--cell 50 --max-rate 200 --min-rate 40 --rate-step 20")
    result = run_command("in --blocks blocks {options}")
    expect result.stderr.ends_with("Product: 120 kg, leaving out 0.5 ha that's unsupported\n")
    expect result.exit_code == 0 and result.stdout == """
      x,y,status,estimate,variance,shortfall,block,rate
      0,100,estimated,150,0,0,West,0
      50,100,estimated,146.86,149.205,3.13963,West,40
      100,100,outside_blocks,,,,,
      150,100,outside_blocks,,,,,
      200,100,outside_blocks,,,,,
      250,100,outside_blocks,,,,,
      0,50,estimated,149.586,149.261,0.41415,West,40
      50,50,estimated,147.889,162.919,2.11137,West,40
      100,50,outside_blocks,,,,,
      150,50,estimated,132.422,162.919,17.5778,East,80
      200,50,estimated,123.659,149.261,26.3406,East,120
      250,50,unsupported:outside_sampled_area,,,,East,
      0,0,estimated,149,0,1,West,40
      50,0,estimated,147.604,149.205,2.39631,West,40
      100,0,outside_blocks,,,,,
      150,0,estimated,141.68,149.205,8.32047,East,40
      200,0,estimated,143.75,0,6.25,East,40
      250,0,unsupported:outside_sampled_area,,,,East,

      """
  })
}

test "the order adds up the raised rates" with scenarios {
  (options, rows, kilograms) = each(
    ("--max-rate 150", "West,4,0,3,0,76\nEast,4,2,2,1,175\n", 251),
    ("--max-rate 150 --target 100", "West,4,0,0,0,0\nEast,4,2,0,0,0\n", 0),
    ("--max-rate 28 --rate-step 10", "West,4,0,3,3,84\nEast,4,2,2,2,56\n", 140),
  )
  with_blocks(six_samples, adjoining, () => {
    expect order_for(changed(dosed, "--min-rate 25 {options}"))
      == (rows, "Product: {kilograms} kg, leaving out 2 ha that's unsupported")
  })
}

test "kilograms at raised rates are rounded up once for each block" with scenarios {
  with_blocks(six_samples, apart, () => {
    expect order_for(changed(dosed, "--cell 25 --max-rate 150 --min-rate 45 --rate-step 10"))
      == (
        "West,0.9375,0,0.875,0,44\nEast,0.9375,0.375,0.5625,0,39\n",
        "Product: 83 kg, leaving out 0.375 ha that's unsupported",
      )
  })
}

test "a minimum changes no map, and only the product in the summary" with scenarios {
  with_blocks(six_samples, adjoining, () => {
    command = "in --blocks blocks {dosed} --max-rate 150 --format {each("text", "svg")}"
    plain = run_command(command)
    expect plain.exit_code == 0
      and run_command("{command} --min-rate 25")
        == CommandResult { ..plain, stderr: plain.stderr.replace("229 kg", "251 kg") }
  })
}

// No sample is within the range of another, or of a cell in the hectare, so each weighs a third.
const thirds = "A,-20,-20,148\nB,250,-20,148\nC,-20,250,149\n"
const hectare = "0,0 100,0 100,100 0,100"

const by_fifties = "--cell 10 --shape spherical --sill 500 --nugget 20 --range 25 --radius 300 --dose 30 --rate-step 50"

test "a need that's exactly a step gets it uncapped, and a millionth more takes the next"
    with scenarios {
  (options, kilograms) = each(
    ("--target 150 --max-rate 150", 50),
    ("--target 150 --max-rate 50", 50),
    ("--target 150.000001 --max-rate 150", 100),
  )
  with_blocks(thirds, [("West", hectare)], () => {
    expect order_for("{by_fifties} {options}")
      == (
        "West,1,0,1,0,{kilograms}\n",
        "Product: {kilograms} kg, leaving out 0 ha that's unsupported",
      )
  })
}

test "a shortfall of a millionth gets product" with scenarios {
  rows = "A,-20,-20,149.999999\nB,250,-20,149.999999\nC,-20,250,149.999999\n"
  with_blocks(rows, [("West", hectare)], () => {
    expect order_for("{by_fifties} --target 150 --max-rate 150")
      == ("West,1,0,1,0,50\n", "Product: 50 kg, leaving out 0 ha that's unsupported")
  })
}

test "a shortfall of two thirds at a dose of 3 gets a rate of 2" with scenarios {
  with_blocks(
    "a,0,0,148\nb,100,0,150\nc,0,100,150\n",
    [("West", "20,20 30,20 30,30 20,30")],
    () => {
      model = "--shape spherical --sill 500 --nugget 500 --range 200"
      result =
        run_command("in --blocks blocks {model} --target 150 --cell 10 --dose 3 --max-rate 100")
      expect result.stderr.ends_with("Product: 1 kg, leaving out 0 ha that's unsupported\n")
      expect result.exit_code == 0 and result.stdout == """
        x,y,status,estimate,variance,shortfall,block,rate
        20,30,outside_blocks,,,,,
        30,30,outside_blocks,,,,,
        20,20,estimated,149.333,666.667,0.666667,West,2
        30,20,outside_blocks,,,,,

        """
    },
  )
}
