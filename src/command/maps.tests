// The maps that are drawn from a plan.
import server/scenarios
import ./vineyards { Vineyard, triangle }

test "draws a plan in a terminal" with scenarios {
  expect triangle.run("--format text").stdout == """
    North is up. The top left cell is centered on (0, 20).

    Shortfall: where to fertilize
    2 . .
    2 2 .
    5 2 -

      -  none: at least 25
      1  0 to 3
      2  3 to 6
      3  6 to 9
      4  9 to 12
      5  12 to 15
      ?  unsupported: too few samples nearby
      .  unsupported: outside the sampled area

    Estimate
    3 . .
    3 3 .
    1 3 5

      1  10 to 14
      2  14 to 18
      3  18 to 22
      4  22 to 26
      5  26 to 30
      ?  unsupported: too few samples nearby
      .  unsupported: outside the sampled area

    Uncertainty: the square root of the variance
    1 . .
    5 5 .
    1 5 1

      1  0 to 0.5657
      2  0.5657 to 1.131
      3  1.131 to 1.697
      4  1.697 to 2.263
      5  2.263 to 2.828
      ?  unsupported: too few samples nearby
      .  unsupported: outside the sampled area

    """
}

test "a map with one value, or none, has a legend to match" with scenarios {
  one_cell = triangle.run("--format text --bounds 20,0,20,0").stdout
  expect one_cell.contains("fertilize\n-\n\n  -  none: at least 25\n  ?")
  expect one_cell.contains("Estimate\n1\n\n  1  30\n  ?")
  expect triangle.run("--format text --radius 1").stdout
    .contains("Estimate\n? . .\n? ? .\n? ? ?\n\n  ?")
}

test "a field with the same estimate everywhere is drawn in one shade" with scenarios {
  samples = "A,-1,-1,195\nB,41,-1,169\nC,-1,41,129\nD,41,41,122\nE,19,19,189\nF,8,31,119\n"
  expect Vineyard { ..triangle, samples }.run("--radius 100 --format text").stdout
    .contains("Estimate\n{"1 1 1 1 1\n".repeat(5)}\n  1  153.8\n  ?")
}

test "a legend tells apart the bands of large readings that vary little" with scenarios {
  samples = "A,0,0,12000\nB,20,0,12020\nC,0,20,12010\n"
  expect Vineyard { ..triangle, samples }.run("--format text").stdout
    .contains("  1  12000 to 12004\n  2  12004 to 12008\n  3  12008 to 12012\n")
}

const two_blocks_text: [u8] = embed "expected/two-blocks.txt"
const two_blocks_svg: [u8] = embed "expected/two-blocks.svg"
const two_parcels_svg: [u8] = embed "expected/two-parcels.svg"

// Its cells have every shade that isn't a band.
fn two_blocks(west_name: Str) -> Vineyard {
  Vineyard {
    samples: "A,0,0,112\nB,20,0,171\nC,0,20,139\nD,21,19,163\nE,60,0,128\n",
    options: "--nugget 20 --radius 28",
    blocks: [(west_name, "0,0 25,0 25,25 0,25"), ("East", "35,0 55,0 55,15 35,15")],
  }
}

test "draws every kind of cell in a terminal" with scenarios {
  result = two_blocks("West").run("--format text")
  expect result.exit_code == 0 and result.stdout == two_blocks_text.utf8()
}

test "draws cells, dots, outlines and legends as SVG" with scenarios {
  result = two_blocks("West & <old>").run("--format svg")
  expect result.exit_code == 0 and result.stdout == two_blocks_svg.utf8()
}

test "a wide, flat picture has smaller dots, and room for its legends" with scenarios {
  samples = "A,0,0,112\nB,20,0,171\nC,0,20,139\nD,900,0,163\nE,920,0,128\nF,920,20,147\n"
  result = Vineyard { samples }.run("--nugget 20 --range 30 --format svg")
  expect result.exit_code == 0 and result.stdout == two_parcels_svg.utf8()
}
