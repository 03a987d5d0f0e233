// What --blocks does to a map, and which blocks are refused.
import server/scenarios { CommandResult }
import ./vineyards {
  Outlines, Vineyard, ell, linear_lattice, oblong, oblong_with_ell, thirds, two_varieties, whole,
}

test "each row names its block, and a cell in none has no estimate" with scenarios {
  syrah = `"Syrah, ""old"""`
  blocks: Outlines = [("West", ell), (syrah, "20,0 20,10 20,10 50,10 50,0 20,0")]
  stdout = """
    x,y,status,estimate,variance,shortfall,block
    0,20,outside_blocks,,,,
    10,20,outside_blocks,,,,
    20,20,outside_blocks,,,,
    30,20,outside_blocks,,,,
    40,20,outside_blocks,,,,
    50,20,outside_blocks,,,,
    0,10,estimated,116.639,126.871,33.3609,West
    10,10,outside_blocks,,,,
    20,10,outside_blocks,,,,
    30,10,outside_blocks,,,,
    40,10,outside_blocks,,,,
    50,10,outside_blocks,,,,
    0,0,estimated,100,0,50,West
    10,0,estimated,122.2,169.22,27.7998,West
    20,0,estimated,143.26,169.22,6.7403,{syrah}
    30,0,estimated,160,0,0,{syrah}
    40,0,unsupported:outside_sampled_area,,,,{syrah}
    50,0,outside_blocks,,,,

    """
  stderr = """
    Sampled locations: 4
    Cells: 6 by 3, each 10 wide
    Estimated: 5
    Unsupported: 1 outside the sampled area, 0 with too few samples nearby
    Short of the target of 150: 4, by up to 50

    """
  expect Vineyard { ..oblong, blocks }.run() == CommandResult { stdout, stderr }
}

test "a map marks the cells outside the blocks, and leaves them out of its bands" with scenarios {
  expect oblong_with_ell.run("--format text").stdout.contains("""
    Estimate
    ~ ~ ~
    4 ~ ~
    1 5 ~

      1  100 to 104.4
      2  104.4 to 108.9
      3  108.9 to 113.3
      4  113.3 to 117.8
      5  117.8 to 122.2
      ?  unsupported: too few samples nearby
      .  unsupported: outside the sampled area
      ~  outside the blocks

    """)
}

test "a cell outside the blocks isn't kriged, so it can't refuse the model" with scenarios {
  // Both grids have the cell at (213, 213), whose variance is negative.
  (corners, exit_code) = each(("0,0 355,0 0,355", 0), ("0,0 355,0 355,355 0,355", 1))
  expect Vineyard { ..linear_lattice(has_gap: true), blocks: [("A", corners)] }.run().exit_code
    == exit_code
}

test "with blocks, --bounds is refused and never advised" with scenarios {
  vineyard = Vineyard { ..oblong, blocks: [("Whole", whole)] }
  _ = vineyard.expect_refused("--bounds 0,0,30,20", "--bounds can't be used with --blocks")
  _ = vineyard.expect_refused("--cell 0.001", "larger --cell or smaller --blocks,")
  _ = oblong.expect_refused("--cell 0.001", "larger --cell or smaller --bounds,")
  expect vineyard.run("--radius 1").stderr
    .contains("no cell has an estimate. Check --cell, --blocks,")
}

test "a grid that's too large is measured by the blocks, and not by the samples" with scenarios {
  _ = two_varieties.expect_refused(
    "--cell 0.01",
    """
      the grid would be 8,001 by 4,001 cells, and the most is 25,000,000 in all.
      Use a larger --cell or smaller --blocks
      """,
  )
}

test "a blocks file has to be readable, and to have a block" with scenarios {
  vineyard = Vineyard { ..oblong, other_files: [("blocks", "name,x,y\n")] }
  _ = vineyard.expect_refused("--blocks missing", "missing: no such file")
  _ = vineyard.expect_refused("--blocks blocks", "blocks: there are no blocks")
}

test "a block that crosses itself or gets no cell is refused by name" with scenarios {
  (first, name, corners, explanation) = each(
    (
      "0,0 10,0 10,20 0,20",
      "Bow",
      "10,0 30,20 30,0 10,20",
      `blocks: line 6: the outline of block "Bow" crosses`,
    ),
    (whole, "Inner", "5,5 15,5 15,15 5,15", `block "Inner" gets no cell`),
  )
  _ = Vineyard { ..oblong, blocks: [("Good", first), (name, corners)] }.expect_refused(
    "",
    explanation,
  )
}

test "a block whose name changes case partway is refused, with both spellings" with scenarios {
  blocks: Outlines = [("Syrah", "0,0 100,0 100,50"), ("syrah", "50,50 50,100 0,100")]
  expect Vineyard { ..thirds, blocks }.expect_refused("--format order", `"Syrah"`)
    .contains(`"syrah"`)
}
