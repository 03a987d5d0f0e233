// Which samples, and which models of them, are accepted.
import server/scenarios { CommandResult, run_command }
import ./vineyards { Vineyard, linear_lattice, square_csv, triangle }

test "a file that can't be read has its own exit code" with scenarios {
  triangle.with_files(() => {
    expect run_command(triangle.command(samples_file: "missing"))
      == CommandResult { exit_code: 2, stderr: "krige: missing: no such file or folder\n" }
  })
}

test "quoted cells on one line, and CR LF line ends, are read" with scenarios {
  rows = [`A,0,0,100,"clay, wet"`, `B,10,0,120,""""`, `C,0,10,140,"12"" deep"`, `E,10,10,160,""""`]
  headings = "name,x,y,value,notes\r\n"
  result = Vineyard { headings, samples: "{rows.join("\r\n")}\r\n" }.run()
  expect result.exit_code == 0 and result.stdout == square_csv
}

test "ditto marks are refused, and don't hide the samples between them" with scenarios {
  samples = "A,0,0,100,clay\nB,10,0,120,clay\nC,0,10,140,\"\nD,0,0,190,sand\nE,10,10,160,\"\n"
  expect Vineyard { headings: "name,x,y,value,notes\n", samples }.expect_refused(
    "",
    "Look for a stray quote",
  ).starts_with("krige: in: line 4: a cell spans lines")
}

test "samples that disagree are named, and the old map stays" with scenarios {
  stderr = """
    krige: samples at one location disagree, and are never averaged:
      at (20, 0): B (line 3) reads 30, D (line 5) reads 31
    Correct or remove the wrong ones, and run again.

    """
  vineyard = Vineyard { ..triangle, samples: "{triangle.samples}D,20,0,31\n" }
  expect vineyard.expect_refused("", stderr, exit_code: 1) == stderr
}

test "a model is refused for the samples or for a cell, and nothing is printed" with scenarios {
  (has_gap, explanation) =
    each((false, "isn't positive definite"), (true, "negative variance at (213, 213)"))
  _ = linear_lattice(has_gap).expect_refused("", explanation, exit_code: 1)
}

test "a disagreement is found however its location is spelled" with scenarios {
  samples = "A,0,0,120\nB,20,0,170\nC,0,20,140\nB again,20.0,0,171\nC again,0,20,140\n"
  explanation = "at (20, 0): B (line 3) reads 170, B again (line 5) reads 171\nCorrect"
  _ = Vineyard { samples }.expect_refused("--nugget 20", explanation, exit_code: 1)
}

test "a refused model names the two samples that are too alike" with scenarios {
  samples = "A,0,0,120\nB,50,0,170\nC,0,50,140\nTwin,50,0.001,165\n"
  explanation = "The trouble starts at Twin (line 5), whose closest earlier sample is B (line 3)."
  _ = Vineyard { samples }.expect_refused("--shape gaussian --range 100", explanation, exit_code: 1)
}
