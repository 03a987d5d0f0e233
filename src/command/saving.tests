// What --out saves, and what it won't replace.
import random
import server/scenarios {
  CommandResult, check_all_or_nothing, check_concurrent, read_file, run_command, write_file,
}
import ../options { Format }
import ./vineyards { Vineyard, oblong, square, square_csv, triangle, whole }

const triangle_csv = """
  x,y,status,estimate,variance,shortfall
  0,20,estimated,20,0,5
  10,20,unsupported:outside_sampled_area,,,
  20,20,unsupported:outside_sampled_area,,,
  0,10,estimated,20,8,5
  10,10,estimated,20,8,5
  20,10,unsupported:outside_sampled_area,,,
  0,0,estimated,10,0,15
  10,0,estimated,20,8,5
  20,0,estimated,30,0,0

  """

const triangle_summary = """
  Sampled locations: 3
  Cells: 3 by 3, each 10 wide
  Estimated: 6
  Unsupported: 3 outside the sampled area, 0 with too few samples nearby
  Short of the target of 25: 5, by up to 15

  """

test "prints or saves a row for each cell" with scenarios {
  expect triangle.run() == CommandResult { stdout: triangle_csv, stderr: triangle_summary }
  triangle.with_files(() => {
    expect run_command(triangle.command("-o map")) == CommandResult { stderr: triangle_summary }
    expect read_file("map") == triangle_csv
  })
}

test "an earlier map is replaced, whatever its format" with scenarios {
  format = each(Format.all)
  earlier = triangle.in_format(format)
  earlier.with_files(() => {
    expect run_command(earlier.command("-o map")).exit_code == 0
    write_file("in", square.headings + square.samples)
    result = run_command(square.command("-o map"))
    expect result.exit_code == 0 and result.stdout == ""
    expect read_file("map") == square_csv
  })
}

test "a map that can't be written has its own exit code" with scenarios {
  expect triangle.run("-o missing/map").exit_code == 3
}

test "whatever fails, the saved map is the old one or the new one" with scenarios {
  triangle.with_files(() => check_all_or_nothing(triangle.command("-o map")))
}

test "two runs that save the same map don't mix their results" with scenarios {
  triangle.with_files(() => {
    check_concurrent(triangle.command("-o map"), triangle.command("--target 40 -o map"))
  })
}

test "--out keeps the samples" with scenarios {
  _ = triangle.expect_refused("-o ./in", "--out would overwrite the samples")
}

test "--out keeps the blocks, and replaces a result that was made from them" with scenarios {
  vineyard = Vineyard { ..oblong, blocks: [("name", whole)], options: "--dose 2 --max-rate 99" }
  stderr = "krige: --out would overwrite the blocks\n"
  expect vineyard.expect_refused("-o ./blocks", stderr) == stderr
  vineyard.with_files(() => {
    given = read_file("blocks")
    expect run_command(oblong.command("-o blocks")).exit_code == 2
    expect read_file("blocks") == given

    command = vineyard.command()
    for format in Format.all {
      expect run_command("{command} --format {format.name} -o map").exit_code == 0
      expect run_command("{command} -o map").exit_code == 0
      expect read_file("map") == run_command(command).stdout
    }
  })
}

test "--out doesn't replace samples that the run didn't read" with scenarios {
  full = ",,,\nY, Name ,boron,X\n0,A,100,0\n0,B,120,10\n10,C,140,0\n10,E,160,10\n"
  samples = "A,0,0,100\nB,10,0,120\nC,0,10,140\n"
  _ = Vineyard { samples, other_files: [("full", full)] }.expect_refused(
    "-o full",
    "would overwrite",
  )
}

test "--out keeps a file just when it's headed name, x and y" (seed: u32) with scenarios {
  var rng = random.new(seed), headings: List<Text> = ["name", "x", "y"]
  if rng.below(4) == 0 { headings.push(pick(edit rng, headings)) }
  kept = file_headed(edit rng, headings)
  left_out = pick(edit rng, headings)
  replaced = file_headed(edit rng, headings.filter(heading => heading != left_out))
  _ = Vineyard { ..triangle, map: kept }.expect_refused("-o map", "would overwrite")
  Vineyard { ..triangle, map: replaced }.with_files(() => {
    expect run_command(triangle.command("-o map")).exit_code == 0
    expect read_file("map") == triangle_csv
  })
}

// Draws a file with these headings, in any order and spelling, among others and above any rows.
fn file_headed(edit rng: random.Rng, headings: [Text]) -> List<u8> {
  var cells = List<Text>()
  for heading in headings {
    cells.push(pick(edit rng, [heading, " {heading.upper_ascii()}\t", "\"{heading} \""]))
  }

  for _ in 0..rng.below(4) {
    cells.push(pick(edit rng, [
      "",
      "value",
      "~g/kg",
      `12" deep`,
      `"a"",name,x,y,"`,
      "\"lab\nnotes\"",
    ]))
  }

  rng.shuffle(edit cells)
  ending = pick(edit rng, ["\n", "\r\n", "\r"])
  var text = pick(edit rng, ["", "\u{feff}"])
  for _ in 0..rng.below(3) {
    text += pick(edit rng, ["", ",,,", `""," "`, "\u{a0}"]) + ending
  }

  text += cells.join(",") + pick(edit rng, ["", "", `,"open`])
  for _ in 0..rng.below(3) {
    text += ending + pick(edit rng, ["", "name,x,y", `A,"`, `"~"~`])
  }

  // A ~ stands for Latin-1's µ, which isn't UTF-8.
  text.bytes.map(byte => if byte == '~' { u8(0xb5) } else { byte })
}

fn pick(edit rng: random.Rng, choices: [Text]) -> Text { choices[rng.below(choices.size)] }
