// Which command lines are accepted.
import server/scenarios { CommandResult, read_file, run_command, write_file }
import ./vineyards { Vineyard, oblong, oblong_with_ell, thirds, triangle }

test "a wrong option is explained" with scenarios {
  (option, explanation) = each(
    ("--nugget 7", "--nugget can't be above --sill"),
    ("--minor-range 51", "--minor-range can't be above --range"),
    ("--min-neighbors 17", "--min-neighbors can't be above --max-neighbors"),
    ("--min-neighbors 0", "has to be at least 1"),
    ("--range 0", "has to be above 0"),
    ("--cell -1", "has to be above 0"),
    ("--sill 0", "has to be above 0"),
    ("--target -1", "has to be from 0"),
    ("--bounds 5,0,1,1", "WEST,SOUTH,EAST,NORTH"),
    ("--cell 0.001", "20,001 by 20,001 cells"),
    ("--nutrient zinc", "in: the first line has no column named \"zinc\""),
  )
  _ = triangle.expect_refused(option, explanation)
}

test "the options for rates have to be in range, and to come together" with scenarios {
  (options, explanation) = each(
    ("--dose 2", "--dose needs both --blocks and --max-rate"),
    ("--max-rate 9", "--max-rate needs --dose"),
    ("--rate-step 1", "--rate-step needs --dose"),
    ("--format order", "--format order needs --dose"),
    ("--max-rate 9 --dose 0", "has to be above 0"),
    ("--max-rate 9 --dose 1000000.1", "at most 1000000"),
    ("--max-rate 9 --dose nan", "--dose"),
    ("--dose 2 --max-rate 0", "from 1 to 100000"),
    ("--dose 2 --max-rate 9.5", "has to be an integer"),
    ("--dose 2 --max-rate 9 --rate-step 100001", "from 1 to 100000"),
    ("--min-rate 25", "--min-rate needs --dose"),
    ("--min-rate 5 --max-rate 9 --rate-step 1", "--min-rate needs --dose"),
    ("--min-rate 25 --format order", "--min-rate needs --dose"),
    ("--dose 2 --max-rate 9 --min-rate 0", "--min-rate: has to be from 1 to"),
    ("--dose 2 --max-rate 9 --min-rate -5", "--min-rate: has to be from 1 to"),
    ("--dose 2 --max-rate 9 --min-rate 100001", "--min-rate: has to be from 1 to"),
    ("--dose 2 --max-rate 9 --min-rate 2.5", "--min-rate has to be an integer"),
    ("--dose 2 --max-rate 9 --min-rate 10", "--min-rate can't be above --max-rate"),
  )
  _ = oblong_with_ell.expect_refused(options, explanation)
}

test "a dose needs blocks" with scenarios {
  _ = oblong.expect_refused("--dose 2 --max-rate 9", "--dose needs both --blocks and --max-rate")
}

test "the help lists --min-rate" with scenarios {
  triangle.with_files(() => expect run_command("--help").stdout.contains("\n  --min-rate N "))
}

test "a second --blocks or --target is refused, and doesn't replace the first" with scenarios {
  (twice, name) =
    each(("--blocks blocks --blocks east", "--blocks"), ("--target 150 --target=150", "--target"))
  east = "name,x,y\nEast,100,0\nEast,150,0\nEast,150,50\nEast,100,50\n"
  _ = Vineyard { ..thirds, other_files: [("east", east)] }.expect_refused(
    "--format order {twice}",
    name,
  )
}

// A value that's accepted for each option. Every pair goes together, except --bounds and --blocks.
const every_option = """
  --nutrient value --target 25 --cell 10 --shape spherical --sill 6 --nugget 6 --range 50
  --minor-range 50 --azimuth 0 --radius 50 --min-neighbors 3 --max-neighbors 16 --format csv
  --out map --bounds 0,0,20,20
  --blocks blocks --dose 2 --rate-step 1 --min-rate 1 --max-rate 99
  """

test "each option in the help is refused the second time, in any two spellings" with scenarios {
  words = every_option.words().list()
  oblong_with_ell.with_files(() => {
    help = run_command("--help").stdout.lines().filter(line => line.starts_with("  -"))
    expect help.size == words.size / 2 + 1
    for line in help {
      names = line.words().filter(word => word.starts_with("-")).map(word => word.trim_suffix(","))
      name = names.first_where(word => word.starts_with("--")) else panic("each has a long name")
      if name == "--help" { continue }
      value = words[(words.find(name) else panic("every_option needs {name}")) + 1]
      var spellings: List<Text> = ["{name} {value}", "{name}={value}"]
      if names[0] != name { spellings += ["{names[0]} {value}", "{names[0]}{value}"] }

      left_out: List<Text> = if name == "--bounds" {
        [name, "--blocks", "--dose", "--rate-step", "--min-rate", "--max-rate"]
      } else {
        [name, "--bounds"]
      }

      others = words.chunks(2).filter(pair => not left_out.has(pair[0])).map(pair => pair.join(" "))
      for first in spellings {
        command = "{first} in {others.join(" ")}"
        expect run_command(command).exit_code == 0
        write_file("map", "the old map")
        for second in spellings {
          expect run_command("{command} {second}") == CommandResult {
            exit_code: 2,
            stderr: "krige: {name} was given twice (see --help)\n",
          }

          expect read_file("map") == "the old map"
        }
      }
    }
  })
}
