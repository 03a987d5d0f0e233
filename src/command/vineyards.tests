// What the tests in this folder share. They run the real main on a simulated machine.
import server/scenarios { CommandResult, read_file_bytes, run_command, write_file }
import ../main { with_machine }
import ../options { Format }

const usual_options = "--shape spherical --sill 500 --range 60 --target 150 --cell 10"

// Each block is a name as the file spells it, and its corners with spaces between them.
pub type Outlines = List<(Text, Text)>

// The samples go in the file `in`, and any blocks in `blocks`. The file `map` is for --out.
pub data Vineyard {
  headings: Text = "name,x,y,value\n",
  samples: Text,
  options: Text = "",  // how its options differ from the usual ones
  blocks: Outlines = [],
  map: List<u8> = copy "the old map".bytes,
  other_files: List<(Text, Text)> = [],
}

// With a pure nugget, an estimate is the mean of n neighbors, and its variance is sill * (1 + 1/n).
pub const triangle = Vineyard {
  samples: "A,0,0,10\nB,20,0,30\nC,0,20,20\n",
  options: "--sill 6 --nugget 6 --range 50 --target 25",
}

pub const square = Vineyard { samples: "A,0,0,100\nB,10,0,120\nC,0,10,140\nE,10,10,160\n" }

pub const square_csv = """
  x,y,status,estimate,variance,shortfall
  0,10,estimated,140,0,10
  10,10,estimated,160,0,0
  0,0,estimated,100,0,50
  10,0,estimated,120,0,30

  """

// Two close samples differ, and the smooth shape carries their slope far beyond the readings.
pub const steep = Vineyard {
  samples: "A,0,0,200\nB,1,0,180\nC,20,0,190\nD,0,20,190\n",
  options: "--shape gaussian",
}

pub const ell = "0,0 20,0 20,10 10,10 10,20 0,20"
pub const whole = "0,0 30,0 30,20 0,20"
pub const oblong = Vineyard { samples: "A,0,0,100\nB,30,0,160\nC,0,20,130\nD,30,20,180\n" }
pub const oblong_with_ell = Vineyard { ..oblong, blocks: [("West", ell)] }

// No sample is within the range of another, or of a cell in the hectare, so each weighs a third.
pub const thirds = Vineyard {
  samples: "A,-20,-20,148\nB,250,-20,148\nC,-20,250,149\n",
  options: "--nugget 20 --range 25 --radius 300 --dose 30 --rate-step 50 --max-rate 150",
  blocks: [("West", "0,0 100,0 100,100 0,100")],
}

// With no minimum, the cells on these samples get 4, 24, 25, 0, 26 and the maximum.
pub const adjoining = Vineyard {
  samples: "a,0,0,149\nb,100,0,144\nc,200,0,143.75\nd,0,100,150\ne,100,100,143.5\nf,200,100,100\n",
  options: "--nugget 20 --range 300 --cell 100 --dose 4",
  blocks: [("West", "0,0 150,0 150,110 0,110"), ("East", "150,0 310,0 310,110 150,110")],
}

pub const apart = Vineyard {
  ..adjoining,
  blocks: [("West", "0,0 60,0 60,110 0,110"), ("East", "140,0 260,0 260,60 140,60")],
}

pub const two_varieties = Vineyard {
  samples: "A,0,0,146\nB,60,0,158\nC,0,40,143\nD,60,40,149\n",
  options: "--nugget 20",
  blocks: [("Syrah", "0,0 30,0 30,40 0,40"), ("Grenache", "30,0 80,0 80,40 30,40")],
}

// The linear shape isn't positive definite on this lattice of 6 by 6. Without the sample at
// (213, 213) it is, but the cell there has a negative variance.
pub fn linear_lattice(has_gap: Bool) -> Vineyard {
  var samples = ""
  for i in 0..36 {
    if not (has_gap and i == 21) { samples.add("S{i},{i % 6 * 71},{i / 6 * 71},5\n") }
  }

  model = "--shape linear --sill 1 --range 100 --radius 999 --max-neighbors 99"
  Vineyard { samples, options: "{model} --cell 71 --target 9" }
}

// An order needs blocks and a dose, so it's given a block around all the cells from 0 to 20.
pub fn Vineyard.in_format(self, format: Format) -> Vineyard {
  options = "{@options} --format {format.name}"
  if format != :order { return Vineyard { ..self, options } }
  Vineyard {
    ..self,
    options: "{options} --dose 1 --max-rate 100",
    blocks: [("All", "0,0 21,0 21,21 0,21")],
  }
}

// Adds `changes` to `options`, in place of any with the same names.
fn changed(options: Str, changes: Str) -> Text {
  var kept = ""
  for pair in options.words().list().chunks(2) {
    if not changes.words().has(pair[0]) { kept.add("{pair.join(" ")} ") }
  }

  kept + changes
}

pub fn Vineyard.command(self, changes: Str = "", samples_file: Str = "in") -> Text {
  usual = if @blocks.is_empty() { usual_options } else { "--blocks blocks {usual_options}" }
  "{samples_file} {changed(changed(usual, @options), changes)}"
}

// Returns each file's name and contents.
fn Vineyard.files(self) -> List<(Text, List<u8>)> {
  var texts = @other_files + [("in", @headings + @samples)]
  if not @blocks.is_empty() {
    rows = @blocks.flat_map(((name, corners)) => corners.words().map(at => "{name},{at}\n"))
    texts.push(("blocks", "name,x,y\n{rows.join("")}"))
  }

  texts.map(((name, text)) => (name, copy text.bytes)) + [("map", @map)]
}

// This is for a test that looks at the files, or has one run follow another.
pub fn Vineyard.with_files(self, scene: fn()) {
  with_machine(() => {
    for (name, contents) in @files() { write_file(name, contents) }
    scene()
  })
}

// Each run has a fresh machine.
pub fn Vineyard.run(self, changes: Str = "") -> CommandResult {
  var result = CommandResult {}
  @with_files(() => { result = run_command(@command(changes)) })
  result
}

// A refused run gives only its explanation, with or without --out, and changes no file. This
// returns all of the explanation.
pub fn Vineyard.expect_refused(self, changes: Str, explanation: Str, exit_code: Int = 2) -> Text {
  var result = CommandResult {}
  @with_files(() => {
    command = @command(changes)
    result = run_command(command)
    expect result.exit_code == exit_code and result.stdout == ""
    expect result.stderr.contains(explanation)
    if not changes.words().has("-o") { expect run_command("{command} -o map") == result }
    for (name, contents) in @files() { expect read_file_bytes(name) == contents }
  })

  result.stderr
}
