// What the tests in this folder share. They run the real main on a simulated machine.
import server/scenarios { CommandResult, read_file_bytes, run_command }
import ../main { with_machine }

const usual_options = "--shape spherical --sill 500 --range 60 --target 150 --cell 10"

// The samples are in the file `in`, and any blocks in `blocks`. An earlier result is in `map`.
pub data Vineyard {
  headings: Text = "name,x,y,value\n",
  samples: Text,
  options: Text = "",  // how its options differ from the usual ones
}

// With a pure nugget, an estimate is the mean of n neighbors, and its variance is sill * (1 + 1/n).
pub const triangle = Vineyard {
  samples: "A,0,0,10\nB,20,0,30\nC,0,20,20\n",
  options: "--sill 6 --nugget 6 --range 50 --target 25",
}

// Adds `changes` to `options`, in place of any with the same names.
fn changed(options: Str, changes: Str) -> Text {
  var kept = ""
  for pair in options.words().list().chunks(2) {
    if not changes.words().has(pair[0]) { kept.add("{pair.join(" ")} ") }
  }

  kept + changes
}

pub fn Vineyard.command(self, changes: Str = "") -> Text {
  "in {changed(changed(usual_options, @options), changes)}"
}

// This is for a test that looks at the files, or has one run follow another.
pub fn Vineyard.with_files(self, scene: fn()) {
  with_machine([("in", @headings + @samples), ("map", "the old map")], scene)
}

// Each run has a fresh machine.
pub fn Vineyard.run(self, changes: Str = "") -> CommandResult {
  var result = CommandResult {}
  @with_files(() => { result = run_command(@command(changes)) })
  result
}
