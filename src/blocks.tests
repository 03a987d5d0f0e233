import random

fn triangle(name: Str) -> Text { "{name},0,0\n{name},9,0\n{name},0,9\n" }

fn problem(text: Str) -> Text {
  _ = parse(text) catch error { return error.message() }
  "none"
}

test "reads a spreadsheet's export, by the rules for samples" {
  text = "\u{feff},,\r\n Y ,Notes,X,Name\r\n0,wet,0,\"A, top\"\r\n,,,\r\n0,,9.0000001,\" A, top \"\r\n1e1,,0,\"A, top\"\r\n"
  expect parse(text).map(block => "{block.name}: {block.outline.corners}")
    == ["A, top: [(0, 0), (9, 0), (0, 10)]"]
}

test "blocks keep the file's order, and are told apart by their names as given" {
  rows = ["b", "C", "a\u{1}", "a\u{2}"].map(name => triangle(name)).join("")
  expect parse("name,x,y\n{rows}").map(block => block.name) == ["b", "C", "a\u{fffd}", "a\u{fffd}"]
}

test "says what's wrong with a file, and where" {
  expect problem("") == "the first line has no column named \"name\""
  expect problem("name,x\n") == "the first line has no column named \"y\""
  expect problem("name,x,y\n,,\n") == "there are no blocks"
  expect problem("name,x,y\n ,0,0\n") == "line 2: the block has no name"
  expect problem("name,x,y\nA,0,2e9\n").starts_with("line 2: y has to be a number")
  expect problem("name,x,y\nA,0\n").starts_with("line 2: a row has a different number of cells")
  expect problem("name,x,y\nA,0,0\n\",9,0\n\",0,9\n").starts_with("line 3: a cell spans lines")
}

test "a bad outline is refused by its name and its first line" {
  expect problem("name,x,y\n{triangle("A")}B,0,0\nB,1,1\nB,0,0\n")
    == `line 5: the outline of block "B" has fewer than three corners`
  expect problem("name,x,y\n{triangle("Bow")}Bow,9,9\n")
    == `line 2: the outline of block "Bow" crosses or touches itself`
}

test "a name can't return after another's rows" {
  expect problem("name,x,y\n{triangle("A")}{triangle("B")}{triangle("A")}")
    .starts_with(`line 8: block "A" returns after another block's rows.`)
}

test "a second spelling is reported at its line, with no control characters" {
  expect problem("name,x,y\n{triangle("a\u{1}")}{triangle("B")}{triangle("A\u{1}")}")
    .starts_with("line 8: block \"A\u{fffd}\" differs only in case from \"a\u{fffd}\" above it.")
}

// The names in a group differ only in the case of A to Z. Those of two groups differ in more.
const groups: List<List<Text>> = [
  ["Syrah", "syrah", "SYRAH"],
  ["Syrah 2", "sYrah 2"],
  ["Côte", "côtE"],
  ["CÔte"],
  ["Zone [", "zone ["],
  ["Zone \{"],
]

test "a file is refused just when it spells a name in two cases, wherever they are" (seed: u32) {
  var rng = random.new(seed), rows = List<(Text, Text)>(), names = List<Text>()
  chosen = rng.sample(groups, rng.between(1, groups.size))
  for group in chosen {
    name = group[rng.below(group.size)]
    names.push(name)
    for corner in "0,0 9,0 9,5 5,5 5,9 0,9".words() { rows.push((name, corner)) }
  }

  expect parse(file_of(rows)).map(block => block.name) == names

  // The slip may take any run of a block's corners, or be a row of its own among another's.
  which = rng.below(chosen.size)
  slip = rng.choice(chosen[which].filter(name => name != names[which])) else return
  if rng.chance(0.5) {
    start = 6 * which + rng.below(6)
    for index in start..min(start + rng.between(1, 5), 6 * which + 6) { rows[index].0 = slip }
  } else {
    rows.insert(rng.between(0, rows.size), (slip, "20,20"))
  }

  message = problem(file_of(rows))
  expect message.contains("\"{names[which]}\"") and message.contains("\"{slip}\"")
}

fn file_of(rows: [(Text, Text)]) -> Text {
  "name,x,y\n" + rows.map(((name, corner)) => "{name},{corner}\n").join("")
}
