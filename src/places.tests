// The reader is tried on samples, which have an extra column.
import random
import ./samples { problem }

test "a column that's needed can't be repeated, and a row can't be short or long" {
  expect problem("name,x,y,value,{each("Name", "x", " y", "VALUE")}\nA,0,0,1,2\n")
    == "line 1: two columns have the same name"
  expect problem("name,x,y,value,notes\n{each("A", "A,0,0,1", "A,0,0,1,5,wet")}\n")
    == "line 2: a row has a different number of cells than the header"
}

test "other columns may share a name" {
  expect problem("name,x,y,value,unit,P,Unit\nA,0,0,10,ppm,1,ppm\n") == "none"
}

test "an empty row is skipped above the headings, and at any length" {
  text = each(",,,\nname,x,y,value\nA,0,0,1\n", "name,x,y,value\nA,0,0,1\n \n")
  expect problem(text) == "none"
}

test "other columns and empty rows change no sample, wherever they are" (seed: u32) {
  var rng = random.new(seed)
  var rows: List<List<Text>> = [
    ["name", "x", "y", "value"],
    ["A", "1", "2", "3"],
    ["B", "4", "5", "6"],
  ]
  others: List<Text> = ["", " ", "unit", "Unit", "7", "x2", "\"x,y\""]
  for _ in 0..rng.below(5) {
    column = rng.between(0, rows[0].size)
    for edit row in rows { row.insert(column, others[rng.below(others.size)]) }
  }

  for _ in 0..rng.below(4) {
    empty = List.filled_by(rng.between(1, 9), _ => " ".repeat(rng.below(2)))
    rows.insert(rng.between(0, rows.size), empty)
  }

  found = samples.parse(rows.map(row => row.join(",")).join("\n"), "value")
  expect found.map(sample => "{sample.name} {sample.at} {sample.reading}")
    == ["A (1, 2) 3", "B (4, 5) 6"]
  for sample in found { expect rows[sample.line - 1].has(sample.name) }
}

test "every line is read as a sample or the file is refused, whatever its notes are" (seed: u32) {
  var rng = random.new(seed)
  notes: List<Text> = ["", "clay", `"`, `""`, `""""`, `"wet`, `12"`, `"clay, wet"`]
  lines = List.filled_by(rng.between(1, 4), i => i + 2)
  rows = lines.map(line => "S{line},{line},0,1,{notes[rng.below(notes.size)]}")
  ending = each("\n", "\r\n")
  found = samples.parse("name,x,y,value,notes{ending}{rows.join(ending)}", "value") catch _ {
    expect rows.any(row => row.count(`"`) == 1)
    return
  }

  expect found.map(sample => "{sample}") == lines.map(line => "S{line} (line {line})")
}

test "a line break in any cell is refused, at the line where its row begins" {
  var rows: List<List<Text>> = [
    ["", "", "", "", ""],
    ["name", "x", "notes", "y", "value"],
    ["A", "1", "clay", "2", "3"],
    ["", " ", "", "", ""],
    ["B", "4", "", "5", "6"],
  ]
  (row, column) = (each(0..5), each(0..5))
  cell = rows[row][column]
  rows[row][column] = each("\"{cell}\n\"", "\"\r\n\r\n{cell}\"", "\"{cell}\r\"", "{cell}\r ")
  text = rows.map(cells => cells.join(",")).join(each("\n", "\r\n"))
  expect problem(text).starts_with("line {row + 1}: a cell spans lines")
}

test "a wrapped name is refused, and a blank line counts toward its line" {
  text = "name,x,y,value\r\n\r\n\"A\r\nwest\",0,0,100\r\nB,10,0,120\r\nC,0,10,140\r\n"
  expect problem(text).starts_with("line 3: a cell spans lines")
}

test "a stray quote is reported at its own line, whatever comes after it" {
  text = "name,x,y,value,notes\nA,0,0,1,\"\nB,1,0,1,{each("clay", `"`, `"clay, wet"`)}\n"
  expect problem(text).starts_with("line 2: a cell spans lines")
}
