// Returns the row's cells with bars between them, and how many lines were asked for.
fn find_in(text: Str) -> (Text, Int) {
  lines = text.lines()
  var asked = 0
  cells = find(() => {
    asked += 1
    lines.get(asked - 1).map(line => copy line.bytes)
  })

  (cells.join("|"), asked)
}

test "reads no further than the first row that isn't empty" {
  expect find_in("x,y,status\n0,0,estimated\n") == ("x|y|status", 1)
  expect find_in("\n, ,\"\n\"\n\"lab\nnotes\",x\nA,0\n") == ("lab|x", 5)
  expect find_in("") == ("", 1)
}

test "quotes are read as in CSV, and a stray one spoils only its own cell" {
  expect find_in(`"a,b","""x""","",y`).0 == `a,b|"x"||y`
  expect find_in(`12" deep,x,"lab" notes,y`).0 == `12" deep|x|lab notes|y`
  expect find_in("name,\"notes,x,y\nA,clay,0,0\n").0 == "name|notes|x|y"
  expect find_in("name,\"notes\rA,x,y\r").0 == "name|notes"
}

test "a quote that may be stray, or may wrap a cell, hides no heading either way" {
  expect find_in("name,\"notes,x\nlab\",y\n").0 == "name|notes|x|y"
}
