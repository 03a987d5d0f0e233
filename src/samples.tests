pub fn problem(text: Str) -> Text {
  _ = parse(text, "value") catch error { return error.message() }
  "none"
}

test "reads a spreadsheet's export" {
  text = "\u{feff}Notes, Y ,X,Name,K\r\nwet,2,1.5,\"Row 1, top\",140\r\n,,,,\r\n,-4,3, B ,0\r\n"
  expect parse(text, "k") == [
    Sample { name: "Row 1, top", line: 2, at: Point { x: 1.5, y: 2 }, reading: 140.0 },
    Sample { name: "B", line: 4, at: Point { x: 3, y: -4 }, reading: 0.0 },
  ]
}

test "a reading that's missing or impossible is never taken as a number" {
  reading = each("", "n/a", "<0.5", "-9999", "NaN", "inf", "1e16")
  expect problem("name,x,y,value\nA,0,0,{reading}\n")
    == "line 2: value has to be a number from 0 to 1e15"
}

test "says what's wrong with a file, and where" {
  expect problem("") == "the first line has no column named \"name\""
  expect problem("name,x,y,k\n") == "the first line has no column named \"value\""
  expect problem("name,x,y,value\n") == "there are no samples"
  expect problem("name,x,y,value\n ,0,0,1\n") == "line 2: the sample has no name"
  expect problem("name,x,y,value\nA,0,0,1\nB,0,2e9,1\n")
    == "line 3: y has to be a number from -1000000000 to 1000000000"
  expect parse("name,x,y,value\nA,0,0,1,5\n", "value") fails :bad_file(:not_csv(_))
  expect parse("name,x,X,y,value\n", "value") fails :bad_file(:not_csv(_))
}

test "a damaged file is read or refused, without a panic" (position: u8, new_byte: u8?) {
  var input = copy "name,x,y,value\n\"A\",1.5,-2,3e1\r\nB,4,5,6\n".bytes
  index = Int(position) % input.size
  if new_byte is some(byte) { input[index] = byte } else { input.truncate(index) }
  expect not problem(input.utf8_lossy()).is_empty()
}
