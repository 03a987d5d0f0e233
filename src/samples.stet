// Reads soil samples from a CSV file, and other named places by the same rules.
import csv
import printf
import ./geometry { Point, parse_coordinate }

const sample_columns: List<Text> = ["name", "x", "y"]

// An amount of a nutrient, in the lab's own unit. The top keeps sums far from overflowing.
pub type Amount = F64 where 0.0 <= it <= 1e15, "has to be from 0 to 1e15"

// `line` is where the file has it, which tells apart samples that were given the same name.
pub data Sample { name: Text, line: Int, at: Point, reading: Amount }

pub Sample is Shown {
  fn text(self) -> Text { "{printf.replace_control_chars(@name)} (line {@line})" }
}

// What any row gives, and the `extra` that was read from its other columns.
pub data Place<T> { name: Text, line: Int, at: Point, extra: T }

pub type BadFile =
  | not_csv(csv.ParseError)
  | spans_lines(line: Int)
  | missing_column(Text)
  | no_name(line: Int)
  | bad_coordinate(line: Int, column: Text)
  | bad_reading(line: Int, column: Text)
  | no_rows

// `noun` is what the file lists.
pub fn BadFile.message(self, noun: Str = "sample") -> Text {
  match self {
    :not_csv(error) => "line {error.line}: {error.kind.message()}"
    :spans_lines(line) => "line {line}: a cell spans lines, or a quote isn't closed. Look for a stray quote, such as a ditto mark, or a line break in a cell."
    :missing_column(column) => "the first line has no column named \"{column}\""
    :no_name(line) => "line {line}: the {noun} has no name"
    :bad_coordinate(line, column) =>
      "line {line}: {column} has to be a number from -1000000000 to 1000000000"
    :bad_reading(line, column) => "line {line}: {column} has to be a number from 0 to 1e15"
    :no_rows => "there are no {noun}s"
  }
}

// Reads the columns name, x, y and `nutrient`, and ignores any others.
pub fn parse(text: Str, nutrient: Str) -> List<Sample> {
  claim if succeeds { result.size > 0 }

  // No sample is dropped.
  claim if succeeds {
    are_all_read(text.lines(), text.lines().size, result.map(sample => sample.line))
  }

  key = column_key(nutrient)
  parse_places(text, [key], row => parse_reading(row, key))
    .map(place => Sample { name: place.name, line: place.line, at: place.at, reading: place.extra })
}

// Reads the columns name, x and y, and leaves `extra_columns` to `parse_extra`.
pub fn parse_places<T: Owned>(
  text: Str,
  extra_columns: [Text],
  parse_extra: fn(Row) -> T fails BadFile,
) -> List<Place<T>> {
  claim if succeeds { result.size > 0 }

  // No row is dropped.
  claim if succeeds {
    are_all_read(text.lines(), text.lines().size, result.map(place => place.line))
  }

  lines = text.lines()
  var headings: List<Text>? = none, places = List<Place<T>>()
  for index, line_text in lines {
    invariant if headings is none { not is_below_headings(lines, index) }
    invariant are_all_read(lines, index, places.map(place => place.line))

    line = index + 1
    cells = split_line(line_text, line)
    if is_empty_row(cells) { continue }
    if headings is some(columns) {
      places.push(parse_row(Row { line, columns, cells }, parse_extra))
    } else {
      headings = parse_headings(cells, line, extra_columns)
    }
  }

  if headings is none { fail BadFile.missing_column("name") }
  if places.is_empty() { fail BadFile.no_rows }
  places
}

spec fn are_all_read(lines: [Str], count: Int, lines_read: [Int]) -> Bool {
  every index in 0..count {
    if is_below_headings(lines, index) and not is_empty_line(lines, index) {
      lines_read.has(index + 1)
    }
  }
}

spec fn is_below_headings(lines: [Str], index: Int) -> Bool {
  any above in 0..index { not is_empty_line(lines, above) }
}

spec fn is_empty_line(lines: [Str], index: Int) -> Bool {
  lines.get(index) is some(text)
    and split_line(text, index + 1) returns cells
    and every cell in cells { cell.is_blank() }
}

// Each line is split by itself, so that a stray quote can't take in the lines below it.
fn split_line(text: Str, line: Size) -> List<Text> {
  if text.has('\r') { fail BadFile.spans_lines(line) }

  // A plain reader would drop a byte-order mark from any line, and not just from the first.
  var reader = csv.reader_with_blank_lines(text, ',')
  _ = reader.next() catch error {
    if error.kind is :unclosed_quote { fail BadFile.spans_lines(line) }
    fail BadFile.not_csv(csv.ParseError { line, kind: error.kind })
  }

  reader.row
}

// A spreadsheet exports an empty row as a line of commas.
pub fn is_empty_row(cells: [Text]) -> Bool { cells.all(cell => cell.is_blank()) }

fn column_key(heading: Str) -> Text { heading.trim().lower_ascii() }

// Whichever nutrient they're for, samples have these headings.
pub fn are_sample_headings(cells: [Text]) -> Bool {
  sample_columns.all(column => cells.any(cell => column_key(cell) == column))
}

fn parse_headings(cells: [Text], line: Size, extra_columns: [Text]) -> List<Text> {
  columns = cells.map(heading => column_key(heading))
  for needed in sample_columns + extra_columns {
    match columns.count(column => column == needed) {
      0 => fail BadFile.missing_column(needed)
      1 => {}
      else => fail BadFile.not_csv(csv.ParseError { line, kind: :duplicate_column })
    }
  }

  columns
}

pub type Row { line: Size, columns: [Text], cells: [Text] }

fn Row.field(self, column: Str) -> Text {
  index = @columns.find_where(name => name == column) else panic("the header has been checked")
  @cells[index].trim()
}

fn parse_row<T: Owned>(row: Row, parse_extra: fn(Row) -> T fails BadFile) -> Place<T> {
  line = row.line
  if row.cells.size != row.columns.size {
    fail BadFile.not_csv(csv.ParseError { line, kind: :wrong_cell_count })
  }

  name = row.field("name")
  if name.is_empty() { fail BadFile.no_name(line) }
  x = parse_coordinate(row.field("x")) else fail BadFile.bad_coordinate(line, "x")
  y = parse_coordinate(row.field("y")) else fail BadFile.bad_coordinate(line, "y")
  Place { name, line, at: Point { x, y }, extra: parse_extra(row) }
}

fn parse_reading(row: Row, nutrient: Str) -> Amount {
  parse_amount(row.field(nutrient)) else fail BadFile.bad_reading(row.line, nutrient)
}

fn parse_amount(text: Str) -> Amount? { Amount.of(try text.to_float()) }
