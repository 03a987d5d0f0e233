// Reads soil samples from a CSV file.
import csv
import printf
import ./geometry { Point, parse_coordinate }

// An amount of a nutrient, in the lab's own unit. The top keeps sums far from overflowing.
pub type Amount = F64 where 0.0 <= it <= 1e15, "has to be from 0 to 1e15"

// `line` is where the file has it, which tells apart samples that were given the same name.
pub data Sample { name: Text, line: Int, at: Point, reading: Amount }

pub Sample is Shown {
  fn text(self) -> Text { "{printf.replace_control_chars(@name)} (line {@line})" }
}

pub type BadFile =
  | not_csv(csv.ParseError)
  | missing_column(Text)
  | no_name(line: Int)
  | bad_coordinate(line: Int, column: Text)
  | bad_reading(line: Int, column: Text)
  | no_samples

pub fn BadFile.message(self) -> Text {
  match self {
    :not_csv(error) => "line {error.line}: {error.kind.message()}"
    :missing_column(column) => "the first line has no column named \"{column}\""
    :no_name(line) => "line {line}: the sample has no name"
    :bad_coordinate(line, column) =>
      "line {line}: {column} has to be a number from -1000000000 to 1000000000"
    :bad_reading(line, column) => "line {line}: {column} has to be a number from 0 to 1e15"
    :no_samples => "there are no samples"
  }
}

// Reads the columns name, x, y and `nutrient`, and ignores any others.
pub fn parse(text: Str, nutrient: Str) -> List<Sample> {
  claim if succeeds { result.size > 0 }

  samples = parse_rows(text, column_key(nutrient)) catch csv.ParseError(error) {
    fail BadFile.not_csv(error)
  }

  if samples.is_empty() { fail BadFile.no_samples }
  samples
}

fn column_key(heading: Str) -> Text { heading.trim().lower_ascii() }

fn parse_rows(text: Str, nutrient: Str) -> List<Sample> {
  // A named reader would refuse a heading that's repeated, even on a column that's ignored.
  var reader = csv.reader(text, ',')
  if not next_filled_row(edit reader) { fail BadFile.missing_column("name") }
  columns = reader.row.map(heading => column_key(heading))
  for needed in ["name", "x", "y", nutrient] {
    match columns.count(column => column == needed) {
      0 => fail BadFile.missing_column(needed)
      1 => {}
      else => fail csv.ParseError { line: reader.line, kind: :duplicate_column }
    }
  }

  var samples = List<Sample>()
  while next_filled_row(edit reader) {
    if reader.row.size != columns.size {
      fail csv.ParseError { line: reader.line, kind: :wrong_cell_count }
    }

    samples.push(parse_row(Row { line: reader.line, columns, cells: reader.row }, nutrient))
  }

  samples
}

// A spreadsheet exports an empty row as a line of commas.
fn next_filled_row(edit reader: csv.Reader) -> Bool {
  while reader.next() {
    if not reader.row.all(cell => cell.is_blank()) { return true }
  }

  false
}

data Row { line: Int, columns: [Text], cells: [Text] }

fn Row.field(self, column: Str) -> Text {
  index = @columns.find_where(name => name == column) else panic("the header has been checked")
  @cells[index].trim()
}

fn parse_row(row: Row, nutrient: Str) -> Sample {
  line = row.line
  name = row.field("name")
  if name.is_empty() { fail BadFile.no_name(line) }
  x = parse_coordinate(row.field("x")) else fail BadFile.bad_coordinate(line, "x")
  y = parse_coordinate(row.field("y")) else fail BadFile.bad_coordinate(line, "y")
  reading = parse_amount(row.field(nutrient)) else fail BadFile.bad_reading(line, nutrient)
  Sample { name, line, at: Point { x, y }, reading }
}

fn parse_amount(text: Str) -> Amount? { Amount.of(try text.to_float()) }
