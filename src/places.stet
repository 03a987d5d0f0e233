// Reads a CSV file that has a named place on each row, such as a sample or a block's corner.
import csv
import printf
import ./geometry { Point, parse_coordinate }

const place_columns: List<Text> = ["name", "x", "y"]

// `spelling` is the name as the file has it, which is only for telling names apart.
pub data Place { spelling: Text, line: Int, at: Point }

// Samples and blocks both take their names from here, so theirs are always safe to show.
pub fn Place.name(self) -> Text { printf.replace_control_chars(@spelling) }

// A row whose place has been read, with its other cells.
pub type Row { pub readonly place: Place, columns: [Text], cells: [Text] }

// What a row is read into. It keeps its line, so that a claim can say that none was dropped.
pub trait FromRow { line_read(self) -> Int }

pub Place is FromRow {
  fn line_read(self) -> Int { @line }
}

pub type BadFile =
  | not_csv(csv.ParseError)
  | spans_lines(line: Int)
  | missing_column(Text)
  | no_name(line: Int)
  | bad_coordinate(line: Int, column: Text)
  | no_rows

// `noun` is what the file lists.
pub fn BadFile.message(self, noun: Str) -> Text {
  match self {
    :not_csv(error) => "line {error.line}: {error.kind.message()}"
    :spans_lines(line) => "line {line}: a cell spans lines, or a quote isn't closed. Look for a stray quote, such as a ditto mark, or a line break in a cell."
    :missing_column(column) => "the first line has no column named \"{column}\""
    :no_name(line) => "line {line}: the {noun} has no name"
    :bad_coordinate(line, column) =>
      "line {line}: {column} has to be a number from -1000000000 to 1000000000"
    :no_rows => "there are no {noun}s"
  }
}

// The file has to have the columns name, x and y, and any `extra_columns` that `from_row` reads.
// Each row is finished before the next is begun, so the failure is that of the first bad line.
pub fn parse<T: Owned + FromRow, E>(
  text: Str,
  extra_columns: [Text],
  from_row: fn(Row) -> T fails E,
) -> List<T> {
  claim if succeeds { result.size > 0 }

  // No row is dropped.
  claim if succeeds {
    are_all_read(text.lines(), text.lines().size, result.map(item => item.line_read()))
  }

  lines = text.lines()
  var headings: List<Text>? = none, items = List<T>()
  for index, line_text in lines {
    invariant if headings is none { not is_below_headings(lines, index) }
    invariant are_all_read(lines, index, items.map(item => item.line_read()))

    line = index + 1
    cells = split_line(line_text, line)
    if is_empty_row(cells) { continue }
    if headings is some(columns) {
      items.push(from_row(Row { place: parse_place(line, columns, cells), columns, cells }))
    } else {
      headings = parse_headings(cells, line, extra_columns)
    }
  }

  if headings is none { fail BadFile.missing_column("name") }
  if items.is_empty() { fail BadFile.no_rows }
  items
}

pub spec fn are_all_read(lines: [Str], count: Int, lines_read: [Int]) -> Bool {
  every index in 0..count {
    if is_below_headings(lines, index) and not is_empty_line(lines, index) {
      lines_read.has(index + 1)
    }
  }
}

spec fn is_below_headings(lines: [Str], index: Int) -> Bool {
  any above in 0..index { not is_empty_line(lines, above) }
}

spec fn is_empty_line(lines: [Str], index: Int) -> Bool {
  lines.get(index) is some(text)
    and split_line(text, index + 1) returns cells
    and every cell in cells { cell.is_blank() }
}

// Each line is split by itself, so that a stray quote can't take in the lines below it.
fn split_line(text: Str, line: Size) -> List<Text> {
  if text.has('\r') { fail BadFile.spans_lines(line) }

  // A plain reader would drop a byte-order mark from any line, and not just from the first.
  var reader = csv.reader_with_blank_lines(text, ',')
  _ = reader.next() catch error {
    if error.kind is :unclosed_quote { fail BadFile.spans_lines(line) }
    fail BadFile.not_csv(csv.ParseError { line, kind: error.kind })
  }

  reader.row
}

// A spreadsheet exports an empty row as a line of commas.
pub fn is_empty_row(cells: [Text]) -> Bool { cells.all(cell => cell.is_blank()) }

pub fn column_key(heading: Str) -> Text { heading.trim().lower_ascii() }

// Every file of samples or blocks has these headings.
pub fn are_headings(cells: [Text]) -> Bool {
  place_columns.all(column => cells.any(cell => column_key(cell) == column))
}

fn parse_headings(cells: [Text], line: Size, extra_columns: [Text]) -> List<Text> {
  columns = cells.map(heading => column_key(heading))
  for needed in place_columns + extra_columns {
    match columns.count(column => column == needed) {
      0 => fail BadFile.missing_column(needed)
      1 => {}
      else => fail BadFile.not_csv(csv.ParseError { line, kind: :duplicate_column })
    }
  }

  columns
}

fn parse_place(line: Size, columns: [Text], cells: [Text]) -> Place {
  if cells.size != columns.size {
    fail BadFile.not_csv(csv.ParseError { line, kind: :wrong_cell_count })
  }

  spelling = field(columns, cells, "name")
  if spelling.is_empty() { fail BadFile.no_name(line) }
  x = parse_coordinate(field(columns, cells, "x")) else fail BadFile.bad_coordinate(line, "x")
  y = parse_coordinate(field(columns, cells, "y")) else fail BadFile.bad_coordinate(line, "y")
  Place { spelling, line, at: Point { x, y } }
}

// `column` has to be one of the extra columns that the file was read with.
pub fn Row.field(self, column: Str) -> Text { field(@columns, @cells, column) }

fn field(columns: [Text], cells: [Text], column: Str) -> Text {
  index = columns.find_where(name => name == column) else panic("the header has been checked")
  cells[index].trim()
}
