// Soil samples, each of which is a named place with a reading.
import ./geometry { Point }
import ./places { BadFile, FromRow, Row, are_all_read, column_key }

// An amount of a nutrient, in the lab's own unit. The top keeps sums far from overflowing.
pub type Amount = F64 where 0.0 <= it <= 1e15, "has to be from 0 to 1e15"

// `line` is where the file has it, which tells apart samples that were given the same name.
pub data Sample { name: Text, line: Int, at: Point, reading: Amount }

pub Sample is Shown {
  fn text(self) -> Text { "{@name} (line {@line})" }
}

Sample is FromRow {
  fn line_read(self) -> Int { @line }
}

pub type BadSamples = bad_file(BadFile) | bad_reading(line: Int, column: Text)

pub fn BadSamples.message(self) -> Text {
  match self {
    :bad_file(problem) => problem.message("sample")
    :bad_reading(line, column) => "line {line}: {column} has to be a number from 0 to 1e15"
  }
}

// Reads the columns name, x, y and `nutrient`, and ignores any others.
pub fn parse(text: Str, nutrient: Str) -> List<Sample> {
  claim if succeeds { result.size > 0 }

  // No sample is dropped.
  claim if succeeds {
    are_all_read(text.lines(), text.lines().size, result.map(sample => sample.line))
  }

  column = column_key(nutrient)
  places.parse(text, [column], row => parse_sample(row, column)) catch BadFile(problem) {
    fail BadSamples.bad_file(problem)
  }
}

fn parse_sample(row: Row, column: Str) -> Sample {
  place = row.place
  reading = parse_amount(row.field(column)) else fail BadSamples.bad_reading(place.line, column)
  Sample { name: place.name(), line: place.line, at: place.at, reading }
}

fn parse_amount(text: Str) -> Amount? { Amount.of(try text.to_float()) }
