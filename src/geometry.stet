// Positions are exact decimals, so rounding never decides whether two samples share a location, or
// which side of a line a cell is on.

// A distance in the survey's own unit, such as metres.
pub type Length = Decimal(6)

// What a user may give. These hold any map projection's coordinates, in metres or in feet.
pub type Coordinate = Length where -1_000_000_000 <= it <= 1_000_000_000

pub type Distance = Length
  where 0 < it <= 1_000_000_000, "has to be above 0, and at most 1000000000"

// A cell's center can lie a little beyond the last coordinate that a user may give.
pub type Offset = Length where -2_000_000_000 <= it <= 2_000_000_000

// x grows to the east, and y to the north.
pub data Point { x: Offset, y: Offset }

pub Point is Shown {
  fn text(self) -> Text { "({format_length(@x)}, {format_length(@y)})" }
}

pub fn format_length(length: Length) -> Text { length.text().without_trailing_zeros() }

// Rounds to six places, since mapping programs export many more digits than they measured.
pub fn parse_coordinate(text: Str) -> Coordinate? {
  number = try text.trim().to_float()
  Coordinate.of(try Length.from_float(number, :half_even))
}

expect parse_coordinate(" 512345.678901 ") == 512345.678901
expect parse_coordinate("999999999.999999") == 999999999.999999
expect parse_coordinate("-1.5e2") == -150
expect parse_coordinate("0.30000000000000004") == 0.3
expect parse_coordinate(each("", "east", "nan", "1e10", "1e300")) is none
expect "{Point { x: 100, y: -2.5 }}" == "(100, -2.5)"
