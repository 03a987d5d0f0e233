// Finds the headings of a file that may not be valid CSV, or UTF-8. The csv library gives no cells
// for a malformed row, and a slip in one heading mustn't leave a file of samples unprotected.
import ./places { is_empty_row }

const line_breaks = ascii_set("\r\n")

type State = cell_start | unquoted | in_quotes | after_quote

// Returns the cells of the first row that isn't empty, and asks for no line after it.
pub fn find<E>(next_line: fn() -> List<u8>? fails E) -> List<Text> {
  var cells = List<Text>()
  for cell in read_row(next_line) {
    if cell.find_in(line_breaks) is not none {
      // Its quote may be a stray one, which mustn't hide the headings after it.
      text = cell.trim()
      for part in text[..text.find_in(line_breaks) else text.size].split(',') { cells.push(part) }
    } else {
      cells.push(cell)
    }
  }

  cells
}

fn read_row<E>(next_line: fn() -> List<u8>? fails E) -> List<Text> {
  var cells = List<Text>(), cell = "", state = State.cell_start
  while next_line() is some(line) {
    text = line.utf8_lossy() + "\n"
    for char in text.chars {
      match (state, char) {
        (:cell_start, '"') => state = :in_quotes
        (:in_quotes, '"') => state = :after_quote
        (:in_quotes, _) | (:after_quote, '"') => {
          cell.push_char(char)
          state = :in_quotes
        }
        (_, ',' | '\r' | '\n') => {
          cells.push(replace(edit cell, ""))
          state = :cell_start
          if char == ',' { continue }
          if not is_empty_row(cells) { return cells }
          cells.clear()
        }
        else => {
          cell.push_char(char)
          state = :unquoted
        }
      }
    }
  }

  // The file is empty, or a quote was never closed.
  cells + [cell]
}
