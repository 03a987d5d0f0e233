// Refuses an --out that would replace samples or blocks.
import io
import ./first_row
import ./places

pub table Overwrite | message: Str {
  samples           | "--out would overwrite the samples"
  blocks            | "--out would overwrite the blocks"
  other_input       | "--out would overwrite the samples in that file, which is headed name, x and y"
}

pub fn check_not_same_file(output: Path, input: Path, refusal: Overwrite) {
  if io.is_same_file(input, output) { fail refusal }
}

// This is for an input that came through a pipe, which doesn't say which file it came from.
pub fn check_not_same_text(output: Path, text: Str, refusal: Overwrite) {
  // It looks before it reads, since the path may be a terminal, a pipe or a very large map.
  stat = io.stat(output) else return
  if stat.kind == :file and stat.size == text.size and io.read(output) == text.bytes {
    fail refusal
  }
}

// This is for samples or blocks that the run didn't read, or that were changed on their way in.
pub fn check_not_other_input(output: Path) {
  if looks_like_input(output) { fail Overwrite.other_input }
}

// Only reads a regular file, and only as far as its headings.
fn looks_like_input(path: Path) -> Bool {
  if io.stat(path)?.kind != :file { return false }
  var file = io.reader(path)
  places.are_headings(first_row.find(() => file.read_line()))
}
