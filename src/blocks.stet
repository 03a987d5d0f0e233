// Reads the vineyard's blocks from a CSV file, which has a row for each corner.
import printf
import ./outline { Flaw, Outline }
import ./samples { BadFile, parse_places }

// The name is as it's shown, with no control characters.
pub data Block { name: Text, outline: Outline }

pub type BadBlocks =
  | bad_file(BadFile)
  | bad_outline(line: Int, name: Text, flaw: Flaw)
  | name_returns(line: Int, name: Text)

pub fn BadBlocks.message(self) -> Text {
  match self {
    :bad_file(problem) => problem.message("block")
    :bad_outline(line, name, flaw) => "line {line}: the outline of block \"{name}\" {flaw.message}"
    :name_returns(line, name) => "line {line}: block \"{name}\" returns after another block's rows. Keep its corners together, or give each outline its own name."
  }
}

pub fn parse(text: Str) -> List<Block> {
  corners = parse_places(text, [], _ => ()) catch problem { fail BadBlocks.bad_file(problem) }
  var blocks = List<Block>(), names = Set<Text>()
  for rows in corners.chunks_by(corner => corner.name) {
    (line, name) = (rows[0].line, printf.replace_control_chars(rows[0].name))
    if names.has(rows[0].name) { fail BadBlocks.name_returns(line, name) }
    names.add(rows[0].name)

    shape = Outline(rows.map(row => row.at)) catch flaw {
      fail BadBlocks.bad_outline(line, name, flaw)
    }

    blocks.push(Block { name, outline: shape })
  }

  blocks
}
