// Reads the vineyard's blocks from a CSV file, which has a row for each corner.
import printf
import ./outline { Flaw, Outline }
import ./samples { BadFile, Place, parse_places }

// The name is as it's shown, with no control characters.
pub data Block { name: Text, outline: Outline }

pub type BadBlocks =
  | bad_file(BadFile)
  | bad_outline(line: Int, name: Text, flaw: Flaw)
  | name_returns(line: Int, name: Text)
  | two_spellings(line: Int, name: Text, earlier: Text)

pub fn BadBlocks.message(self) -> Text {
  match self {
    :bad_file(problem) => problem.message("block")
    :bad_outline(line, name, flaw) => "line {line}: the outline of block \"{name}\" {flaw.message}"
    :name_returns(line, name) => "line {line}: block \"{name}\" returns after another block's rows. Keep its corners together, or give each outline its own name."
    :two_spellings(line, name, earlier) => "line {line}: block \"{name}\" differs only in case from \"{earlier}\" above it. Spell them alike, or give each outline its own name."
  }
}

pub fn parse(text: Str) -> List<Block> {
  // Every row's name has been checked against all the others.
  claim if succeeds {
    last parse_places<()> returned places
      and last check_spellings(checked) returned _
      and identical(checked, places)
  }

  corners = parse_places(text, [], _ => ()) catch problem { fail BadBlocks.bad_file(problem) }

  // This comes first, since a slip in a name can also spoil an outline.
  check_spellings(corners)

  var blocks = List<Block>(), names = Set<Text>()
  for rows in corners.chunks_by(corner => corner.name) {
    (line, name) = (rows[0].line, printf.replace_control_chars(rows[0].name))
    if names.has(rows[0].name) { fail BadBlocks.name_returns(line, name) }
    names.add(rows[0].name)

    shape = Outline(rows.map(row => row.at)) catch flaw {
      fail BadBlocks.bad_outline(line, name, flaw)
    }

    blocks.push(Block { name, outline: shape })
  }

  blocks
}

fn check_spellings(corners: [Place<()>]) {
  claim fails == any a in corners {
    any b in corners {
      a.name != b.name and a.name.lower_ascii() == b.name.lower_ascii()
    }
  }

  var spellings = Map<Text, Text>()
  for index, corner in corners {
    invariant every seen in corners[..index] { spellings.get(seen.name.lower_ascii()) == seen.name }
    invariant every key, name in spellings {
      key == name.lower_ascii() and any seen in corners[..index] { seen.name == name }
    }

    earlier = spellings.get_or_insert(corner.name.lower_ascii(), corner.name)
    if earlier != corner.name {
      fail BadBlocks.two_spellings(
        corner.line,
        printf.replace_control_chars(corner.name),
        printf.replace_control_chars(earlier),
      )
    }
  }
}
