// Reads the vineyard's blocks from a CSV file, which has a row for each corner.
import ./outline { Flaw, Outline }
import ./places { BadFile, Place }

pub data Block { name: Text, outline: Outline }

pub type BadBlocks =
  | bad_file(BadFile)
  | bad_outline(line: Int, name: Text, flaw: Flaw)
  | name_returns(line: Int, name: Text)
  | two_spellings(line: Int, name: Text, earlier: Text)

pub fn BadBlocks.message(self) -> Text {
  match self {
    :bad_file(problem) => problem.message("block")
    :bad_outline(line, name, flaw) => "line {line}: the outline of block \"{name}\" {flaw.message}"
    :name_returns(line, name) => "line {line}: block \"{name}\" returns after another block's rows. Keep its corners together, or give each outline its own name."
    :two_spellings(line, name, earlier) => "line {line}: block \"{name}\" differs only in case from \"{earlier}\" above it. Spell them alike, or give each outline its own name."
  }
}

pub fn parse(text: Str) -> List<Block> {
  // Every row's name has been checked against all the others.
  claim if succeeds {
    last places.parse<Place> returned rows
      and last check_spellings(checked) returned _
      and identical(checked, rows)
  }

  corners = places.parse(text, [], row => row.place) catch problem {
    fail BadBlocks.bad_file(problem)
  }

  // This comes first, since a slip in a name can also spoil an outline.
  check_spellings(corners)

  var blocks = List<Block>(), spellings = Set<Text>()
  for rows in corners.chunks_by(corner => corner.spelling) {
    (line, name) = (rows[0].line, rows[0].name())
    if spellings.has(rows[0].spelling) { fail BadBlocks.name_returns(line, name) }
    spellings.add(rows[0].spelling)

    shape = Outline(rows.map(row => row.at)) catch flaw {
      fail BadBlocks.bad_outline(line, name, flaw)
    }

    blocks.push(Block { name, outline: shape })
  }

  blocks
}

fn check_spellings(corners: [Place]) {
  claim fails == any a in corners {
    any b in corners {
      a.spelling != b.spelling and a.spelling.lower_ascii() == b.spelling.lower_ascii()
    }
  }

  var firsts = Map<Text, Place>()
  for index, corner in corners {
    invariant every seen in corners[..index] {
      firsts.get(seen.spelling.lower_ascii()) is some(first) and first.spelling == seen.spelling
    }

    invariant every key, first in firsts {
      key == first.spelling.lower_ascii()
        and any seen in corners[..index] { seen.spelling == first.spelling }
    }

    earlier = firsts.get_or_insert(corner.spelling.lower_ascii(), corner)
    if earlier.spelling != corner.spelling {
      fail BadBlocks.two_spellings(corner.line, corner.name(), earlier.name())
    }
  }
}
