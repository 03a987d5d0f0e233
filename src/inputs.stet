// Reads the files that the options name, and makes sure that --out would replace none of them.
import io
import ./options { Options }
import ./overwrite { Overwrite }

// `name` is the path as the user gave it, for messages.
pub data Input { name: Text, text: Text }

pub data Inputs { samples: Input, blocks: Input? }

pub fn Inputs.read(options: Options) -> Inputs {
  claim if succeeds { (result.blocks is none) == (options.blocks is none) }

  output = options.out?.path()
  samples = Input {
    name: options.samples.text(),
    text: read_text(options.samples.path(), output, :samples),
  }

  var blocks: Input? = none
  if options.blocks is some(file) {
    blocks = Input { name: file.text(), text: read_text(file.path(), output, :blocks) }
  }

  if output is some(path) { overwrite.check_not_other_input(path) }
  Inputs { samples, blocks }
}

fn read_text(input: Path, output: Path?, refusal: Overwrite) -> Text {
  path = output else return io.read_text(input)
  overwrite.check_not_same_file(path, input, refusal)
  text = io.read_text(input)
  overwrite.check_not_same_text(path, text, refusal)
  text
}
