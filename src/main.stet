// krige SAMPLES OPTIONS
//
// Reads soil samples, plans the whole map, and only then writes it. No other module touches a file.
import cli
import io
import ./csv_output
import ./grid { Bounds, Grid, TooManyCells }
import ./kriging { NegativeVariance }
import ./model { Model, Refusal }
import ./options { Format, Options }
import ./plan { Plan }
import ./samples { BadFile }
import ./summary
import ./survey { Disagreement, Survey }
import ./svg_output
import ./text_output
import ./variogram { Variogram }

const exit_refused: u8 = 1
const exit_bad_input: u8 = 2
const exit_output_lost: u8 = 3

data OutputIsInput {}

fn make_plan(options: Options, text: Str) -> Plan {
  survey = Survey(samples.parse(text, options.nutrient))
  bounds = options.bounds else Bounds.around(survey.samples.map(sample => sample.at))
  cells = Grid.covering(bounds, options.cell)
  Plan(Model(survey, Variogram(options.parameters())), options.search(), cells, options.target)
}

fn read_samples(input: Path, output: Path?) -> Text {
  if output is some(path) and io.is_same_file(input, path) { fail OutputIsInput {} }
  io.read_text(input)
}

fn write<E>(planned: Plan, format: Format, add: fn([u8]) fails E) {
  match format {
    :csv => csv_output.write(planned, add)
    :text => text_output.write(planned, add)
    :svg => add(svg_output.draw(planned))
  }
}

fn stop(exit_code: u8, message: Str) -> u8 {
  io.print_error("krige: {message}")
  exit_code
}

fn main() -> u8 {
  // Nothing is written unless the samples and the model were accepted, for every cell.
  claim before io.save_or_print(_, _) { make_plan returned _ }
  claim never uses files except [files.read, io.save_or_print]

  options = cli.read<Options>("krige") catch error { return cli.report(error) }
  text = read_samples(options.samples.path(), options.out?.path()) catch failure {
    return match failure {
      io.Error(error) => stop(exit_bad_input, error.unquoted())
      OutputIsInput(_) => stop(exit_bad_input, "--out would overwrite the samples")
    }
  }

  planned = make_plan(options, text) catch failure {
    return match failure {
      BadFile(problem) => stop(exit_bad_input, "{options.samples.text()}: {problem.message()}")
      TooManyCells(problem) => stop(exit_bad_input, problem.message())
      Disagreement(problem) => stop(exit_refused, problem.message())
      Refusal(problem) => stop(exit_refused, problem.message())
      NegativeVariance(problem) => stop(exit_refused, problem.message())
    }
  }

  io.save_or_print(options.out?.path(), add => write(planned, options.format, add)) catch error {
    return stop(exit_output_lost, "the map wasn't written: {error.unquoted()}")
  }

  io.print_error(summary.describe(planned).join("\n"))
  0
}
