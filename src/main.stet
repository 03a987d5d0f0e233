// krige SAMPLES OPTIONS
//
// Reads soil samples, plans the whole map, and only then writes it. No other module touches a file.
import cli
import io
import ./csv_output
import ./first_row
import ./grid { Bounds, Grid, TooManyCells }
import ./kriging { NegativeVariance }
import ./model { Model, Refusal }
import ./options { Format, Options }
import ./plan { Plan }
import ./samples { BadFile, Sample }
import ./summary
import ./survey { Disagreement, Survey }
import ./svg_output
import ./text_output
import ./variogram { Variogram }

const exit_refused: u8 = 1
const exit_bad_input: u8 = 2
const exit_output_lost: u8 = 3

table Overwrite | message: Str {
  input         | "--out would overwrite the samples"
  other_samples | "--out would overwrite the samples in that file, which is headed name, x and y"
}

fn make_plan(options: Options, given: [Sample]) -> Plan {
  // The plan is the one for these samples and the user's options, and both checks passed.
  claim before Plan.new(model, search, _, _) {
    last Survey.new(checked) returned survey
      and identical(checked, given)
      and identical(model.survey, survey)
      and identical(model.variogram.parameters, options.parameters())
      and search == options.search()
  }

  claim if succeeds { last Plan.new returned made and identical(result, made) }

  claim if succeeds {
    identical(result.target, options.target)
      and result.grid.cell_size == options.cell
      and result.grid.fits(
        options.bounds else Bounds.around(result.samples.map(sample => sample.at))
      )
  }

  survey = Survey(given)
  bounds = options.bounds else Bounds.around(survey.samples.map(sample => sample.at))
  cells = Grid.covering(bounds, options.cell)
  Plan(Model(survey, Variogram(options.parameters())), options.search(), cells, options.target)
}

fn read_samples(input: Path, output: Path?) -> Text {
  if output is some(path) and io.is_same_file(input, path) { fail Overwrite.input }
  text = io.read_text(input)

  // A pipe doesn't say which file it came from.
  if output is some(path) and file_holds(path, text) { fail Overwrite.input }
  if output is some(path) and looks_like_samples(path) { fail Overwrite.other_samples }
  text
}

// Looks before it reads, since the path may be a terminal, a pipe or a very large map.
fn file_holds(path: Path, text: Str) -> Bool {
  stat = io.stat(path) else return false
  stat.kind == :file and stat.size == text.size and io.read(path) == text.bytes
}

// Only reads a regular file, and only as far as its headings.
fn looks_like_samples(path: Path) -> Bool {
  if io.stat(path)?.kind != :file { return false }
  var file = io.reader(path)
  samples.are_sample_headings(first_row.find(() => file.read_line()))
}

fn write<E>(planned: Plan, format: Format, add: fn([u8]) fails E) {
  match format {
    :csv => csv_output.write(planned, add)
    :text => text_output.write(planned, add)
    :svg => add(svg_output.draw(planned))
  }
}

fn stop(exit_code: u8, message: Str) -> u8 {
  io.print_error("krige: {message}")
  exit_code
}

fn main() -> u8 {
  // Nothing is written unless the samples and the model were accepted, for every cell.
  claim before io.save_or_print(_, _) { make_plan returned _ }
  claim before write(written, _, _) { last make_plan returned made and identical(made, written) }

  // A file is only saved to once it has been found not to be the one that was read.
  claim before io.save_or_print(out, _) {
    if out is some(path) {
      last io.read_text(input, _) returned _ and io.is_same_file(input, path) returned false
    }
  }

  // And not to look like samples, however those came in.
  claim before io.save_or_print(out, _) {
    if out is some(path) { looks_like_samples(path) returned false }
  }

  claim never uses files except [files.read, io.save_or_print]

  options = cli.read<Options>("krige") catch error { return cli.report(error) }
  text = read_samples(options.samples.path(), options.out?.path()) catch failure {
    return match failure {
      io.Error(error) => stop(exit_bad_input, error.unquoted())
      Overwrite(problem) => stop(exit_bad_input, problem.message)
    }
  }

  planned = make_plan(options, samples.parse(text, options.nutrient)) catch failure {
    return match failure {
      BadFile(problem) => stop(exit_bad_input, "{options.samples.text()}: {problem.message()}")
      TooManyCells(problem) => stop(exit_bad_input, problem.message())
      Disagreement(problem) => stop(exit_refused, problem.message())
      Refusal(problem) => stop(exit_refused, problem.message())
      NegativeVariance(problem) => stop(exit_refused, problem.message())
    }
  }

  io.save_or_print(options.out?.path(), add => write(planned, options.format, add)) catch error {
    return stop(exit_output_lost, "the map wasn't written: {error.unquoted()}")
  }

  io.print_error(summary.describe(planned).join("\n"))
  0
}
