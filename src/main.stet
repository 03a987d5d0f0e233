// krige SAMPLES OPTIONS
//
// Reads soil samples and any blocks, plans the whole map, and only then writes it. No other module
// writes to a file.
import cli
import io
import ./blocks
import ./csv_output
import ./grid { Grid, TooManyCells }
import ./inputs { Inputs }
import ./kriging { NegativeVariance }
import ./layout { EmptyBlock }
import ./model { Model, Refusal }
import ./options { Format, Options }
import ./order { Order }
import ./overwrite { Overwrite }
import ./plan { Plan }
import ./region { Region }
import ./samples { Sample }
import ./summary
import ./survey { Disagreement, Survey }
import ./svg_output
import ./text_output
import ./variogram { Variogram }

const exit_refused: u8 = 1
const exit_bad_input: u8 = 2
const exit_output_lost: u8 = 3

fn make_plan(options: Options, given: [Sample], region: Region) -> Plan {
  // The plan is the one for these samples and the user's options, and both checks passed.
  claim before Plan.new(model, search, _, _, _) {
    last Survey.new(checked) returned survey
      and identical(checked, given)
      and identical(model.survey, survey)
      and identical(model.variogram.parameters, options.parameters())
      and search == options.search()
  }

  claim if succeeds { last Plan.new returned made and identical(result, made) }

  claim if succeeds {
    identical(result.target, options.target)
      and result.grid.cell_size == options.cell
      and result.grid.fits(region.bounds(result.samples))
  }

  claim if succeeds {
    if region is :blocks(outlined) {
      result.layout is some(laid) and identical(laid.blocks, outlined)
    } else {
      result.layout is none
    }
  }

  survey = Survey(given)
  cells = Grid.covering(region.bounds(survey.samples), options.cell)
  owners = region.layout(cells)
  Plan(
    Model(survey, Variogram(options.parameters())),
    options.search(),
    cells,
    options.target,
    owners,
  )
}

fn make_order(options: Options, planned: Plan) -> Order? {
  Order(planned, try planned.layout, try options.dosing())
}

// That `never` is proved, by main's claim that there's an order whenever the format needs one.
fn write<E>(planned: Plan, ordered: Order?, format: Format, add: fn([u8]) fails E) {
  match format {
    :csv => csv_output.write(planned, ordered?.dosing, add)
    :text => text_output.write(planned, add)
    :svg => add(svg_output.draw(planned))
    :order => csv_output.write_order(ordered else never, add)
  }
}

fn stop(exit_code: u8, message: Str) -> u8 {
  io.print_error("krige: {message}")
  exit_code
}

fn main() -> u8 {
  // Nothing is written unless the samples and the model were accepted, for every cell.
  claim before io.save_or_print(_, _) { make_plan returned _ }
  claim before write(written, _, _, _) { last make_plan returned made and identical(made, written) }

  // The ground that's planned is what the options ask for.
  claim before make_plan(options, _, region) {
    match region {
      :around_samples => options.bounds is none and options.blocks is none
      :rectangle(bounds) => options.bounds == bounds
      :blocks(_) => options.bounds is none and options.blocks is not none
    }
  }

  // There's an order just when there's a dose, and so whenever the format needs one.
  claim before write(_, given, format, _) {
    last make_plan(asked, _, _) returned _
      and (given is none) == (asked.dose is none)
      and if format == :order { given is not none }
  }

  // Any order that's written is the one for that plan.
  claim before write(written, given, _, _) {
    if given is some(sent) {
      last Order.new(from, _, _) returned made
        and identical(from, written)
        and identical(made, sent)
    }
  }

  // A file is only saved to once it has been found not to be one that was read.
  claim before io.save_or_print(out, _) {
    if out is some(path) {
      io.read_text returned _
        and every io.read_text(input, _) returned _ { io.is_same_file(input, path) returned false }
    }
  }

  // And not to look like samples or blocks, however those came in.
  claim before io.save_or_print(out, _) {
    if out is some(path) { overwrite.looks_like_input(path) returned false }
  }

  claim never uses files except [files.read, io.save_or_print]

  options = cli.read<Options>("krige", reject_repeats: true) catch error {
    return cli.report(error)
  }

  inputs = Inputs.read(options) catch failure {
    return match failure {
      io.Error(error) => stop(exit_bad_input, error.unquoted())
      Overwrite(problem) => stop(exit_bad_input, problem.message)
    }
  }

  given = samples.parse(inputs.samples.text, options.nutrient) catch problem {
    return stop(exit_bad_input, "{inputs.samples.name}: {problem.message()}")
  }

  region: Region = if inputs.blocks is some(file) {
    outlined = blocks.parse(file.text) catch problem {
      return stop(exit_bad_input, "{file.name}: {problem.message()}")
    }

    :blocks(outlined)
  } else if options.bounds is some(bounds) {
    :rectangle(bounds)
  } else {
    :around_samples
  }

  planned = make_plan(options, given, region) catch failure {
    return match failure {
      EmptyBlock(problem) => stop(exit_bad_input, problem.message())
      TooManyCells(problem) => stop(exit_bad_input, problem.message(region.option()))
      Disagreement(problem) => stop(exit_refused, problem.message())
      Refusal(problem) => stop(exit_refused, problem.message())
      NegativeVariance(problem) => stop(exit_refused, problem.message())
    }
  }

  ordered = make_order(options, planned)
  io.save_or_print(
    options.out?.path(),
    add => write(planned, ordered, options.format, add),
  ) catch error {
    return stop(exit_output_lost, "the map wasn't written: {error.unquoted()}")
  }

  io.print_error(summary.describe(planned, region, ordered).join("\n"))
  0
}
