// Sums up a plan in a few lines.
import ./geometry { format_length }
import ./numbers { format_amount }
import ./plan { Plan }

pub fn describe(plan: Plan) -> List<Text> {
  var estimated = 0, short = 0, negative = 0, outside = 0, sparse = 0, largest_shortfall = 0.0
  for cell in plan.cells {
    match cell {
      :estimated(prediction) => {
        shortfall = plan.shortfall(prediction)
        estimated += 1
        if shortfall > 0.0 { short += 1 }
        if prediction.estimate < 0.0 { negative += 1 }
        largest_shortfall = max(largest_shortfall, shortfall)
      }
      :unsupported(:outside_sampled_area) => outside += 1
      :unsupported(:too_few_neighbors) => sparse += 1
    }
  }

  grid = plan.grid
  var lines: List<Text> = [
    "Sampled locations: {plan.samples.size}",
    "Cells: {grid.columns} by {grid.rows}, each {format_length(grid.cell_size)} wide",
    "Estimated: {estimated}",
    "Unsupported: {outside} outside the sampled area, {sparse} with too few samples nearby",
  ]

  if estimated == 0 {
    lines.push(
      "Warning: no cell has an estimate. Check --cell, --bounds, --radius and --min-neighbors."
    )
  } else {
    extent = if short > 0 { ", by up to {format_amount(largest_shortfall, 4)}" } else { "" }
    lines.push("Short of the target of {format_amount(plan.target)}: {short}{extent}")
  }

  if negative > 0 {
    lines.push(
      "Warning: {negative.with_noun("estimate is", "estimates are")} below zero, which overstates the shortfall. A larger --nugget may help."
    )
  }

  lines
}
