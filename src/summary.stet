// Sums up a plan in a few lines.
import ./geometry { format_length }
import ./numbers { format_amount }
import ./order { Order }
import ./plan { Plan }
import ./readings { Readings }
import ./region { Region }

pub fn describe(plan: Plan, region: Region, order: Order?) -> List<Text> {
  // Wild estimates always bring the warning, right after the line on the target.
  claim if count_wild(plan) > 0 { result.get(5) == wild_warning(plan, count_wild(plan)) }

  // No other plan brings it.
  claim if count_wild(plan) == 0 { wild_warning never called }

  // The product comes last, after any warnings.
  claim if order is some(ordered) { result.last() == product_line(ordered) }

  var estimated = 0, short = 0, negative = 0, outside = 0, sparse = 0, largest_shortfall = 0.0
  for cell in plan.cells {
    match cell {
      :estimated(prediction) => {
        shortfall = plan.shortfall(prediction)
        estimated += 1
        if shortfall > 0.0 { short += 1 }
        if prediction.estimate < 0.0 { negative += 1 }
        largest_shortfall = max(largest_shortfall, shortfall)
      }
      :unsupported(:outside_sampled_area) => outside += 1
      :unsupported(:too_few_neighbors) => sparse += 1
      :outside_blocks => {}
    }
  }

  grid = plan.grid
  var lines: List<Text> = [
    "Sampled locations: {plan.samples.size}",
    "Cells: {grid.columns} by {grid.rows}, each {format_length(grid.cell_size)} wide",
    "Estimated: {estimated}",
    "Unsupported: {outside} outside the sampled area, {sparse} with too few samples nearby",
  ]

  if estimated == 0 {
    lines.push(
      "Warning: no cell has an estimate. Check --cell, {region.option()}, --radius and --min-neighbors."
    )
  } else {
    extent = if short > 0 { ", by up to {format_amount(largest_shortfall, 4)}" } else { "" }
    lines.push("Short of the target of {format_amount(plan.target)}: {short}{extent}")
  }

  wild = count_wild(plan)
  if wild > 0 { lines.push(wild_warning(plan, wild)) }

  if negative > 0 {
    lines.push(
      "Warning: {negative.with_noun("estimate is", "estimates are")} below zero, which overstates the shortfall. A larger --nugget may help."
    )
  }

  if order is some(ordered) { lines.push(product_line(ordered)) }
  lines
}

fn product_line(order: Order) -> Text {
  left_out = format_amount(order.hectares(order.tallies.sum(tally => tally.unsupported)))
  "Product: {order.total_kilograms()} kg, leaving out {left_out} ha that's unsupported"
}

fn count_wild(plan: Plan) -> Int {
  readings = Readings(plan.samples)
  plan.cells.count(cell => cell is :estimated(prediction) and readings.is_wild(prediction.estimate))
}

fn wild_warning(plan: Plan, count: Int) -> Text {
  readings = Readings(plan.samples)
  subject = count.with_noun("estimate is", "estimates are")
  span = "from {format_amount(readings.lowest)} to {format_amount(readings.highest)}"
  "Warning: {subject} far outside the readings, which run {span}. A larger --nugget or another --shape may help."
}
