// Sums up a plan in a few lines.
import ./geometry { format_length }
import ./numbers { format_amount }
import ./order { Order }
import ./plan { Cell, Plan }
import ./readings { Readings }
import ./region { Region }

// How many of a plan's cells are of each kind. `sparse` ones have too few samples nearby.
data Counts {
  estimated: Int = 0,
  short: Int = 0,
  wild: Int = 0,
  negative: Int = 0,
  outside: Int = 0,
  sparse: Int = 0,
  largest_shortfall: F64 = 0.0,
}

fn Counts.new(plan: Plan) -> Counts {
  claim result.wild == wild_among(plan.cells, Readings(plan.samples))

  readings = Readings(plan.samples)
  var counts = Counts {}
  for cell in plan.cells {
    match cell {
      :estimated(prediction) => {
        shortfall = plan.shortfall(prediction)
        counts.estimated += 1
        if shortfall > 0.0 { counts.short += 1 }
        if readings.is_wild(prediction.estimate) { counts.wild += 1 }
        if prediction.estimate < 0.0 { counts.negative += 1 }
        counts.largest_shortfall = max(counts.largest_shortfall, shortfall)
      }
      :unsupported(:outside_sampled_area) => counts.outside += 1
      :unsupported(:too_few_neighbors) => counts.sparse += 1
      :outside_blocks => {}
    }
  }

  counts
}

spec fn wild_among(cells: [Cell], readings: Readings) -> Int {
  cells.count(cell => cell is :estimated(prediction) and readings.is_wild(prediction.estimate))
}

pub fn describe(plan: Plan, region: Region, order: Order?) -> List<Text> {
  // Wild estimates always bring the warning, right after the overview.
  spec wild = wild_among(plan.cells, Readings(plan.samples))
  claim if wild > 0 {
    result.get(overview(plan, region, Counts(plan)).size) == wild_warning(plan, wild)
  }

  // No other plan brings it.
  claim if wild == 0 { wild_warning never called }

  // The product comes last, after any warnings.
  claim if order is some(ordered) { result.last() == product_line(ordered) }

  counts = Counts(plan)
  var lines = overview(plan, region, counts)
  if counts.wild > 0 { lines.push(wild_warning(plan, counts.wild)) }
  if counts.negative > 0 { lines.push(negative_warning(counts.negative)) }
  if order is some(ordered) { lines.push(product_line(ordered)) }
  lines
}

// The lines that every summary starts with.
fn overview(plan: Plan, region: Region, counts: Counts) -> List<Text> {
  grid = plan.grid
  [
    "Sampled locations: {plan.samples.size}",
    "Cells: {grid.columns} by {grid.rows}, each {format_length(grid.cell_size)} wide",
    "Estimated: {counts.estimated}",
    "Unsupported: {counts.outside} outside the sampled area, {counts.sparse} with too few samples nearby",
    if counts.estimated > 0 { target_line(plan, counts) } else { empty_warning(region) },
  ]
}

fn target_line(plan: Plan, counts: Counts) -> Text {
  line = "Short of the target of {format_amount(plan.target)}: {counts.short}"
  if counts.short == 0 { return line }
  "{line}, by up to {format_amount(counts.largest_shortfall, 4)}"
}

fn empty_warning(region: Region) -> Text {
  "Warning: no cell has an estimate. Check --cell, {region.option()}, --radius and --min-neighbors."
}

fn wild_warning(plan: Plan, count: Int) -> Text {
  readings = Readings(plan.samples)
  subject = count.with_noun("estimate is", "estimates are")
  span = "from {format_amount(readings.lowest)} to {format_amount(readings.highest)}"
  "Warning: {subject} far outside the readings, which run {span}. A larger --nugget or another --shape may help."
}

fn negative_warning(count: Int) -> Text {
  subject = count.with_noun("estimate is", "estimates are")
  "Warning: {subject} below zero, which overstates the shortfall. A larger --nugget may help."
}

fn product_line(order: Order) -> Text {
  left_out = format_amount(order.hectares(order.tallies.sum(tally => tally.unsupported)))
  "Product: {order.total_kilograms()} kg, leaving out {left_out} ha that's unsupported"
}
