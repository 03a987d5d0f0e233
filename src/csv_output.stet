// Writes a plan as CSV, with a row for each cell, or an order, with one for each block.
import ./dosing { Dosing }
import ./geometry { Point, format_length }
import ./numbers { format_amount }
import ./order { Order }
import ./plan { Cell, Plan }

pub fn write<E>(plan: Plan, dosing: Dosing?, add: fn([u8]) fails E) {
  // Each cell gets one row, in order, and is given with its own center and block.
  claim before write_row(_, _, center, cell, block, _) {
    write_row.calls.size < plan.cells.size
      and center == plan.grid.center(write_row.calls.size)
      and identical(cell, plan.cells[write_row.calls.size])
      and block == block_name(plan, write_row.calls.size)
  }

  claim if succeeds { write_row.calls.size == plan.cells.size }

  add("x,y,status,estimate,variance,shortfall")
  if plan.layout is not none { add(",block") }
  if dosing is not none { add(",rate") }
  add("\n")
  for index, cell in plan.cells {
    write_row(plan, dosing, plan.grid.center(index), cell, block_name(plan, index), add)
  }
}

// It's empty for a cell outside the blocks, and none if there's no such column.
fn block_name(plan: Plan, index: Int) -> Str? {
  layout = try plan.layout
  number = layout.owner(index) else return ""
  layout.blocks[number].name
}

fn write_row<E>(
  plan: Plan,
  dosing: Dosing?,
  center: Point,
  cell: Cell,
  block: Str?,
  add: fn([u8]) fails E,
) {
  var extras = ""
  if block is some(name) { extras.add(",{quote(name)}") }
  if dosing is some(rule) {
    extras.add(if rule.for_cell(plan, cell) is some(given) { ",{given.rate}" } else { "," })
  }

  add("{format_length(center.x)},{format_length(center.y)},")
  match cell {
    :estimated(prediction) => {
      amounts = [prediction.estimate, prediction.variance, plan.shortfall(prediction)]
      add("estimated,{amounts.map(amount => format_amount(amount)).join(",")}{extras}\n")
    }
    :unsupported(reason) => add("unsupported:{reason.name},,,{extras}\n")
    :outside_blocks => add("outside_blocks,,,{extras}\n")
  }
}

pub fn write_order<E>(order: Order, add: fn([u8]) fails E) {
  add("block,hectares,unsupported_ha,short_ha,capped_ha,kilograms\n")
  for number, tally in order.tallies {
    counts = [tally.cells, tally.unsupported, tally.short, tally.capped]
    areas = counts.map(cells => format_amount(order.hectares(cells)))
    add("{quote(order.names[number])},{areas.join(",")},{order.kilograms(tally)}\n")
  }
}

// Only a block's name can need quotes, and it has no line breaks.
fn quote(name: Str) -> Text {
  if name.has(',') or name.has('"') { `"` + name.replace(`"`, `""`) + `"` } else { name }
}
