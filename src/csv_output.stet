// Writes a plan as CSV, with a row for each cell. No field ever needs quotes.
import ./geometry { Point, format_length }
import ./numbers { format_amount }
import ./plan { Cell, Plan }

pub fn write<E>(plan: Plan, add: fn([u8]) fails E) {
  // Each cell gets one row, in order, and is given with its own center.
  claim before write_row(_, center, cell, _) {
    write_row.calls.size < plan.cells.size
      and center == plan.grid.center(write_row.calls.size)
      and identical(cell, plan.cells[write_row.calls.size])
  }

  claim if succeeds { write_row.calls.size == plan.cells.size }

  add("x,y,status,estimate,variance,shortfall\n")
  for index, cell in plan.cells { write_row(plan, plan.grid.center(index), cell, add) }
}

fn write_row<E>(plan: Plan, center: Point, cell: Cell, add: fn([u8]) fails E) {
  add("{format_length(center.x)},{format_length(center.y)},")
  match cell {
    :estimated(prediction) => {
      amounts = [prediction.estimate, prediction.variance, plan.shortfall(prediction)]
      add("estimated,{amounts.map(amount => format_amount(amount)).join(",")}\n")
    }
    :unsupported(reason) => add("unsupported:{reason.name},,,\n")
  }
}
