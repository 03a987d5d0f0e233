// Writes a plan as CSV, with a row for each cell. No field ever needs quotes.
import ./geometry { format_length }
import ./numbers { format_amount }
import ./plan { Plan }

pub fn write<E>(plan: Plan, add: fn([u8]) fails E) {
  add("x,y,status,estimate,variance,shortfall\n")
  for index, cell in plan.cells {
    center = plan.grid.center(index)
    add("{format_length(center.x)},{format_length(center.y)},")
    match cell {
      :estimated(prediction) => {
        amounts = [prediction.estimate, prediction.variance, plan.shortfall(prediction)]
        add("estimated,{amounts.map(amount => format_amount(amount)).join(",")}\n")
      }
      :unsupported(reason) => add("unsupported:{reason.name},,,\n")
    }
  }
}
