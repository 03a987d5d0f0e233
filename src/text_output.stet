// Draws a plan for a terminal. A cell is two characters wide, which makes it about square.
import ./layers { Layer, Quantity, Shade }
import ./plan { Plan }

pub fn write<E>(plan: Plan, add: fn([u8]) fails E) {
  grid = plan.grid
  add("North is up. The top left cell is centered on {grid.northwest}.\n")
  for quantity in Quantity.all {
    layer = Layer(plan, quantity)
    add("\n{quantity.title}\n")
    for index, cell in plan.cells {
      add(symbol(layer.shade(plan, cell)))
      add(if (index + 1) % grid.columns == 0 { "\n" } else { " " })
    }

    add("\n")
    for (shade, meaning) in layer.legend(plan) { add("  {symbol(shade)}  {meaning}\n") }
  }
}

fn symbol(shade: Shade) -> Text {
  match shade {
    :band(band) => "{band + 1}"
    :enough => "-"
    :unsupported(:too_few_neighbors) => "?"
    :unsupported(:outside_sampled_area) => "."
    :outside_blocks => "~"
  }
}
