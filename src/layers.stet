// Sorts a plan's cells into the few shades that a map can show.
import ./kriging { Prediction }
import ./numbers { format_amount }
import ./plan { Cell, Plan, Reason }

pub table Quantity | title: Str {
  shortfall        | "Shortfall: where to fertilize"
  estimate         | "Estimate"
  deviation        | "Uncertainty: the square root of the variance"
}

const band_count = 5

// A map whose values differ by less than this share has one band, or it would be a map of rounding.
const least_spread = 1e-9

const legend_digits = 4

pub type Band = Int where 0 <= it < band_count
pub type Shade = band(Band) | enough | unsupported(Reason) | outside_blocks

// The bands divide `low` to `high` equally.
pub type Layer { pub readonly quantity: Quantity, low: F64, high: F64 }

pub fn Layer.new(plan: Plan, quantity: Quantity) -> Layer {
  var low = if quantity == :shortfall { 0.0 } else { F64.infinity() }, high = -F64.infinity()
  for cell in plan.cells {
    :estimated(prediction) = cell else continue
    value = quantity.of_cell(plan, prediction)
    (low, high) = (min(low, value), max(high, value))
  }

  if low < high and high - low < least_spread * high.abs() { high = low }
  Layer { quantity, low, high }
}

fn Quantity.of_cell(self, plan: Plan, prediction: Prediction) -> F64 {
  match self {
    :shortfall => plan.shortfall(prediction)
    :estimate => prediction.estimate
    :deviation => prediction.variance.sqrt()
  }
}

pub fn Layer.shade(self, plan: Plan, cell: Cell) -> Shade {
  // A map never colors a cell that has no estimate, or shows one that's short as having enough.
  claim match cell {
    :unsupported(reason) => result == :unsupported(reason)
    :outside_blocks => result == :outside_blocks
    :estimated(prediction) => (result is :band(_) | :enough)
      and (result is :enough)
        == (@quantity == :shortfall and not (prediction.estimate < plan.target))
  }

  match cell {
    :unsupported(reason) => :unsupported(reason)
    :outside_blocks => :outside_blocks
    :estimated(prediction) => {
      value = @quantity.of_cell(plan, prediction)
      if @quantity == :shortfall and value == 0.0 { :enough } else { :band(@band_of(value)) }
    }
  }
}

fn Layer.band_of(self, value: F64) -> Band {
  if @high == @low { return 0 }

  // The highest value belongs to the last band.
  ((value - @low) / (@high - @low) * F64(band_count)).floor().to_int_clamped(0, band_count - 1)
}

// Lists each shade that this layer can have, with its meaning.
pub fn Layer.legend(self, plan: Plan) -> List<(Shade, Text)> {
  legend_shades(plan, @quantity, @bands_used()).map(shade => (shade, @meaning(plan, shade)))
}

// The most entries that a legend for this plan could have, whatever its cells' values are.
pub fn longest_legend(plan: Plan) -> Int {
  var longest = 0
  for quantity in Quantity.all {
    longest = max(longest, legend_shades(plan, quantity, band_count).size)
  }

  longest
}

fn legend_shades(plan: Plan, quantity: Quantity, bands: Int) -> List<Shade> {
  var shades = List<Shade>()
  if quantity == :shortfall { shades.push(:enough) }
  for band in 0..bands { shades.push(:band(band)) }
  shades.push(:unsupported(:too_few_neighbors))
  shades.push(:unsupported(:outside_sampled_area))
  if plan.layout is not none { shades.push(:outside_blocks) }
  shades
}

// There's none if no cell has an estimate, or on a map of shortfalls if none is short.
fn Layer.bands_used(self) -> Int {
  if @low < @high { band_count } else if @low == @high and @quantity != :shortfall { 1 } else { 0 }
}

fn Layer.meaning(self, plan: Plan, shade: Shade) -> Text {
  match shade {
    :enough => "none: at least {format_amount(plan.target)}"
    :band(_) if @low == @high => format_amount(@low, legend_digits)
    :band(band) => "{@edge(band)} to {@edge(band + 1)}"
    :unsupported(:too_few_neighbors) => "unsupported: too few samples nearby"
    :unsupported(:outside_sampled_area) => "unsupported: outside the sampled area"
    :outside_blocks => "outside the blocks"
  }
}

// An edge gets extra digits until its last is worth at most a tenth of a band.
fn Layer.edge(self, index: Int) -> Text {
  width = (@high - @low) / F64(band_count)
  digits = max(@low.abs(), @high.abs()).log10().floor() - width.log10().floor() + 2.0
  format_amount(@low + width * F64(index), digits.to_int_clamped(legend_digits, 17))
}
