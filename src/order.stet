// Adds up the cells' rates into an order for each block.
import ./dosing { Dosing }
import ./geometry { Distance }
import ./layout { Layout }
import ./plan { Cell, Plan }

// Lengths are counted in millionths of a metre, and a hectare is 100 metres square.
const square_units_per_hectare = 10_000_000_000_000_000

// Counts a block's cells, and those of each kind. `rates` is the sum of their rates.
pub data Tally {
  cells: Int = 0,
  unsupported: Int = 0,
  short: Int = 0,
  capped: Int = 0,
  rates: Int = 0,
}

// The names and tallies are the blocks', in the file's order.
pub type Order {
  pub readonly dosing: Dosing,
  pub readonly names: List<Text>,
  pub readonly tallies: List<Tally>,
  pub readonly cell_size: Distance,
}

pub fn Order.new(plan: Plan, layout: Layout, dosing: Dosing) -> Order {
  proved require plan.layout is some(laid) and identical(laid, layout)
  claim identical(result.dosing, dosing) and result.cell_size == plan.grid.cell_size

  // Each block is ordered for by its own cells' rates.
  claim every number, tally in result.tallies {
    tally.rates
      == range_list(0, plan.cells.size).sum(index => if is_in_block(layout, index, number) {
        rate_at(plan, dosing, index)
      } else {
        0
      })
  }

  // Between them, the blocks count no cell's rate twice, and leave none out.
  claim result.tallies.sum(tally => tally.rates)
    == range_list(0, plan.cells.size).sum(index => rate_at(plan, dosing, index))

  var tallies = List.filled(layout.blocks.size, Tally {})
  for index, cell in plan.cells {
    // The claims above hold of the cells so far.
    invariant every number, tally in tallies {
      tally.rates == range_list(0, index).sum(done => if is_in_block(layout, done, number) {
        rate_at(plan, dosing, done)
      } else {
        0
      })
    }

    invariant tallies.sum(tally => tally.rates)
      == range_list(0, index).sum(done => rate_at(plan, dosing, done))

    if layout.owner(index) is some(number) { tallies[number].add(plan, dosing, cell) }
  }

  Order {
    dosing,
    names: layout.blocks.map(block => block.name),
    tallies,
    cell_size: plan.grid.cell_size,
  }
}

spec fn is_in_block(layout: Layout, index: Int, number: Int) -> Bool {
  0 <= index < layout.grid.cell_count() and layout.owner(index) is some(owner) and owner == number
}

spec fn rate_at(plan: Plan, dosing: Dosing, index: Int) -> Int {
  if plan.cells.get(index) is some(cell) and dosing.for_cell(plan, cell) is some(given) {
    given.rate
  } else {
    0
  }
}

fn Tally.add(edit self, plan: Plan, dosing: Dosing, cell: Cell) {
  @cells += 1
  if dosing.for_cell(plan, cell) is some(given) {
    @rates += given.rate
    if given.rate > 0 { @short += 1 }
    if given.is_capped { @capped += 1 }
  } else {
    @unsupported += 1
  }
}

pub fn Order.hectares(self, cells: Int) -> F64 {
  F64(@cell_area() * cells) / F64(square_units_per_hectare)
}

// The largest block at the highest rate is more than an Int holds.
pub fn Order.kilograms(self, tally: Tally) -> i128 {
  // It's enough to spread at those rates, with less than a kilogram left over.
  claim 0
    <= result * square_units_per_hectare - @cell_size.units * @cell_size.units * tally.rates
    < square_units_per_hectare

  (@cell_area() * tally.rates + square_units_per_hectare - 1).floor_div(square_units_per_hectare)
}

pub fn Order.total_kilograms(self) -> i128 {
  claim result == @tallies.sum(tally => @kilograms(tally))

  var total = i128(0)
  for tally in @tallies { total += @kilograms(tally) }
  total
}

fn Order.cell_area(self) -> i128 { i128(@cell_size.units) * @cell_size.units }
