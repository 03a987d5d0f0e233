import random
import ./fixtures { point }
import ./geometry { Length, Point }
import ./grid { Bounds }
import ./outline { Outline }

fn block(name: Str, corners: [(Int, Int)]) -> Block {
  Block { name, outline: Outline(corners.map(((x, y)) => point(x, y))) }
}

fn square(name: Str, low: Int, high: Int) -> Block {
  block(name, [(low, low), (high, low), (high, high), (low, high)])
}

// Draws each cell, 10 wide, as its block's name or a dot.
fn sketch(blocks: [Block]) -> Text {
  grid = Grid.covering(Bounds.around(blocks.flat_map(drawn => drawn.outline.corners)), 10)
  layout = Layout(grid, blocks)
  var text = ""
  for index in 0..grid.cell_count() {
    if index > 0 and index % grid.columns == 0 { text.add("/") }
    text.add(if layout.owner(index) is some(number) { blocks[number].name } else { "." })
  }

  text
}

test "a square holds the centers on its western and southern sides" {
  expect sketch([square("A", 0, 20)]) == ".../AA./AA."
  expect sketch([square("A", -100, 0)]).count("A") == 100
}

test "a center on a slanting side goes to the block that's east of it" {
  upper = block("U", [(0, 0), (30, 30), (0, 30)])
  lower = block("L", [(0, 0), (30, 0), (30, 30)])
  expect sketch(each([upper, lower], [lower, upper])) == "..../UUL./ULL./LLL."
  expect sketch([block("A", [(0, 0), (30, 0), (0, 30)])]) == "..../A.../AA../AAA."
}

test "a bay isn't part of its block" {
  corners = [(0, 0), (30, 0), (30, 20), (20, 20), (20, 10), (10, 10), (10, 20), (0, 20)]
  expect sketch([block("U", corners)]) == "..../U.U./UUU."
}

test "where blocks overlap, the first gets the cell" {
  expect sketch([square("A", 5, 15), square("B", 0, 30)]) == "..../BBB./BAB./BBB."
}

test "a block that gets no cell is refused, whether it's covered or between centers" {
  expect sketch([square("A", 0, 30), square("B", 5, 15)]) fails EmptyBlock { name: "B" }
  expect sketch([square("A", 1, 9), square("B", 0, 30)]) fails EmptyBlock { name: "A" }
}

// Really moves the center by its two hairs, and adds up the angles around it.
fn winds_around(corners: [Point], center: Point, unit: Int) -> Bool {
  offsets = corners.map(
    corner => (
      F64(corner.x.units - center.x.units) / F64(unit) - 1e-3,
      F64(corner.y.units - center.y.units) / F64(unit) - 1e-6,
    )
  )
  var angle = 0.0
  for i, (x, y) in offsets {
    (u, v) = offsets[(i + 1) % offsets.size]
    angle += (x * v - y * u).atan2(x * u + y * v)
  }

  angle.abs() > 3.0
}

test "a cell goes to the first outline that winds around it, at any scale" (seed: u32) {
  var rng = random.new(seed), blocks = List<Block>()
  unit = each(1, 100_000, 166_666_666_666_666)
  count = rng.between(1, 3)
  while blocks.size < count {
    corners = List.filled_by(rng.between(3, 7), _ => Point {
      x: Length.units(unit * rng.between(-6, 6)),
      y: Length.units(unit * rng.between(-6, 6)),
    })

    shape = Outline(corners) catch _ { continue }
    blocks.push(Block { name: "{blocks.size}", outline: shape })
  }

  bounds = Bounds.around(blocks.flat_map(drawn => drawn.outline.corners))
  grid = Grid.covering(bounds, Length.units(unit * rng.between(1, 3)))
  expected = List.filled_by(grid.cell_count(), index => {
    blocks.find_where(drawn => winds_around(drawn.outline.corners, grid.center(index), unit))
  })

  empty = List.filled_by(count, number => expected.has(number)).find(false)
  layout = Layout(grid, blocks) catch problem {
    expect problem.name.to_int() == empty
    return
  }

  expect empty is none
  for index, owner in expected { expect layout.owner(index) == owner }
}
