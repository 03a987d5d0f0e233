import math { pi }
import ./blocks
import ./fixtures { isotropic, lattice, plan_of, up_to }
import ./neighbors { Search }
import ./samples { Sample, parse }
import ./survey { Survey }
import ./variogram { Parameters }

fn picture(first_name: Str, east: Int) -> Text {
  survey = Survey(parse("name,x,y,value\n{first_name},0,0,10\nB,30,0,30\nC,0,10,20\n", "value"))
  parameters = Parameters { ..isotropic(:spherical), nugget: 10.0 }
  draw(plan_of(survey, parameters, region: up_to(east, 10)))
}

test "each cell is drawn in its place, in its shade" {
  // From the north, the shortfalls are 5 and three cells outside, and then 15, 5, 5 and 0.
  for (fill, outline) in [
    ("#fec44f", "M0 0H1v1H0zM1 1H3v1H1z"),
    ("#ffffff", "M1 0H4v1H1z"),
    ("#993404", "M0 1H1v1H0z"),
    ("#cfe8ef", "M3 1H4v1H3z"),
  ] {
    expect picture("A", 30).contains("<path fill=\"{fill}\" d=\"{outline}\"")
  }
}

test "a sample's dot is on its cell, unless it's off the map" {
  expect picture("A", 30)
    .contains(`cx="455.0" cy="195.0" r="3" fill="black" stroke="white"><title>B: 30`)
  expect not picture("A", 10).contains("B: 30")
}

test "a sample's name can't add markup" {
  svg = picture("<script>&\u{1}", 30)
  expect svg.contains("&lt;script&gt;&amp;") and not svg.contains("\u{1}")
}

// The block is a U, on a grid of 4 by 4 cells that are each 130 pixels wide.
fn picture_of_block(name: Str) -> Text {
  rows = "0,0 30,0 30,30 20,30 20,10 10,10 10,30 0,30".words().map(corner => "{name},{corner}")
  draw(plan_of(lattice(2, 30), region: :blocks(blocks.parse("name,x,y\n{rows.join("\n")}"))))
}

test "each panel has the outline, and its name on the block and not in its bay" {
  svg = picture_of_block("Syrah")
  expect svg.count(
    `<polygon points="65.0,455.0 455.0,455.0 455.0,65.0 325.0,65.0 325.0,325.0 195.0,325.0 195.0,65.0 65.0,65.0"`
  ) == 3
  expect svg.lines().count(
    line => line.starts_with(`<text x="325.0" y="325.0"`) and line.ends_with(">Syrah</text>")
  ) == 3
}

test "a block's name can't add markup" {
  svg = picture_of_block("<script>&\u{1}\u{ffff}")
  expect svg.contains("&lt;script&gt;&amp;") and not svg.contains(each("\u{1}", "\u{ffff}"))
}

const north_block: [u8] = embed "../examples/north-block.csv"

fn attribute(element: Str, name: Str) -> F64? {
  rest = try element.cut_text(" {name}=\"").1
  rest.cut('"').0.to_float()
}

test "the dots on two parcels 3 km apart just fit a twentieth of the estimated ground" {
  west = parse(north_block.utf8() else panic("it's text"), "potassium")
  east = west.map(sample => Sample { ..sample, at: Point { ..sample.at, x: sample.at.x + 3000 } })
  parameters = Parameters {
    shape: :spherical,
    sill: 500.0,
    nugget: 20.0,
    range: 110,
    minor_range: 60,
    azimuth: 60.0,
  }

  search = Search { radius: 60, fewest: 3, most: 16 }
  plan = plan_of(Survey(west + east), parameters, search, target: 150.0, cell_size: 2)
  ground =
    F64(plan.cells.count(cell => cell is :estimated(_))) * (520.0 / F64(plan.grid.columns)).powi(2)

  svg = draw(plan)
  dots = svg.lines().filter(line => line.contains("<title>"))
  expect dots.size == 3 * (west + east).size
  for dot in dots {
    radius = attribute(dot, "r") else panic("a circle has one")
    border = attribute(dot, "stroke-width") else 1.0
    covered = F64((west + east).size) * pi * (radius + border / 2.0).powi(2)
    expect 0.9999 * ground / 20.0 < covered <= ground / 20.0
  }

  expect svg.count(`r="3"/><text x="26"`) == 3
}
