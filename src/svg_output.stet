// Draws a plan as an SVG picture, with one panel for each quantity.
import markup
import math { pi }
import ./geometry { Point, format_length }
import ./grid { Grid }
import ./layers { Layer, Quantity, Shade, longest_legend }
import ./layout { Layout }
import ./numbers { format_amount }
import ./plan { Plan }
import ./samples { Sample }

// These are in pixels.
const margin = 24
const map_side = 520
const heading_height = 44
const legend_width = 300
const legend_row_height = 24
const dot_radius = 3.0

// A panel's dots add up to at most this share of the area of its estimated cells.
const dots_share = 1.0 / 20.0

// Where the grid goes in a panel: its longer side is `map_side`.
data Frame { cell_pixels: F64, width: F64, height: F64 }

fn Frame.new(grid: Grid) -> Frame {
  cell_pixels = F64(map_side) / F64(max(grid.columns, grid.rows))
  Frame {
    cell_pixels,
    width: cell_pixels * F64(grid.columns),
    height: cell_pixels * F64(grid.rows),
  }
}

fn Frame.pixels(self, grid: Grid, point: Point) -> (F64, F64) {
  x = (F64(point.x - grid.northwest.x) / F64(grid.cell_size) + 0.5) * @cell_pixels
  y = (F64(grid.northwest.y - point.y) / F64(grid.cell_size) + 0.5) * @cell_pixels
  (x, y)
}

pub fn draw(plan: Plan) -> Text {
  frame = Frame(plan.grid)
  panel_height = F64(heading_height + margin) + max(frame.height, legend_height(plan)).ceil()
  width = frame.width.ceil() + F64(3 * margin + legend_width)
  height = panel_height * F64(Quantity.all.size) + F64(2 * margin)

  dots = sample_dots(plan, frame)
  blocks: List<Html> = if plan.layout is some(layout) { draw_blocks(layout, frame) } else { [] }
  var panels = List<Html>()
  for index, quantity in Quantity.all {
    panels.push("""
      <g transform="translate({margin} {panel_height * F64(index)})">{panel(plan, quantity, frame, dots, blocks)}</g>
      """)
  }

  cell_size = format_length(plan.grid.cell_size)
  caption = "North is up. Cells are {cell_size} wide, from {plan.grid.northwest}."
  picture: Html = """
    <svg xmlns="http://www.w3.org/2000/svg" width="{width}" height="{height}" viewBox="0 0 {width} {height}" font-family="sans-serif" font-size="13">
    <rect width="{width}" height="{height}" fill="white"/>
    {panels}
    <text x="{margin}" y="{height - F64(margin)}">{caption}</text>
    </svg>

    """
  picture.xml()
}

fn panel(plan: Plan, quantity: Quantity, frame: Frame, dots: [Html], blocks: [Html]) -> Html {
  layer = Layer(plan, quantity)
  """
    <text y="{heading_height - 12}" font-size="16" font-weight="bold">{quantity.title}</text>
    <g transform="translate(0 {heading_height})">
    <g transform="scale({frame.cell_pixels})" shape-rendering="crispEdges">{cells(plan, layer)}</g>
    <rect width="{frame.width}" height="{frame.height}" fill="none" stroke="#888"/>
    {dots}{blocks}
    <g transform="translate({frame.width + F64(margin)} 0)">{legend(plan, layer)}</g>
    </g>
    """
}

// Each shade is one path, with a rectangle for each run of cells in a row, to keep the file small.
fn cells(plan: Plan, layer: Layer) -> List<Html> {
  columns = plan.grid.columns
  var outlines = Map<Shade, Text>()
  for row in 0..plan.grid.rows {
    shades = plan.cells[row * columns..(row + 1) * columns].map(cell => layer.shade(plan, cell))
    var start = 0
    for end in 1..=columns {
      if end < columns and shades[end] == shades[start] { continue }
      outlines.get_or_insert(shades[start], "").add("M{start} {row}H{end}v1H{start}z")
      start = end
    }
  }

  var paths = List<Html>()
  for shade, outline in outlines {
    paths.push("<path fill=\"{color(layer.quantity, shade)}\" d=\"{outline}\"/>\n")
  }

  paths
}

// A sample at its place in a panel, in pixels.
data Dot { x: F64, y: F64, tooltip: Text }

// A sample that's off the map has no dot.
fn Frame.dot(self, grid: Grid, sample: Sample) -> Dot? {
  (x, y) = @pixels(grid, sample.at)
  if not (0.0 <= x <= @width and 0.0 <= y <= @height) { return none }
  Dot { x, y, tooltip: "{sample.name}: {sample.reading}" }
}

fn sample_dots(plan: Plan, frame: Frame) -> List<Html> {
  dots = plan.samples.filter_map(sample => frame.dot(plan.grid, sample))
  scale = dot_scale(plan, frame, dots.size)
  radius = format_amount(dot_radius * (scale else 1.0))

  // An attribute that's none is left out, so a full-size dot has SVG's default border of a pixel.
  border = scale.map(width => format_amount(width))
  var circles = List<Html>()
  for dot in dots {
    circles.push("""
      <circle cx="{dot.x.to_fixed(1)}" cy="{dot.y.to_fixed(1)}" r="{radius}" fill="black" stroke="white" stroke-width="{border}"><title>{dot.tooltip}</title></circle>

      """)
  }

  circles
}

// Returns how much to scale the dots and their borders by, or none if they keep their size.
fn dot_scale(plan: Plan, frame: Frame, dot_count: Int) -> F64? {
  estimated = plan.cells.count(cell => cell is :estimated(_))
  room = dots_share * F64(estimated) * frame.cell_pixels.powi(2)

  // A border is a pixel wide by default, and half of it lies outside the radius.
  covered = F64(dot_count) * pi * (dot_radius + 0.5).powi(2)
  if estimated == 0 or covered <= room { return none }

  // This leaves a hair to spare, since the sizes are written to six digits.
  (room / covered).sqrt() * (1.0 - 1e-5)
}

// The names come last, so that no outline is drawn over one.
fn draw_blocks(layout: Layout, frame: Frame) -> List<Html> {
  var outlines = List<Html>(), names = List<Html>()
  places = name_places(layout)
  for number, block in layout.blocks {
    points = block.outline.corners.map(corner => {
      (x, y) = frame.pixels(layout.grid, corner)
      "{x.to_fixed(1)},{y.to_fixed(1)}"
    })

    outlines.push("""
      <polygon points="{points.join(" ")}" fill="none" stroke="black" stroke-linejoin="round"/>

      """)

    (left, top) = (places[number].0 * frame.cell_pixels, places[number].1 * frame.cell_pixels)
    names.push("""
      <text x="{left.to_fixed(1)}" y="{top.to_fixed(1)}" dy="4" text-anchor="middle" stroke="white" stroke-width="3" stroke-linejoin="round" paint-order="stroke">{block.name}</text>

      """)
  }

  outlines + names
}

// A name goes in the middle of the run of cells that has its block's median cell. Unlike the
// outline's center, that's always on the block's own ground. The places are measured in cells.
fn name_places(layout: Layout) -> List<(F64, F64)> {
  var totals = List.filled(layout.blocks.size, 0)
  for owners in layout.owners_by_row {
    for owner in owners {
      if owner is some(number) { totals[number] += 1 }
    }
  }

  var passed = List.filled(totals.size, 0), places = List.filled(totals.size, (0.0, 0.0))
  for row, owners in layout.owners_by_row {
    var start = 0
    for run in owners.chunks_by(owner => owner) {
      if run[0] is some(number) and 2 * passed[number] < totals[number] {
        places[number] = (F64(start) + F64(run.size) / 2.0, F64(row) + 0.5)
        passed[number] += run.size
      }

      start += run.size
    }
  }

  places
}

// Every panel has room for the longest list of shades, and for the sample's dot below it.
fn legend_height(plan: Plan) -> F64 { F64((longest_legend(plan) + 1) * legend_row_height) }

fn legend(plan: Plan, layer: Layer) -> List<Html> {
  var rows = List<Html>(), top = 0
  for (shade, meaning) in layer.legend(plan) {
    rows.push("""
      <rect y="{top}" width="18" height="18" fill="{color(layer.quantity, shade)}" stroke="#888"/>
      <text x="26" y="{top + 14}">{meaning}</text>

      """)
    top += legend_row_height
  }

  rows.push(
    "<circle cx=\"9\" cy=\"{top + 9}\" r=\"{dot_radius}\"/><text x=\"26\" y=\"{top + 14}\">sample</text>"
  )
  rows
}

// Bands darken as they rise, so they can be told apart without seeing their hue.
fn color(quantity: Quantity, shade: Shade) -> Text {
  bands = match quantity {
    :shortfall => ["#fee391", "#fec44f", "#fe9929", "#d95f0e", "#993404"]
    :estimate => ["#e5f5c9", "#b2df9b", "#6fbf73", "#31934f", "#00602f"]
    :deviation => ["#e4e1f3", "#bfbadf", "#9891c6", "#7263ac", "#4a2486"]
  }

  match shade {
    :band(band) => bands[band]
    :enough => "#cfe8ef"
    :unsupported(:too_few_neighbors) => "#b5b5b5"
    :unsupported(:outside_sampled_area) => "#ffffff"
    :outside_blocks => "#e3d9cc"
  }
}
