// The command line.
import cli
import ./geometry { Distance }
import ./grid { Bounds }
import ./neighbors { Count, Search }
import ./samples { Amount }
import ./variogram { Azimuth, Nugget, Parameters, Shape, Sill }

pub type Format = csv | text | svg

// Maps a soil nutrient by ordinary kriging. SAMPLES is a CSV file with the columns name, x (east),
// y (north) and the nutrient. Distances are in the unit of x and y, such as metres.
pub data Options {
  samples: cli.File,
  nutrient: Text = "value",  // the column that has the readings
  target: Amount,  // the level that the soil should have
  cell: Distance,  // the width of a cell
  bounds: Bounds?,  // the rectangle to map (default: all the samples)
  blocks: cli.File?,  // map only these blocks: a CSV file with name, x and y for each corner
  shape: Shape,  // the variogram's curve
  sill: Sill,  // the top of the curve, including the nugget
  nugget: Nugget = 0.0,  // the curve's jump at the smallest separation
  range: Distance,  // how far similarity reaches, along the azimuth
  minor_range: Distance?,  // how far it reaches across the azimuth (default: the range)
  azimuth: Azimuth = 0.0,  // degrees clockwise from north
  radius: Distance?,  // how far to look for samples, along the azimuth (default: the range)
  min_neighbors: Count = 3,  // the fewest nearby samples that support an estimate
  max_neighbors: Count = 16,  // use at most this many, the nearest first
  format: Format = :csv,  // a table of every cell, or maps
  out: cli.File?,  // where to save the result (default: standard output)
}
  where nugget <= sill, "--nugget can't be above --sill, which includes it",
    (minor_range else range) <= range, "--minor-range can't be above --range",
    min_neighbors <= max_neighbors, "--min-neighbors can't be above --max-neighbors",
    bounds is none or blocks is none,
    "--bounds can't be used with --blocks, since it could cut the order short"

pub Options is cli.Cli {
  samples as "SAMPLES",
  nutrient as "--nutrient COLUMN",
  bounds as "--bounds W,S,E,N",
  blocks as "--blocks FILE",
  shape as "--shape",
  format as "--format",
  out as "-o --out FILE"
}

pub fn Options.parameters(self) -> Parameters {
  Parameters {
    shape: @shape,
    sill: @sill,
    nugget: @nugget,
    range: @range,
    minor_range: @minor_range else @range,
    azimuth: @azimuth,
  }
}

pub fn Options.search(self) -> Search {
  Search { radius: @radius else @range, fewest: @min_neighbors, most: @max_neighbors }
}
