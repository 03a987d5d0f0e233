// The command line.
import cli
import ./dosing { Dose, Dosing, RateSetting }
import ./geometry { Distance }
import ./grid { Bounds }
import ./neighbors { Count, Search }
import ./samples { Amount }
import ./variogram { Azimuth, Nugget, Parameters, Shape, Sill }

pub type Format = csv | text | svg | order

// Maps a soil nutrient by ordinary kriging. SAMPLES is a CSV file with the columns name, x (east),
// y (north) and the nutrient. Distances are in the unit of x and y, which has to be metres
// for --dose.
pub data Options {
  samples: cli.File,
  nutrient: Text = "value",   // the column that has the readings
  target: Amount,             // the level that the soil should have
  cell: Distance,             // the width of a cell
  bounds: Bounds?,            // the rectangle to map (default: all the samples)
  blocks: cli.File?,          // the blocks to map: a CSV file with each corner's name, x and y
  shape: Shape,               // the variogram's curve
  sill: Sill,                 // the top of the curve, including the nugget
  nugget: Nugget = 0.0,       // the curve's jump at the smallest separation
  range: Distance,            // how far similarity reaches, along the azimuth
  minor_range: Distance?,     // how far it reaches across the azimuth (default: the range)
  azimuth: Azimuth = 0.0,     // degrees clockwise from north
  radius: Distance?,          // how far to look for samples, along the azimuth (default: the range)
  min_neighbors: Count = 3,   // the fewest nearby samples that support an estimate
  max_neighbors: Count = 16,  // use at most this many, the nearest first
  dose: Dose?,                // kg of product per hectare for each unit of shortfall
  rate_step: RateSetting?,    // round each rate up to a multiple of this (default: 1)
  min_rate: RateSetting?,     // the least that the spreader can deliver, in kg per hectare
  max_rate: RateSetting?,     // the most product to spread, in kg per hectare
  format: Format = :csv,      // a table of every cell, maps, or the product for each block
  out: cli.File?,             // where to save the result (default: standard output)
}
  where nugget <= sill, "--nugget can't be above --sill, which includes it",
    (minor_range else range) <= range, "--minor-range can't be above --range",
    min_neighbors <= max_neighbors, "--min-neighbors can't be above --max-neighbors",
    bounds is none or blocks is none,
    "--bounds can't be used with --blocks, since it could cut the order short",
    dose is none or (blocks is not none and max_rate is not none),
    "--dose needs both --blocks and --max-rate",
    min_rate is none or dose is not none, "--min-rate needs --dose",
    max_rate is none or dose is not none, "--max-rate needs --dose",
    rate_step is none or dose is not none, "--rate-step needs --dose",
    if min_rate is some(least) and max_rate is some(most) { least <= most },
    "--min-rate can't be above --max-rate",
    format != :order or dose is not none, "--format order needs --dose"

pub Options is cli.Cli {
  samples as "SAMPLES",
  nutrient as "--nutrient COLUMN",
  bounds as "--bounds W,S,E,N",
  blocks as "--blocks FILE",
  shape as "--shape",
  format as "--format",
  out as "-o --out FILE"
}

pub fn Options.parameters(self) -> Parameters {
  Parameters {
    shape: @shape,
    sill: @sill,
    nugget: @nugget,
    range: @range,
    minor_range: @minor_range else @range,
    azimuth: @azimuth,
  }
}

pub fn Options.search(self) -> Search {
  Search { radius: @radius else @range, fewest: @min_neighbors, most: @max_neighbors }
}

pub fn Options.dosing(self) -> Dosing? {
  // The limits on a rate are the user's. Without a minimum, no rate is raised.
  claim (result is none) == (@dose is none)
  claim if result is some(made) {
    made.min_rate == (@min_rate else 1) and made.max_rate == @max_rate
  }

  Dosing {
    dose: try @dose,
    step: @rate_step else 1,
    min_rate: @min_rate else 1,
    max_rate: try @max_rate,
  }
}
