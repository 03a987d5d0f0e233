// Values that the tests of several modules start from.
import ./geometry { Length, Point }
import ./variogram { Parameters, Shape }

pub fn point(x: Int, y: Int) -> Point { Point { x: Length(x), y: Length(y) } }

pub fn isotropic(shape: Shape) -> Parameters {
  Parameters { shape, sill: 10.0, nugget: 0.0, range: 100, minor_range: 100, azimuth: 0.0 }
}
