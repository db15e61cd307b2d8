// Lengths and rectangular sizes. They're exact, so that parts which just fit are never refused.

import json { Json }

pub type Mm = Decimal(2)

// The upper limits are far above any real sheet or blade. They keep sums and areas from
// overflowing.
pub type Length = Mm where 0 < it < 100_000
pub type Thickness = Mm where 0 <= it < 100

pub type Dimension = length | width

pub fn Dimension.other(self) -> Dimension {
  if self is :length { :width } else { :length }
}

// On a sheet, the length is the dimension that runs with the grain.
pub data Shape { length: Length, width: Length }

pub Shape is Json

pub Shape is Shown {
  fn text(self) -> Text { "{show(@length)} × {show(@width)}" }
}

pub fn Shape.along(self, dimension: Dimension) -> Length {
  if dimension is :length { @length } else { @width }
}

pub fn Shape.resized(self, dimension: Dimension, size: Length) -> Shape {
  if dimension is :length { Shape { ..self, length: size } } else { Shape { ..self, width: size } }
}

pub fn Shape.turned(self) -> Shape { Shape { length: @width, width: @length } }

pub fn Shape.fits_in(self, outer: Shape) -> Bool {
  @length <= outer.length and @width <= outer.width
}

// This is in square hundredths of a millimetre.
pub fn Shape.area(self) -> Int { @length.units * @width.units }

pub fn show(size: Mm) -> Text { size.text().without_trailing_zeros() }

// Reads a size as it's being typed, so "3." and ".5" count. The decimal mark may be a comma, as it
// is in Vietnamese. A third decimal is refused even if it's 0, since "1.200" probably means 1200.
pub fn parse(text: Str) -> Mm? {
  with_point = text.replace(",", ".")
  (whole, after_point) = with_point.cut('.')
  decimals = after_point else ""
  digits = whole + decimals
  if digits.is_empty() or decimals.size > 2 or not digits.bytes.all(byte => byte.is_digit()) {
    return none
  }

  Mm.units(try (whole + decimals.pad_end(2, '0')).to_int())
}
