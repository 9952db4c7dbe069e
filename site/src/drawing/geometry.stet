// Upright rectangles, with y running down the page.

pub data Point { x: F64, y: F64 }

// `x` and `y` are its middle.
pub data Outline { x: F64, y: F64, width: F64, height: F64 }

pub fn Outline.left(self) -> F64 { @x - @width / 2.0 }
pub fn Outline.right(self) -> F64 { @x + @width / 2.0 }
pub fn Outline.top(self) -> F64 { @y - @height / 2.0 }
pub fn Outline.bottom(self) -> F64 { @y + @height / 2.0 }

pub fn Outline.is_within(self, distance: F64, other: Outline) -> Bool {
  (@x - other.x).abs() < (@width + other.width) / 2.0 + distance
    and (@y - other.y).abs() < (@height + other.height) / 2.0 + distance
}

pub fn bounds(outlines: [Outline]) -> Outline? {
  first = try outlines.first()
  var left = first.x, right = first.x, top = first.y, bottom = first.y
  for outline in outlines {
    left = min(left, outline.left())
    right = max(right, outline.right())
    top = min(top, outline.top())
    bottom = max(bottom, outline.bottom())
  }

  Outline {
    x: (left + right) / 2.0,
    y: (top + bottom) / 2.0,
    width: right - left,
    height: bottom - top,
  }
}

// Returns the point on this outline that's nearest the other. Where two walls face each other,
// that's the middle of the stretch that they share.
pub fn Outline.threshold_toward(self, other: Outline) -> Point {
  x = (max(@left(), other.left()) + min(@right(), other.right())) / 2.0
  y = (max(@top(), other.top()) + min(@bottom(), other.bottom())) / 2.0
  Point { x: x.clamp(@left(), @right()), y: y.clamp(@top(), @bottom()) }
}
