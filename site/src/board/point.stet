import math { pi }

// A place or a step on the board, with y pointing down.
pub data Point { x: F64 = 0.0, y: F64 = 0.0 }
pub Point is vector

pub fn Point.new(x: F64, y: F64) -> Point { Point { x, y } }

pub fn Point.length(self) -> F64 { (@x * @x + @y * @y).sqrt() }

pub fn Point.degrees(self) -> F64 { @y.atan2(@x) * 180.0 / pi }

// Its sign says which side of this direction `other` is on.
pub fn Point.cross(self, other: Point) -> F64 { @x * other.y - @y * other.x }

pub fn Point.toward(self, other: Point, share: F64) -> Point { self + (other - self) * share }

pub fn Point.nearest_on(self, from: Point, to: Point) -> Point {
  (line, offset) = (to - from, self - from)
  share = (offset.x * line.x + offset.y * line.y) / max(line.x * line.x + line.y * line.y, 1.0)
  from.toward(to, share.clamp(0.0, 1.0))
}

// The point as SVG writes it in a path or a transform.
pub fn Point.svg(self) -> Text { "{@x.to_fixed(1)} {@y.to_fixed(1)}" }
