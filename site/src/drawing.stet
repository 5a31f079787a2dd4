// The pictures are drawn in centimeters, with y pointing down. These convert from the yard's units.
import ./body { Vector }

pub fn at(point: Vector) -> Text {
  "{(point.x * 100.0).to_fixed(1)} {(-point.y * 100.0).to_fixed(1)}"
}

pub fn placed(point: Vector, angle: F64 = 0.0) -> Text {
  "translate({at(point)}) rotate({(-angle.to_degrees()).to_fixed(1)})"
}

pub fn line_through(points: [Vector]) -> Text { "M " + points.map(at).join(" L ") }
