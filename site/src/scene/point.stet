// A place or a distance in the scene. x is 0 down the middle of the bird, and y points down.
pub data Point { x: F64 = 0.0, y: F64 = 0.0 }
pub Point is vector

pub fn Point.length(self) -> F64 { @x.hypot(@y) }

pub fn Point.angle(self) -> F64 { @y.atan2(@x) }

pub fn Point.toward(self, other: Point, part: F64) -> Point { self + (other - self) * part }

pub fn mix(from: F64, to: F64, part: F64) -> F64 { from + (to - from) * part }
