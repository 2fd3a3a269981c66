// Tells a click from a drag that turns the head, and both from any other stroke.
import ./point { Point }

// A press is a click until it has gone this many of the page's pixels.
const slack = 10.0

// A `drag` leads the head. A `stray` press has gone up or down, and does nothing.
pub type PressKind = click | drag | stray

// `start` is in the page's pixels.
pub data Press { pointer: Int, start: Point, kind: PressKind = :click }

pub fn Press.move_to(edit self, place: Point) {
  travel = place - @start
  if @kind == :drag or travel.length() < slack { return }
  @kind = if travel.x.abs() > travel.y.abs() { :drag } else { :stray }
}
