// Small helpers that all the drawings share.
import browser
import math { tau }
import ../scene/point { Point }

pub type Pen = CanvasRenderingContext2D

pub const cream = "#fff6e0"
pub const ink = "#14201f"

pub fn hsl(hue: F64, saturation: F64, lightness: F64, alpha: F64 = 1.0) -> Text {
  "hsl({hue} {saturation}% {lightness}% / {alpha})"
}

// Runs `draw` with the origin moved to `at`, and then puts the pen back as it was.
pub fn placed(pen: Pen, at: Point, draw: fn(), angle: F64 = 0.0, scale: F64 = 1.0) {
  pen.save()
  pen.translate(at.x, at.y)
  pen.rotate(angle)
  pen.scale(scale, scale)
  draw()
  pen.restore()
}

pub fn trace_circle(pen: Pen, center: Point, radius: F64) {
  pen.begin_path()
  pen.arc(center.x, center.y, radius, 0, tau)
}

pub fn fill_circle(pen: Pen, center: Point, radius: F64, color: Str) {
  pen.fill_style = color
  trace_circle(pen, center, radius)
  pen.fill()
}

pub fn stroke_path(pen: Pen, path: Path2D, color: Str, width: F64) {
  pen.stroke_style = color
  pen.line_width = width
  pen.stroke(path)
}

// These two space their colors evenly.
pub fn linear(pen: Pen, from: Point, to: Point, colors: [Text]) -> CanvasGradient {
  with_colors(pen.create_linear_gradient(from.x, from.y, to.x, to.y), colors)
}

pub fn radial(pen: Pen, center: Point, radius: F64, colors: [Text]) -> CanvasGradient {
  with_colors(pen.create_radial_gradient(center.x, center.y, 0, center.x, center.y, radius), colors)
}

fn with_colors(gradient: CanvasGradient, colors: [Text]) -> CanvasGradient {
  for place, color in colors {
    gradient.add_color_stop(F64(place) / F64(colors.size - 1), color)
  }

  gradient
}

// A soft light that fades to nothing at `radius`.
pub fn fill_glow(pen: Pen, center: Point, radius: F64, hue: F64, strength: F64) {
  colors = [strength, strength * 0.35, 0.0].map(alpha => hsl(hue, 100.0, 60.0, alpha))
  pen.fill_style = radial(pen, center, radius, colors)
  trace_circle(pen, center, radius)
  pen.fill()
}

pub fn write(pen: Pen, text: Str, center: Point, size: F64, color: Str) {
  pen.font = "700 {size}px system-ui, sans-serif"
  pen.text_align = :center
  pen.text_baseline = :alphabetic
  pen.fill_style = color
  pen.fill_text(text, center.x, center.y + size * 0.36)
}
