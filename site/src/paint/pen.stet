// Small things that all the painting uses.
import browser
import math { tau }

pub type Pen = CanvasRenderingContext2D

// The shades of one glossy plastic.
pub data Plastic { edge: Str, shade: Str, body: Str, light: Str, gloss: Str }

pub const red = Plastic {
  edge: "#4a0f0c",
  shade: "#a3261b",
  body: "#e2452f",
  light: "#f4704f",
  gloss: "#ffd0b8",
}

pub const shadow = "rgb(3 20 24 / 0.3)"

pub fn disc(pen: Pen, x: F64, y: F64, radius: F64, color: Str) {
  pen.fill_style = color
  pen.begin_path()
  pen.arc(x, y, radius, 0, tau)
  pen.fill()
}

// Strokes the current path.
pub fn outline(pen: Pen, width: F64, color: Str) {
  pen.line_width = width
  pen.stroke_style = color
  pen.stroke()
}

// A line with round ends.
pub fn bar(pen: Pen, from: (F64, F64), to: (F64, F64), width: F64, color: Str) {
  pen.line_cap = :round
  pen.begin_path()
  pen.move_to(from.0, from.1)
  pen.line_to(to.0, to.1)
  outline(pen, width, color)
}

// Shades red plastic from its lit side to its dark one.
pub fn sheen(pen: Pen, lit: (F64, F64), dark: (F64, F64)) -> CanvasGradient {
  gradient = pen.create_linear_gradient(lit.0, lit.1, dark.0, dark.1)
  gradient.add_color_stop(0, red.light)
  gradient.add_color_stop(0.4, red.body)
  gradient.add_color_stop(1, red.shade)
  gradient
}
