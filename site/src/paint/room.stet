// The kitchen wall, and the phone that's fixed to it.
import browser
import math { pi, tau }

import ../camera { Camera }
import ../geometry { spot }
import ./pen { Pen, bar, disc, outline, red, shadow, sheen }

const ivory = "#f6ecd4"
const chrome = "#cfd6d4"

pub fn paint_wall(pen: Pen, camera: Camera) {
  (low, high) = (camera.to_world(spot(0.0, 0.0)), camera.to_world(camera.stage))
  lamplight = pen.create_radial_gradient(180, -80, 60, 180, -80, 1500)
  lamplight.add_color_stop(0, "#2c7a76")
  lamplight.add_color_stop(0.45, "#1a5458")
  lamplight.add_color_stop(1, "#10353d")
  pen.fill_style = lamplight
  pen.fill_rect(low.x, low.y, high.x - low.x, high.y - low.y)

  // The wallpaper has columns of leaves, and every other column is set half a leaf lower.
  (across, down) = (110.0, 150.0)
  pen.begin_path()
  for column in cell(low.x, across)..=cell(high.x, across) + 1 {
    for row in cell(low.y, down) - 1..=cell(high.y, down) + 1 {
      trace_leaf(pen, F64(column) * across, (F64(row) + F64(column.floor_mod(2)) / 2.0) * down)
    }
  }

  pen.fill_style = "rgb(214 240 220 / 0.05)"
  pen.fill(:evenodd)
}

fn cell(at: F64, size: F64) -> Int { (at / size).floor().to_int_clamped() }

fn trace_leaf(pen: Pen, x: F64, y: F64) {
  for size in [68.0, 46.0, 24.0] {
    pen.move_to(x, y - size)
    pen.quadratic_curve_to(x + size * 1.15, y, x, y + size)
    pen.quadratic_curve_to(x - size * 1.15, y, x, y - size)
  }
}

fn trace_case(pen: Pen, right: F64, down: F64) {
  pen.begin_path()
  pen.round_rect(right - 74.0, down - 276.0, 148, 262, [44, 44, 60, 60])
}

pub fn paint_phone(pen: Pen) {
  trace_case(pen, 16.0, 20.0)
  pen.fill_style = shadow
  pen.fill()
  bar(pen, (0.0, -20.0), (0.0, -2.0), 15.0, red.edge)
  trace_case(pen, 0.0, 0.0)
  pen.fill_style = sheen(pen, (-74.0, -200.0), (84.0, -120.0))
  pen.fill()
  outline(pen, 2.0, red.edge)

  pen.begin_path()
  pen.arc(-30, -232, 34, pi * 1.02, pi * 1.42)
  outline(pen, 4.0, red.gloss)
  paint_hook(pen)
  paint_dial(pen, 0.0, -102.0)
}

fn paint_hook(pen: Pen) {
  pen.begin_path()
  pen.round_rect(-24, -236, 48, 50, 10)
  pen.fill_style = red.shade
  pen.fill()
  for (drop, width, color) in [(6.0, 11.0, shadow), (0.0, 11.0, "#56625f"), (-1.0, 7.0, chrome)] {
    pen.begin_path()
    pen.move_to(-38, drop - 232.0)
    pen.bezier_curve_to(-42, drop - 190.0, 42, drop - 190.0, 38, drop - 232.0)
    outline(pen, width, color)
  }
}

fn paint_dial(pen: Pen, x: F64, y: F64) {
  disc(pen, x + 2.0, y + 4.0, 60.0, shadow)
  disc(pen, x, y, 59.0, red.edge)
  disc(pen, x, y, 57.0, ivory)
  pen.font = "bold 12px Georgia, serif"
  pen.text_align = :center
  pen.text_baseline = :middle
  for digit in 1..=10 {
    angle = -tau * (F64(digit) + 0.6) / 12.5
    (hole_x, hole_y) = (x + 42.0 * angle.cos(), y + 42.0 * angle.sin())
    disc(pen, hole_x, hole_y, 9.5, "#33211d")
    pen.fill_style = ivory
    pen.fill_text("{digit % 10}", hole_x, hole_y + 0.5)
  }

  disc(pen, x, y, 25.0, "#d9cbaa")
  disc(pen, x, y, 21.0, "#fffaf0")
  pen.fill_style = "#5a4238"
  pen.font = "9px Georgia, serif"
  pen.fill_text("555-0142", x, y)
  bar(pen, (x + 36.0, y + 9.0), (x + 58.0, y + 20.0), 4.5, "#7d8886")
}
